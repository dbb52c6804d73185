// A store's folder, opened once and locked. Its files are reached through that handle and never by
// a path, since a move or a link could make the path lead to another store at any moment.

import file_details
import io
import system
import unix { FileInfo }
import ./turns

// `log` and `pages` are the names that those two files have below `opened`.
pub type LockedFolder {
  lock: io.Lock,
  pub readonly opened: io.Folder,
  pub readonly log: Text,
  pub readonly pages: Text,
}

// Readers share the lock.
pub fn lock(path: Path, shared: Bool) -> LockedFolder {
  claim never uses files except [
    files.read,
    io.Folder.open_to_edit,
    io.Folder.lock,
    system.Disk.lock,
  ]

  opened = io.Folder.open_to_edit(path)
  held = if shared { turns.lock_to_read(opened) } else { turns.lock_to_write(opened) }
  log = follow_link(opened, "log", "{path}/log")
  pages = follow_link(opened, "pages", "{path}/pages")
  LockedFolder { lock: held, opened, log, pages }
}

// An open folder follows no link, but a store's file may be a link to another place in its folder.
fn follow_link(folder: io.Folder, name: Str, path: Path) -> Text {
  if folder.stat(name)?.kind != :link { return name }

  top = match FileInfo.real_path_of(folder.handle) {
    :ok(found) => found
    :failed(reason) => fail folder.error(name, reason)
  }

  target = io.real_path(path) catch io.Error { reason: :missing, .. } {
    // The file is yet to be made.
    absolute(top, system.decode_file_name(file_details.link_target_in(folder, name)))
  }

  // If `path` has come to lead to another store, so has the target, which is then refused.
  target.strip_prefix("{top}/") else fail folder.error(name, :denied)
}

// Where a link in the folder `top` points.
fn absolute(top: Str, target: Str) -> Text {
  if target.starts_with("/") { return target }

  var base = top, rest = target.trim_prefix("./")
  while rest.strip_prefix("../") is some(after) { (base, rest) = (base.cut_last('/').0, after) }
  "{base}/{rest}"
}
