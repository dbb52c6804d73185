// A store's folder. This module puts writes and syncs in the order that survives a crash.
//
//   log                the commits since the last checkpoint (src/log_format.stet)
//   pages              the pages as of that checkpoint, if there has been one (src/page_file.stet)
//   log.unsynced       an empty mark, which says that the log may not all be on the disk
//   pages.unfinished~  the page file, while the first checkpoint is creating it
//
// The rule of `log.unsynced` comes first, and then reading a store, opening one to write, and
// writing.

import io
import ./locked_folder { LockedFolder }
import ./log_format { LogContents, LogHeader }
import ./operations { OperationKind }
import ./page { Damaged }
import ./page_file { PageFile }
import ./pager { Pager }
import ./torn_end

// Each run replays the whole log, so this limits the time that opening takes.
pub const default_log_limit = 8 << 20

// In a Folder's calls, the empty name is the folder's own.
const folder_itself = ""

pub data NoStore {}
pub data StoreExists {}

// A store that's open for reading. Writers wait until it's dropped.
pub type Snapshot { folder: LockedFolder, pub readonly log: LogContents, pub readonly pager: Pager }

// A store that's open for writing. Everyone else waits until it's dropped.
pub type Store {
  folder: LockedFolder,
  log: io.Appender,
  log_limit: Size,
  pub readonly pager: Pager,
  pub readonly is_new: Bool,  // Whether opening it created it.

  // After a failure, memory may be ahead of the files, and only opening the store again mends that.
  has_failed: Bool = false,
}

// A power cut mustn't take back a commit that a command has read. But its writer may have stopped
// before its sync had succeeded, and no sync saves what a failed one has lost. Only a new copy of
// the log does. So this file is there from before a commit is written until its sync has succeeded,
// and whoever comes next saves the log afresh: a writer always, and a reader if it finds the mark.
//
// The mark needn't outlast a power cut, since all that can be read after one is on the disk.
const unsynced_mark = "log.unsynced"

fn append_durably(folder: LockedFolder, edit log: io.Appender, frame: [u8]) {
  _ = folder.opened.open_to_write(unsynced_mark, durable: false)
  log.add(frame)
  log.sync()
  remove_unsynced_mark(folder)
}

// An earlier writer's mark has to go, since it may be a file that this user can't open.
fn make_durable_to_write(folder: LockedFolder, contents: [u8]) -> io.Appender {
  log = start_log(folder, contents)
  remove_unsynced_mark(folder)
  log
}

// Readers that do this at the same time all save the same bytes.
fn make_durable_to_read(folder: LockedFolder, saved: [u8]) {
  // Reading has to go on even where no copy can be made.
  if folder.opened.exists(unsynced_mark) {
    {
      folder.opened.save(folder.log, saved)
      return remove_unsynced_mark(folder)
    } catch io.Error { reason: :read_only | :denied | :full, .. } {}
  }

  // Earlier builds left no mark.
  sync_if_writable(folder, folder.log)
}

// A mark that's left behind only costs a reader a needless copy of the log.
fn remove_unsynced_mark(folder: LockedFolder) {
  folder.opened.remove(unsynced_mark, durable: false) catch io.Error(_) {}
}

pub fn snapshot(path: Path) -> Snapshot {
  // A log that recovery refuses is left as it was, since someone may yet rescue what's in it.
  claim before io.Folder.save { Pager.recover returned _ }

  // A reader never cuts off the log's end.
  claim before io.Folder.save(data: kept) {
    every log_format.parse(found) returned _ { kept == found }
  }

  folder = lock_folder(path, shared: true)
  saved = read_log(folder) else fail NoStore {}
  (log, pager) = recover(folder, saved, is_writer: false)
  make_durable_to_read(folder, saved)

  // The writer that created an empty store may have stopped before it had synced the log's name.
  if pager.page_count == 0 { sync_if_writable(folder, folder_itself) }
  Snapshot { folder, log, pager }
}

fn lock_folder(path: Path, shared: Bool) -> LockedFolder {
  locked_folder.lock(path, shared) catch io.Error { reason: :missing, .. } { fail NoStore {} }
}

// Returns none if the folder holds no store. The log is a store's first file, so pages can't be
// there without it.
fn read_log(folder: LockedFolder) -> List<u8>? {
  folder.opened.read(folder.log) catch io.Error { reason: :missing, .. } {
    // This isn't `folder.pages`, which is where a link leads. The link is a sign of a store too,
    // even if nothing is at its other end.
    if folder.opened.exists("pages") { fail Damaged { reason: "the log is missing" } }
    none
  }
}

// The warning is printed here, and not when the command is done, since a writer may fail or be
// killed once it has cut the log's end off.
fn recover(folder: LockedFolder, saved: [u8], is_writer: Bool) -> (LogContents, Pager) {
  claim if succeeds { Stderr.write.calls.size == Int(result.0.end != saved.size) }
  claim if succeeds { torn_end.check returned _ }

  log = log_format.parse(saved)
  torn_end.check(saved, log)
  pager = Pager.recover(PageFile.open(folder), log)
  if log.end < saved.size {
    printed = Stderr.write(
      "selflog: warning: dropped the log's end from byte {log.end}, so a commit may be lost\n"
    )

    // A reader leaves the end where it is, so the next command will warn.
    if is_writer and printed is :failed(reason) { fail folder.opened.error(folder.log, reason) }
  }

  (log, pager)
}

// The store takes a checkpoint whenever its log reaches `log_limit`.
pub fn open(path: Path, log_limit: Size = default_log_limit) -> Store {
  open_to_write(path, :existing, log_limit)
}

pub fn create(path: Path, log_limit: Size = default_log_limit) -> Store {
  open_to_write(path, :new, log_limit)
}

pub fn open_or_create(path: Path, log_limit: Size = default_log_limit) -> Store {
  open_to_write(path, :either, log_limit)
}

type Wanted = existing | new | either

fn open_to_write(path: Path, wanted: Wanted, log_limit: Size) -> Store {
  claim before io.Folder.save { Pager.recover returned _ }
  claim before io.Folder.save {
    after log_format.parse(found) returned log {
      log.end == found.size or Stderr.write returned :done
    }
  }

  if wanted is not :existing { io.make_folders(path) }
  folder = lock_folder(path, shared: false)
  existing = read_log(folder)
  is_new = existing is none
  if is_new and wanted is :existing { fail NoStore {} }
  if not is_new and wanted is :new { fail StoreExists {} }

  saved = existing else first_header().encode()
  (contents, pager) = recover(folder, saved, is_writer: true)

  // This also drops a torn end.
  log = make_durable_to_write(folder, saved[..contents.end])
  Store { folder, log, log_limit, pager, is_new }
}

fn first_header() -> LogHeader {
  LogHeader {
    store_id: Random.bytes(8).load_le64(0),
    number: 1,
    page_count: 0,
    checksums: Frozen.of(List<u32>()),
  }
}

pub fn Store.plant_faults(edit self, kinds: [OperationKind]) { @pager.faulty = copy kinds }

pub fn Store.log_size(self) -> Size { @log.size }

// The pages' checksums don't count, or a large store would take checkpoints ever more often.
pub fn Store.is_log_full(self) -> Bool {
  @log.size > @pager.header.size() and @log.size - @pager.header.checksums_size() >= @log_limit
}

// Returns the pages that recovery would find in the files now.
pub fn Store.recover_again(self) -> Pager {
  (_, pager) = recover(@folder, @folder.opened.read(@folder.log), is_writer: true)
  pager
}

// Makes all of the changes that `work` makes, or none. They're durable when this returns.
pub fn Store.commit<E>(edit self, work: fn(edit Pager) fails E) {
  require not @has_failed

  claim if succeeds { Pager.take_commit returned _ } except [work]
  claim if succeeds {
    after io.Appender.add(_, _) returned _ { io.Appender.sync returned _ }
  } except [work]

  // No record is left in memory. They all go to the end of the log, in one frame.
  claim if succeeds { @pager.logger.pending.is_empty() }
  claim if succeeds {
    after Pager.take_commit returned commit {
      commit.records.is_empty() or any io.Appender.add(_, data) returned _ {
        data.size <= @log.size
          and data == log_format.frame(@pager.header, @log.size - data.size, commit)
      }
    }
  } except [work]

  claim io.Appender.add.calls.size <= 1 except [work]
  claim @has_failed == fails

  // This comes first, so that its failure isn't reported for a commit that was made.
  if @is_log_full() { @checkpoint() }

  @has_failed = true
  work(edit @pager)
  commit = @pager.take_commit()
  if not commit.records.is_empty() {
    append_durably(@folder, edit @log, log_format.frame(@pager.header, @log.size, commit))
  }

  @has_failed = false
}

// Moves the log's changes into the page file, and starts an empty log.
pub fn Store.checkpoint(edit self) {
  require not @has_failed

  // The old log isn't replaced until the pages that stand in for it are on the disk.
  claim before io.Folder.save {
    page_file.is_synced() and every number, version in (old self).pager.logger.changed {
      page_file.is_written(number, version)
    }
  }

  claim never uses files except [
    PageFile.read,
    PageFile.write_checkpoint,
    io.Folder.save,
    io.Folder.open_appender,
  ]

  // The new log has the header that reads now go by.
  claim if succeeds {
    any io.Folder.save(data: saved) returned _ { saved == @pager.header.encode() }
  }

  // The next change to any page is its first, and so carries an image.
  claim if succeeds { @pager.logger.changed.is_empty() }

  @has_failed = true
  @pager.write_checkpoint(@folder, @log.size)
  @log = start_log(@folder, @pager.header.encode())
  @has_failed = false
}

fn start_log(folder: LockedFolder, contents: [u8]) -> io.Appender {
  folder.opened.save(folder.log, contents)
  folder.opened.open_appender(folder.log)
}

// A disk that can't be written has nothing to sync.
fn sync_if_writable(folder: LockedFolder, name: Str) {
  folder.opened.sync(name) catch io.Error { reason: :read_only | :unsupported, .. } {}
}
