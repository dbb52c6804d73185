// A store's folder, which holds the files `log` and `pages`. This module puts writes and syncs in
// the order that survives a crash.

import io
import ./locked_folder { LockedFolder }
import ./log_format { LogContents, LogHeader }
import ./operations { OperationKind }
import ./page { Damaged }
import ./page_file { PageFile }
import ./pager { Pager }
import ./torn_end

// Each run replays the whole log, so this limits the time that opening takes.
pub const default_log_limit = 8 << 20

pub data NoStore {}
pub data StoreExists {}

// A store that's open for reading. Writers wait until it's dropped.
pub type Snapshot { folder: LockedFolder, pub readonly log: LogContents, pub readonly pager: Pager }

// A store that's open for writing. Everyone else waits until it's dropped.
pub type Store {
  folder: LockedFolder,
  log: io.Appender,
  log_limit: Size,
  pub readonly pager: Pager,
  pub readonly is_new: Bool,  // Whether opening it created it.

  // After a failure, memory may be ahead of the files, and only opening the store again mends that.
  has_failed: Bool = false,
}

pub fn snapshot(path: Path) -> Snapshot {
  // A log that recovery refuses is left as it was, since someone may yet rescue what's in it.
  claim before io.Folder.save { Pager.recover returned _ }

  // A reader never cuts off the log's end.
  claim before io.Folder.save(data: kept) {
    every log_format.parse(found) returned _ { kept == found }
  }

  folder = lock_folder(path, shared: true)
  saved = read_log(folder) else fail NoStore {}
  (log, pager) = recover(folder, saved, is_writer: false)
  make_log_durable(folder, saved)

  // The writer that created an empty store may have stopped before it had synced the log's name.
  if pager.page_count == 0 { sync_if_writable(folder, "") }
  Snapshot { folder, log, pager }
}

// The warning is printed here, and not when the command is done, since a writer may fail or be
// killed once it has cut the log's end off.
fn recover(folder: LockedFolder, saved: [u8], is_writer: Bool) -> (LogContents, Pager) {
  claim if succeeds { Stderr.write.calls.size == Int(result.0.end != saved.size) }
  claim if succeeds { torn_end.check returned _ }

  log = log_format.parse(saved)
  torn_end.check(saved, log)
  pager = Pager.recover(PageFile.open(folder), log)
  if log.end < saved.size {
    printed = Stderr.write(
      "selflog: warning: dropped the log's end from byte {log.end}, so a commit may be lost\n"
    )

    // A reader leaves the end where it is, so the next command will warn.
    if is_writer and printed is :failed(reason) { fail folder.opened.error(folder.log, reason) }
  }

  (log, pager)
}

// A writer may have stopped before its sync had succeeded, and a power cut mustn't take back what a
// reader has seen. Readers that do this at the same time all save the same bytes.
fn make_log_durable(folder: LockedFolder, saved: [u8]) {
  // No sync saves what an earlier one has lost, but a new copy does. Reading has to go on even
  // where none can be made.
  if folder.opened.exists(unsynced_mark) {
    {
      folder.opened.save(folder.log, saved)
      return remove_unsynced_mark(folder)
    } catch io.Error { reason: :read_only | :denied | :full, .. } {}
  }

  // Earlier builds left no mark.
  sync_if_writable(folder, folder.log)
}

// A disk that can't be written has nothing to sync.
fn sync_if_writable(folder: LockedFolder, name: Str) {
  folder.opened.sync(name) catch io.Error { reason: :read_only | :unsupported, .. } {}
}

// This empty file is there from before a commit is written until its sync has succeeded. It needn't
// outlast a power cut, since all that can be read after one is on the disk.
const unsynced_mark = "log.unsynced"

// A mark that's left behind only costs a reader a needless copy of the log.
fn remove_unsynced_mark(folder: LockedFolder) {
  folder.opened.remove(unsynced_mark, durable: false) catch io.Error(_) {}
}

// The store takes a checkpoint whenever its log reaches `log_limit`.
pub fn open(path: Path, log_limit: Size = default_log_limit) -> Store {
  folder = lock_folder(path, shared: false)
  saved = read_log(folder) else fail NoStore {}
  resume(folder, saved, log_limit, is_new: false)
}

pub fn create(path: Path, log_limit: Size = default_log_limit) -> Store {
  io.make_folders(path)
  folder = lock_folder(path, shared: false)
  if read_log(folder) is not none { fail StoreExists {} }
  resume(folder, first_header().encode(), log_limit, is_new: true)
}

pub fn open_or_create(path: Path, log_limit: Size = default_log_limit) -> Store {
  io.make_folders(path)
  folder = lock_folder(path, shared: false)
  saved = read_log(folder)
  is_new = saved is none
  resume(folder, saved else first_header().encode(), log_limit, is_new)
}

fn resume(take folder: LockedFolder, saved: [u8], log_limit: Size, is_new: Bool) -> Store {
  claim before io.Folder.save { Pager.recover returned _ }
  claim before io.Folder.save {
    after log_format.parse(found) returned log {
      log.end == found.size or Stderr.write returned :done
    }
  }

  (contents, pager) = recover(folder, saved, is_writer: true)

  // Saving the log afresh drops a torn end. It also makes every commit that was just read durable,
  // which no sync does for one whose writer was killed after its own sync had failed.
  log = start_log(folder, saved[..contents.end])

  // An earlier writer's mark has now done its job, and may be a file that this user can't open.
  remove_unsynced_mark(folder)
  Store { folder, log, log_limit, pager, is_new }
}

pub fn Store.plant_faults(edit self, kinds: [OperationKind]) { @pager.faulty = copy kinds }

pub fn Store.log_size(self) -> Size { @log.size }

// The pages' checksums don't count, or a large store would take checkpoints ever more often.
pub fn Store.is_log_full(self) -> Bool {
  @log.size > @pager.header.size() and @log.size - @pager.header.checksums_size() >= @log_limit
}

// Returns the pages that recovery would find in the files now.
pub fn Store.recover_again(self) -> Pager {
  (_, pager) = recover(@folder, @folder.opened.read(@folder.log), is_writer: true)
  pager
}

// Makes all of the changes that `work` makes, or none. They're durable when this returns.
pub fn Store.commit<E>(edit self, work: fn(edit Pager) fails E) {
  require not @has_failed

  claim if succeeds { Pager.take_commit returned _ } except [work]
  claim if succeeds {
    after io.Appender.add(_, _) returned _ { io.Appender.sync returned _ }
  } except [work]

  // No record is left in memory. They all go to the end of the log, in one frame.
  claim if succeeds { @pager.logger.pending.is_empty() }
  claim if succeeds {
    after Pager.take_commit returned commit {
      commit.records.is_empty() or any io.Appender.add(_, data) returned _ {
        data.size <= @log.size
          and data == log_format.frame(@pager.header, @log.size - data.size, commit)
      }
    }
  } except [work]

  claim io.Appender.add.calls.size <= 1 except [work]
  claim @has_failed == fails

  // This comes first, so that its failure isn't reported for a commit that was made.
  if @is_log_full() { @checkpoint() }

  @has_failed = true
  work(edit @pager)
  commit = @pager.take_commit()
  if not commit.records.is_empty() {
    _ = @folder.opened.open_to_write(unsynced_mark, durable: false)
    @log.add(log_format.frame(@pager.header, @log.size, commit))
    @log.sync()
    remove_unsynced_mark(@folder)
  }

  @has_failed = false
}

// Moves the log's changes into the page file, and starts an empty log.
pub fn Store.checkpoint(edit self) {
  require not @has_failed

  // The old log isn't replaced until the pages that stand in for it are on the disk.
  claim before io.Folder.save {
    page_file.is_synced() and every number, version in (old self).pager.logger.changed {
      page_file.is_written(number, version)
    }
  }

  claim before io.Folder.save(durable: durable) { durable }
  claim never uses files except [
    PageFile.read,
    PageFile.write_checkpoint,
    io.Folder.save,
    io.Folder.open_appender,
  ]

  // The new log has the header that reads now go by.
  claim if succeeds {
    any io.Folder.save(data: saved) returned _ { saved == @pager.header.encode() }
  }

  // The next change to any page is its first, and so carries an image.
  claim if succeeds { @pager.logger.changed.is_empty() }

  @has_failed = true
  @pager.write_checkpoint(@folder, @log.size)
  @log = start_log(@folder, @pager.header.encode())
  @has_failed = false
}

fn lock_folder(path: Path, shared: Bool) -> LockedFolder {
  locked_folder.lock(path, shared) catch io.Error { reason: :missing, .. } { fail NoStore {} }
}

fn first_header() -> LogHeader {
  LogHeader {
    store_id: Random.bytes(8).load_le64(0),
    number: 1,
    page_count: 0,
    checksums: Frozen.of(List<u32>()),
  }
}

// Returns none if the folder holds no store. The log is a store's first file, so pages can't be
// there without it.
fn read_log(folder: LockedFolder) -> List<u8>? {
  folder.opened.read(folder.log) catch io.Error { reason: :missing, .. } {
    if folder.opened.exists("pages") { fail Damaged { reason: "the log is missing" } }
    none
  }
}

fn start_log(folder: LockedFolder, contents: [u8]) -> io.Appender {
  folder.opened.save(folder.log, contents)
  folder.opened.open_appender(folder.log)
}
