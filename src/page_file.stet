// The file of pages, which only a checkpoint writes. Page n is its nth block of 4,096 bytes:
//
//   checksum of the page's number and of the rest (4 bytes), zeros (4), generation (8), the page
//
// Block 0 is a label that says which log was last copied into the file, so that a log and pages
// that don't belong together are noticed.

import crc
import io
import ./locked_folder { LockedFolder }
import ./log_format { LogHeader }
import ./logger { Generation, Version }
import ./page { Damaged, PageNumber, blank_page, page_size }

const block_size = 4096
const page_at = block_size - page_size

type Block = [u8; block_size]

// The file has all of this log's commits up to `log_end`, unless that checkpoint was cut short.
data Label { store_id: u64, log_number: u64, log_end: u64 }

// A store has no such file until its first checkpoint.
pub type PageFile { file: io.File? }

pub fn PageFile.open(folder: LockedFolder) -> PageFile {
  file = folder.opened.open(folder.pages) catch io.Error { reason: :missing, .. } {
    return PageFile { file: none }
  }

  PageFile { file }
}

// Returns none if the block is missing, torn or corrupt. One that's intact may still be out of date
// or another store's, which only the log's header can tell.
pub fn PageFile.read(self, number: PageNumber) -> Version? {
  file = try @file
  var block: Block = [0; block_size]
  if file.read_at(offset_of(number), edit block) < block_size { return none }
  decode_block(number, block)
}

// Fails unless this is the file that the log started from, or that with a checkpoint of the log
// wholly or partly written over it.
pub fn PageFile.check_belongs_with(self, log: LogHeader, log_end: Size) {
  size = if @file is some(file) { file.size() } else { 0 }
  if size < checkpointed_size(log) {
    fail Damaged { reason: "the page file is missing or too short" }
  }

  // A checkpoint that was cut short may have torn the label, and the next one writes it again.
  label = @read_label() else return
  if label.store_id != log.store_id {
    fail Damaged { reason: "the log and the page file are from different stores" }
  }

  if (label.log_number, label.log_end) > (log.number, u64(log_end)) {
    fail Damaged { reason: "the log is older than the page file" }
  }

  if log.number - label.log_number > 1 {
    fail Damaged { reason: "the page file is older than the log" }
  }
}

// Writes the pages that a log has changed. All of that log has to be durable already, since only
// its images can mend the pages that a crash tears here.
pub fn PageFile.write_checkpoint(
  edit self,
  folder: LockedFolder,
  log: LogHeader,
  log_end: Size,
  changed: Map<PageNumber, Version>,
) {
  // Each page is written to this file, and nothing cuts it off again.
  claim if succeeds {
    every number, version in changed { is_written(number, version) }
  }

  claim before io.File.write_at(file, _, _) { is_page_file(folder, file) }
  claim before io.File.resize(_, _) { not io.File.write_at called }

  // The file's name is on the disk, and so is all that was written.
  claim before io.Folder.open_to_write(durable: durable) { durable }
  claim if succeeds { is_synced() }
  claim before io.File.sync(file) { is_page_file(folder, file) }

  if @file is none { create(folder) }
  file = folder.opened.open_to_write(folder.pages)

  // If an earlier try added blocks and its sync failed, writing them again may not save them.
  file.resize(checkpointed_size(log))

  label = Label { store_id: log.store_id, log_number: log.number, log_end: u64(log_end) }
  write_block(file, 0, label.as_version())
  numbers = changed.keys().sorted()
  prove every number, _ in changed { numbers.has(number) }
  for at, number in numbers {
    invariant every done in numbers[..at] { is_written(done, changed[done]) }

    write_block(file, number, changed[number])
  }

  file.sync()
  @file = file
}

// Makes an empty page file with the log's permissions, owner and group. It gets its name last, or a
// crash could leave one that the store's own users can't open.
fn create(folder: LockedFolder) {
  draft = "{folder.pages}.unfinished~"
  folder.opened.remove(draft, durable: false)
  folder.opened.stage(folder.log, [], at: draft)
  folder.opened.rename_new(draft, folder.pages)
}

spec fn is_page_file(folder: LockedFolder, file: io.File) -> Bool {
  any io.Folder.open_to_write(_, name) returned opened {
    name == folder.pages and opened.name == file.name
  }
}

pub spec fn is_written(number: PageNumber, version: Version) -> Bool {
  write_block(number: number, version: version) returned _
}

// A sync came after the last write.
pub spec fn is_synced() -> Bool {
  io.File.sync returned _ and after io.File.write_at returned _ { io.File.sync returned _ }
}

fn PageFile.read_label(self) -> Label? {
  page = (try @read(0)).page
  Label { store_id: page.load_le64(0), log_number: page.load_le64(8), log_end: page.load_le64(16) }
}

fn Label.as_version(self) -> Version {
  var page = blank_page
  page.store_le64(0, @store_id)
  page.store_le64(8, @log_number)
  page.store_le64(16, @log_end)
  Version { generation: 0, page }
}

fn write_block(file: io.File, number: PageNumber, version: Version) {
  claim if succeeds {
    any io.File.write_at(_, at, block) returned _ {
      at == 4096 * number and block == encode_block(number, version)
    }
  }

  file.write_at(offset_of(number), encode_block(number, version))
}

fn encode_block(number: PageNumber, version: Version) -> Block {
  claim decode_block(number, result) == version

  var block: Block = [0; block_size]
  block.store_le64(8, u64(version.generation))
  block[page_at..].copy_from(version.page)
  block.store_le32(0, checksum(number, block))
  block
}

fn decode_block(number: PageNumber, block: Block) -> Version? {
  if block.load_le32(0) != checksum(number, block) { return none }

  var page = blank_page
  page.copy_from(block[page_at..])
  Version { generation: try Generation.of(block.load_le64(8)), page }
}

fn checksum(number: PageNumber, block: Block) -> u32 {
  crc.crc32c(crc.crc32c(0, number.le_bytes()), block[4..])
}

fn offset_of(number: PageNumber) -> Size { Int(number) * block_size }

// The size that the file had when this log was started.
fn checkpointed_size(log: LogHeader) -> Size {
  if log.page_count == 0 { 0 } else { offset_of(log.page_count) + block_size }
}
