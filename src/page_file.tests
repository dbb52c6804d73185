import system { FakeDisk }
import ./samples { sample_leaf }

with Fs, Disk, FileInfo, FileControl = FakeDisk.new()

const third_log = LogHeader { store_id: 77, number: 3, page_count: 0, checksums: none }

fn version(generation: Generation) -> Version { Version { generation, page: sample_leaf() } }

// A file of two pages, from a checkpoint of the first 500 bytes of the third log.
fn sample_file() -> PageFile {
  io.save("log", "")
  folder = locked_folder.lock(".", shared: false)
  var file = PageFile.open(folder)
  file.write_checkpoint(folder, third_log, 500, Map.of_pairs([
    (u32(2), version(8)),
    (u32(1), version(5)),
  ]))
  PageFile.open(folder)
}

test "pages read back with their generations" {
  expect PageFile.open(locked_folder.lock(".", shared: true)).read(1) is none
  file = sample_file()
  expect file.read(1) == version(5) and file.read(2) == version(8) and file.read(3) is none
}

test "a block that has changed, or is in another's place, doesn't read" {
  file = sample_file()
  var bytes = io.read("pages")
  bytes.copy_items(block_size, 2 * block_size, block_size)
  bytes[block_size + each(0, 4, 8, 16, 4095)] ^= 1
  io.open_to_write("pages").write_at(0, bytes)
  expect file.read(1) is none and file.read(2) is none
}

fn complaint(log: LogHeader, log_end: Size) -> Text {
  sample_file().check_belongs_with(log, log_end) catch Damaged(damage) { return damage.reason }
  "none"
}

test "the file belongs with the log that it came from, and with the next" {
  expect complaint(third_log, 500) == "none" and complaint(third_log, 600) == "none"
  expect complaint(LogHeader { ..third_log, number: 4, page_count: 2 }, 32) == "none"
}

test "the file belongs with no other log" {
  expect complaint(third_log, 499) == "the log is older than the page file"
  expect complaint(LogHeader { ..third_log, number: 2 }, 900)
    == "the log is older than the page file"
  expect complaint(LogHeader { ..third_log, number: 5 }, 32)
    == "the page file is older than the log"
  expect complaint(LogHeader { ..third_log, store_id: 78 }, 500).contains("different stores")
  expect complaint(LogHeader { ..third_log, number: 4, page_count: 3 }, 32).contains("too short")
}
