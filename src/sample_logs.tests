// Builds and reads logs, for the tests of several modules.
import random
import ./log_format { LogContents, LogHeader }
import ./logger { Commit, Logger, Version }
import ./page { blank_page, page_size }
import ./torn_end

// A header in each of the two formats.
pub fn sample_header() -> LogHeader {
  checksums = if each(false, true) {
    some(Frozen.of(List.filled_by(9, i => u32(1000 + i))))
  } else {
    none
  }

  LogHeader { store_id: 77, number: 3, page_count: 9, checksums }
}

// A commit that holds these bytes as the tree holds a long value: in pages, the last piece first.
pub fn commit_holding(value: [u8]) -> Commit {
  var changes = Logger.new()
  for index, piece in reverse value.chunks(4000).list() {
    var after = blank_page
    after[page_size - piece.size..].copy_from(piece)
    _ = changes.log(u32(index + 1), Version { generation: 0, page: blank_page }, after, [])
  }

  changes.take_commit()
}

// A commit for a value of each size. The same sizes always give the same commits.
pub fn commits_with_sizes(sizes: [Int]) -> List<Commit> {
  var rng = random.new(1)
  sizes.map(size => commit_holding(rng.bytes(size)))
}

// A log of those commits, and where its header and each of them ends.
pub fn log_with_sizes(header: LogHeader, sizes: [Int]) -> (List<u8>, List<Size>) {
  var log = header.encode(), ends: List<Size> = [header.size()]
  for commit in commits_with_sizes(sizes) {
    log.extend(log_format.frame(header, log.size, commit))
    ends.push(log.size)
  }

  (log, ends)
}

// Reads a log as recovery does.
pub fn read_log(log: [u8]) -> LogContents {
  contents = log_format.parse(log)
  torn_end.check(log, contents)
  contents
}
