import ./logger { Logger, Version }
import ./page { blank_page }

// A header in each of the two formats.
fn sample_header() -> LogHeader {
  checksums = if each(false, true) {
    some(Frozen.of(List.filled_by(9, i => u32(1000 + i))))
  } else {
    none
  }

  LogHeader { store_id: 77, number: 3, page_count: 9, checksums }
}

fn sample_commit(number: PageNumber) -> Commit {
  var changes = Logger.new(), after = blank_page
  after[0] = 1
  _ = changes.log(number, Version { generation: 0, page: blank_page }, after, [])
  changes.take_commit()
}

// A log of three commits, and where its header and each of them ends.
fn sample_log(header: LogHeader) -> (List<u8>, List<Size>) {
  var log = header.encode(), ends: List<Size> = [header.size()]
  for number in 1..=3 {
    log.extend(frame(header, log.size, sample_commit(u32(number))))
    ends.push(log.size)
  }

  (log, ends)
}

test "a log that's cut anywhere keeps exactly its whole commits" {
  header = sample_header()
  (log, ends) = sample_log(header)
  commits: List<Commit> = [sample_commit(1), sample_commit(2), sample_commit(3)]
  for size in header.size()..=log.size {
    whole = ends.count(end => end <= size) - 1
    expect parse(log[..size]) == LogContents { header, commits: commits[..whole], end: ends[whole] }
  }
}

test "a log that's cut inside its header is refused" {
  log = sample_header().encode()
  for size in 0..log.size { expect parse(log[..size]) fails Damaged { .. } }
}

test "a changed byte is refused, unless it's in the last commit, which then counts as torn" {
  (log, ends) = sample_log(sample_header())
  for at in 0..log.size {
    var changed = copy log
    changed[at] ^= 0x10
    if at < ends[2] {
      expect parse(changed) fails Damaged { .. }
    } else {
      expect parse(changed).end == ends[2]
    }
  }
}

// One bad sector can do this, as a commit may take under 50 bytes.
test "damage from inside an earlier commit to the log's end is refused" {
  (log, ends) = sample_log(sample_header())
  byte: u8 = each(0, 0xff)
  for from in ends[1] + frame_head_size..ends[2] {
    var changed = copy log
    changed[from..].fill(byte)
    expect parse(changed) fails Damaged { reason }
      and reason == "the commit at byte {ends[1]} of the log is corrupt"
  }
}

test "zeros, a repeated frame or another log's frame after the end isn't read" {
  header = sample_header()
  (log, ends) = sample_log(header)
  older = LogHeader { ..header, number: 2 }
  expect parse(log + [u8(0); 100]).end == log.size
  expect parse(log + log[ends[2]..]).end == log.size
  expect parse(log + frame(older, log.size, sample_commit(4))).end == log.size
}
