// The bytes of the log: a header, and then a frame for each commit. Numbers are little-endian.
//
//   header   "selflog2", store id (8 bytes), log number (8), page count (4), each page's checksum
//            (4), checksum of all that (4)
//   frame    size of the commit (8), its checksum (4), checksum of those and of the frame's place
//            (4), the commit
//
// Earlier builds wrote "selflog1", and no pages' checksums.

must only panic explicitly

import crc
import xxh
import ./logger { Commit, Version }
import ./page { Damaged, PageNumber, page_size }

const magic = "selflog2"
const old_magic = "selflog1"
const checksums_at = 28
const frame_head_size = 16

// Each checkpoint starts a log with the next number, from 1. `page_count` is how many pages the
// store had then, and `checksums` says what they held, from page 1 on. It's none in the old format.
pub data LogHeader {
  store_id: u64,
  number: u64,
  page_count: PageNumber,
  checksums: Frozen<List<u32>>?,
} where if checksums is some(listed) { listed.size == page_count }

// `end` is where the last whole commit ends. Anything after it was torn by a crash, or damaged.
pub data LogContents { header: LogHeader, commits: List<Commit>, end: Size }

// What a header lists for a page that was corrupt when its store changed format.
pub const corrupt_page: u32 = 0

// This isn't the CRC that a block has, since that can't tell apart two values of one size that each
// end with their own CRC.
pub fn page_checksum(version: Version) -> u32 {
  claim result != corrupt_page

  hash = u32.wrap(xxh.xxh64(version.page, seed: u64(version.generation)))
  if hash == corrupt_page { ~hash } else { hash }
}

pub fn LogHeader.size(self) -> Size { checksums_at + @checksums_size() + 4 }

pub fn LogHeader.checksums_size(self) -> Size {
  if @checksums is none { 0 } else { 4 * Int(@page_count) }
}

pub fn LogHeader.encode(self) -> List<u8> {
  claim result.size == @size() and parse_header(result) == self

  var out = List<u8>()
  out.extend(if @checksums is none { old_magic } else { magic })
  out.put_le64(@store_id)
  out.put_le64(@number)
  out.put_le32(@page_count)
  if @checksums is some(listed) {
    for done, checksum in listed {
      invariant every index in 0..done { out.load_le32(checksums_at + 4 * index) == listed[index] }

      out.put_le32(checksum)
    }
  }

  out.put_le32(crc.crc32c(0, out))
  out
}

// Returns the frame that holds a commit at offset `at` of the log.
pub fn frame(header: LogHeader, at: Size, commit: Commit) -> List<u8> {
  // Wherever it's put in a log, and whatever follows it, it reads back there. No commit's
  // encoding is empty, or comes near 2^48 bytes.
  claim every log: List<u8> {
    if appears_at(log, result, at) and 0 < commit.encode().size < 1 << 48 {
      payload_at(log, header, at) is some(found)
        and found.size == result.size - frame_head_size
        and logger.decode_commit(found) == commit
    }
  }

  payload = commit.encode()
  var out = List<u8>()
  out.put_le64(u64(payload.size))
  out.put_le32(crc.crc32c(0, payload))
  out.put_le32(head_checksum(header, at, out))
  out.extend(payload)
  out
}

pub fn parse(log: [u8]) -> LogContents fails Damaged {
  claim if succeeds { result.end <= log.size }

  // The commits are those of the frames from the header on, in order, and it stops at no whole one.
  claim if succeeds {
    parse_header(log) == result.header
      and end_of(log, result.header, result.commits) == result.end
      and payload_at(log, result.header, result.end) is none
  }

  header = parse_header(log) else fail Damaged { reason: "the log has no valid header" }
  var commits = List<Commit>(), end: Size = header.size()
  while payload_at(log, header, end) is some(payload) {
    invariant end_of(log, header, commits) == end

    commits.push(logger.decode_commit(payload) else fail damaged_commit(end))
    end += frame_head_size + payload.size
  }

  // A commit is synced before the next is written, so a crash can only tear the last one. This one
  // isn't the last if the log goes on past the size in its head, or has another head.
  if has_frame_head(log, header, end) and log.load_le64(end) < log.size - end - frame_head_size {
    fail damaged_commit(end)
  }

  for at in end + 1..log.size {
    if has_frame_head(log, header, at) { fail damaged_commit(end) }
  }

  if has_shifted_commit(log, header, end) { fail damaged_commit(end) }
  LogContents { header, commits, end }
}

// Whether whole commits of this log lie past `end`, because it has lost or gained bytes before
// them.
fn has_shifted_commit(log: [u8], header: LogHeader, end: Size) -> Bool {
  require end <= log.size

  // A value may hold a copy of this log, but its frames were written before that value's commit
  // ends.
  var earliest: Int = end
  if has_frame_head(log, header, end) { earliest += frame_head_size + Int(log.load_le64(end)) }

  // A power cut may leave zeros for a head, and then nothing says where its commit ends.
  zeros = log[end..].find_where(byte => byte != 0) else log.size - end
  is_head_blank = zeros >= frame_head_size
  may_hold_copy = is_head_blank or log[end..].contains(magic) or log[end..].contains(old_magic)

  var at = end
  while at < log.size {
    run = run_at(log, header, at) else {
      at += 1
      continue
    }

    if run.last_place >= earliest
        and is_own_run(
          is_near: run.shift >= -max_likely_loss or at - run.shift == earliest,
          is_long: run.end - at > page_size,
          ends_log: run.end == log.size,
          follows_torn_start: is_head_blank and zeros < at - end,
          may_hold_copy: may_hold_copy,
        ) {
      return true
    }

    at = run.end
  }

  false
}

// Another log's frame seems to have been written at a random place in 4 GiB, so it seldom seems to
// have moved back by less than this.
const max_likely_loss = 1 << 20

// Tells this log's own frames from what a torn commit may have in it, which is a copy of some log
// in a value, or another log's old blocks. A value is logged a page at a time, and more of its
// commit always follows, so a copy is never long, and ends the log only if it's torn just there.
table is_own_run(
  is_near: Bool,
  is_long: Bool,
  ends_log: Bool,
  follows_torn_start: Bool,
  may_hold_copy: Bool,
) -> Bool {
  _     | true | true | _     | _     => true
  false | _    | _    | _     | _     => false
  true  | true | _    | _     | _     => true
  true  | _    | true | false | _     => true
  true  | _    | _    | _     | false => true
  _     | _    | _    | _     | _     => false
}

// Whole frames that lie one after another, each `shift` bytes past the place that it was written.
data Run { shift: Int, last_place: Size, end: Size }

fn run_at(log: [u8], header: LogHeader, at: Size) -> Run? {
  claim if result is some(run) { at < run.end <= log.size }

  var run = try frame_at(log, header, at)
  while frame_at(log, header, run.end) is some(next) and next.shift == run.shift { run = next }
  run
}

// Finds a whole frame, wherever it was written.
fn frame_at(log: [u8], header: LogHeader, at: Size) -> Run? {
  claim if result is some(run) { at < run.end <= log.size }

  head = try log.slice(at, at + frame_head_size)
  payload = try log[at + frame_head_size..].slice(0, try Size.of(head.load_le64(0)))

  // Decoding gives up at once on stray bytes, where a checksum would read all that they claim.
  if logger.decode_commit(payload) is none or crc.crc32c(0, payload) != head.load_le32(8) {
    return none
  }

  checksum_change = head.load_le32(12) ^ head_checksum(header, at, head[..12])
  place = try Size.of(at ^ Int(place_change(checksum_change)))
  Run { shift: at - place, last_place: place, end: at + frame_head_size + payload.size }
}

// Returns the bits of a place that make this change to its `head_checksum`. A CRC is linear, so
// this runs it backward over the place's 8 bytes and the head's 12.
fn place_change(checksum_change: u32) -> u32 {
  var bits = checksum_change
  for _ in 0..8 * 20 {
    bits = if bits >> 31 == 1 { ((bits ^ crc32c_polynomial) <<% 1) | 1 } else { bits <<% 1 }
  }

  bits
}

const crc32c_polynomial: u32 = 0x82f6_3b78

// Where these commits end, or none unless the log's first frames hold exactly them.
spec fn end_of(log: [u8], header: LogHeader, commits: [Commit]) -> Int? {
  last = commits.last() else return header.size()
  at = try end_of(log, header, commits[..commits.size - 1])
  if not (0 <= at <= log.size) { return none }
  payload = try payload_at(log, header, at)
  if logger.decode_commit(payload) == last { at + frame_head_size + payload.size } else { none }
}

fn damaged_commit(at: Size) -> Damaged {
  Damaged { reason: "the commit at byte {at} of the log is corrupt" }
}

fn parse_header(log: [u8]) -> LogHeader? {
  claim if result is some(header) { log.size >= header.size() }

  is_old = log.starts_with(old_magic)
  if not is_old and not log.starts_with(magic) { return none }

  page_count = try log.le32(24)
  end = if is_old { checksums_at } else { checksums_at + 4 * Int(page_count) }
  if (try log.le32(end)) != crc.crc32c(0, log[..end]) { return none }

  checksums = if is_old {
    none
  } else {
    some(Frozen.of(List.filled_by(page_count, index => log.load_le32(checksums_at + 4 * index))))
  }

  LogHeader { store_id: log.load_le64(8), number: log.load_le64(16), page_count, checksums }
}

// The place is part of the checksum, so that neither a frame left over from another log nor one
// inside a stored value passes for a frame of this log.
fn head_checksum(header: LogHeader, at: Size, head: [u8]) -> u32 {
  var place = [u8(0); 24]
  place.store_le64(0, header.store_id)
  place.store_le64(8, header.number)
  place.store_le64(16, u64(at))
  crc.crc32c(crc.crc32c(0, place), head)
}

// Checking the size first keeps a search through torn bytes from meeting a checksum by chance.
fn has_frame_head(log: [u8], header: LogHeader, at: Size) -> Bool {
  head = log.slice(at, at + frame_head_size) else return false
  0 < head.load_le64(0) < 1 << 48 and head.load_le32(12) == head_checksum(header, at, head[..12])
}

fn payload_at(log: [u8], header: LogHeader, at: Size) -> [u8]? {
  claim if result is some(payload) { at + frame_head_size + payload.size <= log.size }

  if not has_frame_head(log, header, at) { return none }
  rest = log[at + frame_head_size..]
  payload = try rest.slice(0, try Size.of(log.load_le64(at)))
  if crc.crc32c(0, payload) == log.load_le32(at + 8) { payload } else { none }
}
