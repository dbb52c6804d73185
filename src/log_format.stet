// The bytes of the log: a header, and then a frame for each commit. Numbers are little-endian.
//
//   header   "selflog2", store id (8 bytes), log number (8), page count (4), each page's checksum
//            (4), checksum of all that (4)
//   frame    size of the commit (8), its checksum (4), checksum of those and of the frame's place
//            (4), the commit
//
// Earlier builds wrote "selflog1", and no pages' checksums.

must only panic explicitly

import crc
import xxh
import ./logger { Commit, Version }
import ./page { Damaged, PageNumber }

const magic = "selflog2"
const old_magic = "selflog1"
const checksums_at = 28
pub const frame_head_size = 16

// Each checkpoint starts a log with the next number, from 1. `page_count` is how many pages the
// store had then, and `checksums` says what they held, from page 1 on. It's none in the old format.
pub data LogHeader {
  store_id: u64,
  number: u64,
  page_count: PageNumber,
  checksums: Frozen<List<u32>>?,
} where if checksums is some(listed) { listed.size == page_count }

// `end` is where the last whole commit ends. Anything after it was torn by a crash, or damaged, and
// src/torn_end.stet tells which.
pub data LogContents { header: LogHeader, commits: List<Commit>, end: Size }

// A frame is a head and a payload, which is the encoded commit.
pub data FrameHead { payload_size: u64, payload_checksum: u32, checksum: u32 }

// A whole frame, which may no longer be at the place in the log that it was written for.
pub data Frame { written_at: Size, end: Size }

// What a header lists for a page that was corrupt when its store changed format.
pub const corrupt_page: u32 = 0

// This isn't the CRC that a block has, since that can't tell apart two values of one size that each
// end with their own CRC.
pub fn page_checksum(version: Version) -> u32 {
  claim result != corrupt_page

  hash = u32.wrap(xxh.xxh64(version.page, seed: u64(version.generation)))
  if hash == corrupt_page { ~hash } else { hash }
}

pub fn LogHeader.size(self) -> Size { checksums_at + @checksums_size() + 4 }

pub fn LogHeader.checksums_size(self) -> Size {
  if @checksums is none { 0 } else { 4 * Int(@page_count) }
}

pub fn LogHeader.encode(self) -> List<u8> {
  claim result.size == @size() and parse_header(result) == self

  var out = List<u8>()
  out.extend(if @checksums is none { old_magic } else { magic })
  out.put_le64(@store_id)
  out.put_le64(@number)
  out.put_le32(@page_count)
  if @checksums is some(listed) {
    for done, checksum in listed {
      invariant every index in 0..done { out.load_le32(checksums_at + 4 * index) == listed[index] }

      out.put_le32(checksum)
    }
  }

  out.put_le32(crc.crc32c(0, out))
  out
}

// Returns the frame that holds a commit at offset `at` of the log.
pub fn frame(header: LogHeader, at: Size, commit: Commit) -> List<u8> {
  // Wherever it's put in a log, and whatever follows it, it reads back there. No commit's
  // encoding is empty, or comes near 2^48 bytes.
  claim every log: List<u8> {
    if appears_at(log, result, at) and 0 < commit.encode().size < 1 << 48 {
      payload_at(log, header, at) is some(found)
        and found.size == result.size - frame_head_size
        and logger.decode_commit(found) == commit
    }
  }

  payload = commit.encode()
  var out = encode_head(header, at, u64(payload.size), crc.crc32c(0, payload))
  out.extend(payload)
  out
}

pub fn encode_head(
  header: LogHeader,
  at: Size,
  payload_size: u64,
  payload_checksum: u32,
) -> List<u8> {
  var out = List<u8>()
  out.put_le64(payload_size)
  out.put_le32(payload_checksum)
  out.put_le32(head_checksum(header, at, payload_size, payload_checksum))
  out
}

// Reads the header and the whole commits that follow it.
pub fn parse(log: [u8]) -> LogContents fails Damaged {
  claim if succeeds { result.end <= log.size }

  // The commits are those of the frames from the header on, in order, and it stops at no whole one.
  claim if succeeds {
    parse_header(log) == result.header
      and end_of(log, result.header, result.commits) == result.end
      and payload_at(log, result.header, result.end) is none
  }

  header = parse_header(log) else fail Damaged { reason: "the log has no valid header" }
  var commits = List<Commit>(), end: Size = header.size()
  while payload_at(log, header, end) is some(payload) {
    invariant end_of(log, header, commits) == end

    commits.push(logger.decode_commit(payload) else fail damaged_commit(end))
    end += frame_head_size + payload.size
  }

  LogContents { header, commits, end }
}

// Where these commits end, or none unless the log's first frames hold exactly them.
spec fn end_of(log: [u8], header: LogHeader, commits: [Commit]) -> Int? {
  last = commits.last() else return header.size()
  at = try end_of(log, header, commits[..commits.size - 1])
  if not (0 <= at <= log.size) { return none }
  payload = try payload_at(log, header, at)
  if logger.decode_commit(payload) == last { at + frame_head_size + payload.size } else { none }
}

pub fn damaged_commit(at: Size) -> Damaged {
  Damaged { reason: "the commit at byte {at} of the log is corrupt" }
}

fn parse_header(log: [u8]) -> LogHeader? {
  claim if result is some(header) { log.size >= header.size() }

  is_old = log.starts_with(old_magic)
  if not is_old and not log.starts_with(magic) { return none }

  page_count = try log.le32(24)
  end = if is_old { checksums_at } else { checksums_at + 4 * Int(page_count) }
  if (try log.le32(end)) != crc.crc32c(0, log[..end]) { return none }

  checksums = if is_old {
    none
  } else {
    some(Frozen.of(List.filled_by(page_count, index => log.load_le32(checksums_at + 4 * index))))
  }

  LogHeader { store_id: log.load_le64(8), number: log.load_le64(16), page_count, checksums }
}

// Whether the first bytes of some log, in either format, are anywhere among these.
pub fn contains_magic(bytes: [u8]) -> Bool { bytes.contains(magic) or bytes.contains(old_magic) }

// Returns the payload of a whole frame that was written at `at`.
fn payload_at(log: [u8], header: LogHeader, at: Size) -> [u8]? {
  claim if result is some(payload) { at + frame_head_size + payload.size <= log.size }

  head = try head_at(log, header, at)
  payload = try unchecked_payload(log, at, head)
  if crc.crc32c(0, payload) == head.payload_checksum { payload } else { none }
}

// Returns a head that was written at `at`, whatever has become of its payload.
pub fn head_at(log: [u8], header: LogHeader, at: Size) -> FrameHead? {
  claim if result is some(head) { head.payload_size < 1 << 48 }

  head = try unchecked_head(log, at)

  // Checking the size first keeps a search through torn bytes from meeting a checksum by chance.
  if not (0 < head.payload_size < 1 << 48) { return none }
  expected = head_checksum(header, at, head.payload_size, head.payload_checksum)
  if head.checksum == expected { head } else { none }
}

// Returns the whole frame that starts at `at`, wherever it was written. Another log's frame passes
// too, as if it had been written at a random place in 4 GiB.
pub fn frame_at(log: [u8], header: LogHeader, at: Size) -> Frame? {
  claim if result is some(found) { at < found.end <= log.size }

  head = try unchecked_head(log, at)
  payload = try unchecked_payload(log, at, head)

  // Decoding gives up at once on stray bytes, where a checksum would read all that they claim.
  if logger.decode_commit(payload) is none or crc.crc32c(0, payload) != head.payload_checksum {
    return none
  }

  expected = head_checksum(header, at, head.payload_size, head.payload_checksum)
  written_at = try Size.of(at ^ Int(place_change(head.checksum ^ expected)))
  Frame { written_at, end: at + frame_head_size + payload.size }
}

fn unchecked_head(log: [u8], at: Size) -> FrameHead? {
  head = try log.slice(at, at + frame_head_size)
  FrameHead {
    payload_size: head.load_le64(0),
    payload_checksum: head.load_le32(8),
    checksum: head.load_le32(12),
  }
}

fn unchecked_payload(log: [u8], at: Size, head: FrameHead) -> [u8]? {
  start = at + frame_head_size
  log.slice(start, start + try Size.of(head.payload_size))
}

// The place is part of the checksum, so that neither a frame left over from another log nor one
// inside a stored value passes for a frame of this log.
fn head_checksum(header: LogHeader, at: Size, payload_size: u64, payload_checksum: u32) -> u32 {
  var covered = [u8(0); 36]
  covered.store_le64(0, header.store_id)
  covered.store_le64(8, header.number)
  covered.store_le64(16, u64(at))
  covered.store_le64(24, payload_size)
  covered.store_le32(32, payload_checksum)
  crc.crc32c(0, covered)
}

// Returns the bits of a place that make this change to its `head_checksum`. A CRC is linear, so
// this runs it backward over the place's 8 bytes and the head's 12.
fn place_change(checksum_change: u32) -> u32 {
  var bits = checksum_change
  for _ in 0..8 * 20 {
    bits = if bits >> 31 == 1 { ((bits ^ crc32c_polynomial) <<% 1) | 1 } else { bits <<% 1 }
  }

  bits
}

const crc32c_polynomial: u32 = 0x82f6_3b78
