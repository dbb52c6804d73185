// Turns changes into log records, and records back into pages. It uses no files.

import bytes { Bytes }
import crc
import ./candidates { Change, Method, Trial }
import ./history
import ./page { Page, PageNumber, blank_page }

// How many logged changes a page has had. It goes on counting when the page is freed and reused.
pub type Generation = Int where it >= 0

pub data Version { generation: Generation, page: Page }

// One change to one page. It applies to the page at `generation`, and to no other. `checksum` is
// that of the new page, so that recovery notices if a later build replays the record differently.
pub data Record {
  number: PageNumber,
  generation: Generation,
  method: Method,
  description: List<u8>,
  checksum: u32,
}

// Records that take effect together. A commit can only come from a Logger, or from the log.
pub type Commit { pub readonly records: List<Record> }

pub Commit is Bytes { is_saved = true }

pub table Refusal  | message: Str {
  no_image         | "is its first since the checkpoint, but isn't an image"
  wrong_generation | "is for another generation of the page"
  wrong_result     | "doesn't replay to the page that was logged"
}

// The state since the last checkpoint: the latest version of each page that has changed, and the
// records that are yet to be committed. `records` is all that it has logged or recovered.
pub type Logger {
  pub readonly changed: Map<PageNumber, Version> = Map(),
  pub readonly pending: List<Record> = [],
  pub readonly records: ProofOnly<List<Record>> = proof_only([]),
}
  claim history.is_sound(@records)

  // The pages in memory are exactly those that the records make.
  claim every number: PageNumber {
    match @changed.get(number) {
      some(version) => history.page_after(@records, number) == version.page
        and history.last_for(@records, number) is some(last)
        and version.generation == last.generation + 1
      none =>
        history.page_after(@records, number) is none and history.last_for(@records, number) is none
    }
  }

pub fn Logger.new() -> Logger {
  claim result.changed.is_empty() and result.pending.is_empty() and result.records.is_empty()

  Logger {}
}

// Logs a change to a page, and returns how each description of it fared.
pub fn Logger.log(
  edit self,
  number: PageNumber,
  before: Version,
  after: Page,
  operation_record: [u8],
) -> List<Trial> {
  require if @changed.get(number) is some(latest) { latest == before }

  claim @changed.get(number) is some(now)
    and now.page == after
    and now.generation == before.generation + 1
  claim every other: PageNumber {
    other == number or @changed.get(other) == (old @changed).get(other)
  }

  // It adds one record, which takes recovery from the old state to the new one.
  claim @pending.size == old @pending.size + 1 and @pending.starts_with(old @pending)
  claim @pending.last() is some(record) and @records == old @records + [record]
  claim @pending.last() is some(record)
    and record.number == number
    and record.generation == before.generation
    and redo(record, (old @changed).get(number)) == @changed[number]
    and ((old @changed).has(number) or record.method == :image)

  // Every later record for the page is the smallest description that matches.
  spec change = Change { before: before.page, after, operation_record }
  claim if (old @changed).has(number) and @pending.last() is some(record) {
    record.description == candidates.choose(change, false).description
  }

  claim result == candidates.choose(change, not (old @changed).has(number)).trials

  // A crash can tear the page on disk, so its first record mustn't depend on that.
  needs_image = not @changed.has(number)
  choice = candidates.choose(Change { before: before.page, after, operation_record }, needs_image)
  logged = Record {
    number,
    generation: before.generation,
    method: choice.method,
    description: choice.description,
    checksum: crc.crc32c(0, after),
  }

  @records = proof_only(@records + [logged])
  @pending.push(logged)
  @changed[number] = Version { generation: before.generation + 1, page: after }
  choice.trials
}

pub fn Logger.take_commit(edit self) -> Commit {
  claim result.records == old @pending and @pending.is_empty()
  claim identical(@changed, old @changed) and @records == old @records

  Commit { records: replace(edit @pending, []) }
}

// Applies a record that was read from the log.
pub fn Logger.recover(edit self, record: Record) fails Refusal {
  spec was = (old @changed).get(record.number)
  claim succeeds == (redo(record, was) succeeds)
  claim if succeeds { @changed.get(record.number) == redo(record, was) }
  claim succeeds == history.may_follow(old @records, record)
  claim if succeeds { @records == old @records + [record] }
  claim @pending == old @pending
  claim if fails { identical(self, old self) }
  claim every other: PageNumber {
    other == record.number or @changed.get(other) == (old @changed).get(other)
  }

  @changed[record.number] = redo(record, @changed.get(record.number))
  @records = proof_only(@records + [record])
}

// Returns the version that a record makes. `latest` is what the page's earlier records made, or
// none if this is its first since the checkpoint.
pub fn redo(record: Record, latest: read Version?) -> Version fails Refusal {
  claim if succeeds {
    match latest {
      some(version) => version.generation == record.generation
        and candidates.replay(record.method, record.description, version.page) == result.page
      none => record.method == :image
    }
  }

  claim if succeeds { result.generation == record.generation + 1 }

  replayed = match latest {
    some(version) if version.generation != record.generation => fail :wrong_generation
    some(version) => candidates.replay(record.method, record.description, version.page)
    none if record.method is not :image => fail :no_image
    none => candidates.replay(:image, record.description, blank_page)
  }

  page = replayed else fail :wrong_result
  if crc.crc32c(0, page) != record.checksum { fail :wrong_result }
  Version { generation: record.generation.checked_add(1) else fail :wrong_generation, page }
}

pub fn Commit.encode(self) -> List<u8> {
  claim decode_commit(result) == self

  bytes.encode(self)
}

pub fn decode_commit(encoded: [u8]) -> Commit? { bytes.try_decode<Commit>(encoded) }
