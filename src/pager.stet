// The store's pages as the tree sees them. Every change to one goes through the logger, and stays
// in memory until a checkpoint.

import ./log_format { LogContents, LogHeader }
import ./logger { Commit, Generation, Logger, Record, Version }
import ./operations { Operation, OperationKind }
import ./page { Damaged, Page, PageNumber, blank_page }
import ./page_file { PageFile }
import ./tally { Outcome, Tally }

// Pages are numbered from 1 to `page_count`.
pub type Pager {
  file: PageFile,
  pub readonly logger: Logger,
  pub readonly page_count: PageNumber,
  pub readonly tally: Tally = Tally {},
  pub faulty: List<OperationKind> = [],  // The operations whose records ask for a faulty replay.
}

// A page on disk has to be at a generation from the one that its first record was made for to the
// one that its last record makes. It's past the first only if a checkpoint was cut short.
data Span { first: Generation, last: Generation }

// Replays the log over the page file, in memory.
pub fn Pager.recover(take file: PageFile, log: LogContents) -> Pager {
  file.check_belongs_with(log.header, log.end)

  var pager = Pager { file, logger: Logger.new(), page_count: log.header.page_count }
  var spans = Map<PageNumber, Span>()
  for commit in log.commits {
    for record in commit.records {
      pager.recover_record(record)
      spans.get_or_insert(record.number, Span { first: record.generation, last: 0 }).last =
        record.generation + 1
    }
  }

  // A block that doesn't read was torn, and the log's image replaces it.
  for number, span in spans {
    if number <= log.header.page_count and pager.file.read(number) is some(stored) {
      if not (span.first <= stored.generation <= span.last) {
        fail Damaged { reason: "page {number} is at a generation that the log doesn't fit" }
      }
    }
  }

  pager
}

fn Pager.recover_record(edit self, record: Record) {
  if Int(record.number) == Int(@page_count) + 1 and record.generation == 0 {
    @page_count = record.number
  }

  if not (1 <= record.number <= @page_count) { fail no_such_page(record.number) }
  @logger.recover(record) catch refusal {
    fail Damaged { reason: "a record for page {record.number} {refusal.message}" }
  }
}

pub fn Pager.read(self, number: PageNumber) -> Page { @version(number).page }

pub fn Pager.version(self, number: PageNumber) -> Version {
  if not (1 <= number <= @page_count) { fail no_such_page(number) }
  if @logger.changed.get(number) is some(latest) { return latest }
  @file.read(number) else fail Damaged { reason: "page {number} is corrupt" }
}

pub fn Pager.change(edit self, number: PageNumber, operation: Operation) {
  @perform(number, @version(number), operation)
}

// Performs an operation on a new, blank page, and returns its number.
pub fn Pager.add_page(edit self, operation: Operation) -> PageNumber {
  number = @page_count.checked_add(1) else fail OutOfPages {}
  @perform(number, Version { generation: 0, page: blank_page }, operation)
  @page_count = number
  number
}

pub data OutOfPages {}

fn Pager.perform(edit self, number: PageNumber, before: Version, operation: Operation) {
  kind = operation.kind()
  is_faulty = @faulty.has(kind)
  needed_image = not @logger.changed.has(number)
  var after = before.page, operation_record = List<u8>()
  operation.perform(edit after)
  operations.describe(operation, edit operation_record, is_faulty)

  trials = @logger.log(number, before, after, operation_record)
  record = @logger.pending.last() else panic("the logger made no record")
  @tally.add(Outcome { kind, is_faulty, needed_image, record, trials })
}

pub fn Pager.take_commit(edit self) -> Commit { @logger.take_commit() }

// Writes the changed pages to their file. The caller then has to start a new log.
pub fn Pager.write_checkpoint(edit self, log: LogHeader, log_end: Size) {
  require @logger.pending.is_empty()

  @file.write_checkpoint(log, log_end, @logger.changed)
  @logger = Logger.new()
}

fn no_such_page(number: PageNumber) -> Damaged { Damaged { reason: "there's no page {number}" } }
