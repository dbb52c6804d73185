// The store's pages as the tree sees them. Every change to one goes through the logger, and stays
// in memory until a checkpoint.

import ./history
import ./locked_folder { LockedFolder }
import ./log_format { LogContents, LogHeader, corrupt_page, page_checksum }
import ./logger { Commit, Generation, Logger, Record, Version }
import ./operations { Operation, OperationKind }
import ./page { Damaged, Page, PageNumber, blank_page }
import ./page_file { PageFile }
import ./tally { Mismatch, Outcome, Tally }

// Pages are numbered from 1 to `page_count`.
pub type Pager {
  file: PageFile,
  pub readonly header: LogHeader,  // That of the log which the changes go to.
  pub readonly logger: Logger,
  pub readonly page_count: PageNumber,
  pub readonly tally: Tally = Tally {},
  pub readonly mismatches: List<Mismatch> = [],  // Those since the last commit, in order.
  pub faulty: List<OperationKind> = [],  // The operations whose records ask for a faulty replay.
}

// Writes an operation's own record. It's a port so that a test can play the contributor whose
// record is wrong, and see that the user is told.
pub port Recorder {
  describe(operation: Operation, edit out: List<u8>, is_faulty: Bool)
}

type FaithfulRecorder {}

FaithfulRecorder is Recorder {
  fn describe(self, operation: Operation, edit out: List<u8>, is_faulty: Bool) {
    operations.describe(operation, edit out, is_faulty)
  }
}

default Recorder = FaithfulRecorder {}

// A page on disk has to be at a generation from the one that its first record was made for to the
// one that its last record makes. It's past the first only if a checkpoint was cut short.
data Span { first: Generation, last: Generation }

// Replays the log over the page file, in memory.
pub fn Pager.recover(take file: PageFile, log: LogContents) -> Pager {
  // Every record is applied, once and in order. Logger's claims say what pages that makes.
  spec records = history.records_in(log.commits)
  claim if succeeds {
    result.logger.records == records and result.logger.pending.is_empty()
  }

  claim if history.is_sound(records) { Logger.recover never failed }

  // A page that's new since the checkpoint starts at generation 0. Any other is read from the disk,
  // and has to be torn, or at a generation that its records cover.
  claim if succeeds {
    every number, latest in result.logger.changed {
      history.first_for(records, number) is some(first)
        and if number > log.header.page_count {
          first.generation == 0
        } else {
          fits_disk(number, first.generation, latest.generation)
        }
    }
  }

  // The store grows by just the pages that have records.
  claim if succeeds {
    result.page_count >= log.header.page_count and every number: PageNumber {
      if number > log.header.page_count {
        result.logger.changed.has(number) == (number <= result.page_count)
      }
    }
  }

  claim if succeeds {
    result.header == log.header and PageFile.check_belongs_with(_, log.header, log.end) returned _
  }

  file.check_belongs_with(log.header, log.end)

  var pager = Pager {
    file,
    header: log.header,
    logger: Logger.new(),
    page_count: log.header.page_count,
  }

  var spans = Map<PageNumber, Span>()
  for done, commit in log.commits {
    invariant pager.logger.records == history.records_in(log.commits[..done])
    invariant pager.is_replayed(log.header.page_count, spans)
    invariant if history.is_sound(records) { Logger.recover never failed }

    for at, record in commit.records {
      invariant pager.logger.records
        == history.records_in(log.commits[..done]) + commit.records[..at]
      invariant pager.is_replayed(log.header.page_count, spans)
      invariant if history.is_sound(records) { Logger.recover never failed }

      pager.recover_record(record)
      spans.get_or_insert(record.number, Span { first: record.generation, last: 0 }).last =
        record.generation + 1
    }
  }

  for number, span in spans {
    invariant every done, fitted in spans {
      _rest.has(done) or done > log.header.page_count or fits_disk(done, fitted.first, fitted.last)
    }

    // A block that doesn't read was torn, and the log's image replaces it.
    if number <= log.header.page_count and pager.file.read(number) is some(stored) {
      if not (span.first <= stored.generation <= span.last) {
        fail Damaged { reason: "page {number} is at a generation that the log doesn't fit" }
      }
    }
  }

  prove every number, latest in pager.logger.changed {
    spans.has(number)
      and history.first_for(records, number) is some(first)
      and spans[number].first == first.generation
      and spans[number].last == latest.generation
      and (number > log.header.page_count
        or fits_disk(number, spans[number].first, spans[number].last))
  }

  pager
}

// What holds between one record and the next, if the store had `checkpointed` pages before them.
spec fn Pager.is_replayed(self, checkpointed: PageNumber, spans: Map<PageNumber, Span>) -> Bool {
  @logger.pending.is_empty() and @page_count >= checkpointed and every number: PageNumber {
    match @logger.changed.get(number) {
      some(latest) => number <= @page_count
        and history.first_for(@logger.records, number) is some(first)
        and (number <= checkpointed or first.generation == 0)
        and spans.get(number) is some(span)
        and span.first == first.generation
        and span.last == latest.generation
      none => not spans.has(number) and not (checkpointed < number <= @page_count)
    }
  }
}

spec fn fits_disk(number: PageNumber, first: Int, last: Int) -> Bool {
  any PageFile.read(_, read_number) returned found {
    read_number == number and if found is some(stored) { first <= stored.generation <= last }
  }
}

fn Pager.recover_record(edit self, record: Record) {
  if Int(record.number) == Int(@page_count) + 1 and record.generation == 0 {
    @page_count = record.number
  }

  if not (1 <= record.number <= @page_count) { fail no_such_page(record.number) }
  @logger.recover(record) catch refusal {
    fail Damaged { reason: "a record for page {record.number} {refusal.message}" }
  }
}

pub fn Pager.read(self, number: PageNumber) -> Page { @version(number).page }

pub fn Pager.version(self, number: PageNumber) -> Version {
  // It's the page's latest change, or else what the page file gave for it and the header expects.
  claim if succeeds {
    match @logger.changed.get(number) {
      some(latest) => result == latest
      none => PageFile.read(number: number) returned some(result)
        and if @header.checksums is some(listed) { listed[number - 1] == page_checksum(result) }
    }
  }

  // The page that the header expects is never refused.
  claim every PageFile.read returned found {
    if found is some(stored) and @header.checksums is some(listed) {
      succeeds == (listed.get(number - 1) == page_checksum(stored))
    }
  }

  if not (1 <= number <= @page_count) { fail no_such_page(number) }
  if @logger.changed.get(number) is some(latest) { return latest }

  stored = @file.read(number) else fail Damaged { reason: "page {number} is corrupt" }
  if @header.checksums is some(listed) and listed[number - 1] != page_checksum(stored) {
    fail Damaged { reason: "page {number} isn't the one that this store last wrote" }
  }

  stored
}

pub fn Pager.change(edit self, number: PageNumber, operation: Operation) {
  // The record is made for the generation that the page is at, in memory or on the disk.
  claim before Logger.log(_, logged, before, _, _) {
    logged == number and last Pager.version(number: number) returned found and found == before
  }

  @perform(number, @version(number), operation)
}

// Performs an operation on a new, blank page, and returns its number.
pub fn Pager.add_page(edit self, operation: Operation) -> PageNumber {
  // This is what recovery demands of a new page.
  claim before Logger.log(_, logged, before, _, _) {
    logged == old @page_count + 1 and before.generation == 0
  }

  number = @page_count.checked_add(1) else fail OutOfPages {}
  @perform(number, Version { generation: 0, page: blank_page }, operation)
  @page_count = number
  number
}

pub data OutOfPages {}

fn Pager.perform(edit self, number: PageNumber, before: Version, operation: Operation) {
  claim after Logger.log returned trials {
    any Tally.add(_, outcome) returned _ {
      outcome.trials == trials and outcome.is_faulty == (old @faulty).has(operation.kind())
    }
  }

  kind = operation.kind()
  is_faulty = @faulty.has(kind)
  needed_image = not @logger.changed.has(number)
  var after = before.page, operation_record = List<u8>()
  operation.perform(edit after)
  Recorder.describe(operation, edit operation_record, is_faulty)

  trials = @logger.log(number, before, after, operation_record)
  record = @logger.pending.last() else panic("the logger made no record")
  outcome = Outcome { kind, is_faulty, needed_image, record, trials }
  @tally.add(outcome)
  @mismatches.append(outcome.mismatches())
}

pub fn Pager.take_commit(edit self) -> Commit {
  @mismatches.clear()
  @logger.take_commit()
}

// Writes the changed pages to their file. The caller then has to start a log with the new header.
pub fn Pager.write_checkpoint(edit self, folder: LockedFolder, log_end: Size) {
  require @logger.pending.is_empty()

  // The new header lists every page.
  claim if succeeds {
    @header.page_count == @page_count
      and @header.checksums is some(listed)
      and every index, checksum in listed { (old self).may_list(u32(index + 1), checksum) }
  }

  var listed = List<u32>()
  for done in 0..@page_count {
    invariant every index, checksum in listed { @may_list(u32(index + 1), checksum) }

    listed.push(@checksum_to_list(done + 1))
  }

  @file.write_checkpoint(folder, @header, log_end, @logger.changed)
  @header = LogHeader {
    ..@header,
    number: @header.number + 1,
    page_count: @page_count,
    checksums: Frozen.of(listed),
  }

  @logger = Logger.new()
}

// A changed page is listed as it's written, and any other as it was, whatever the disk holds now.
spec fn Pager.may_list(self, number: PageNumber, checksum: u32) -> Bool {
  match @logger.changed.get(number) {
    some(written) => checksum == page_checksum(written)
    none => if @header.checksums is some(earlier) { earlier.get(Int(number) - 1) == checksum }
  }
}

fn Pager.checksum_to_list(self, number: PageNumber) -> u32 {
  if @logger.changed.get(number) is some(latest) { return page_checksum(latest) }
  if @header.checksums is some(listed) { return listed[number - 1] }

  // Only a store in the old format takes the page file's word, since it has nothing else to go by.
  page_checksum(@file.read(number) else return corrupt_page)
}

fn no_such_page(number: PageNumber) -> Damaged { Damaged { reason: "there's no page {number}" } }
