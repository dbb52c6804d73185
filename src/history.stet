// What a series of records means, for claims to use. None of this runs. It's written from SPEC.md's
// rules, and shares nothing with the logger but the replay of one description.

import crc
import ./candidates
import ./logger { Commit, Record }
import ./page { Page, PageNumber, blank_page }

pub spec fn records_in(commits: [Commit]) -> [Record] { commits.flat_map(commit => commit.records) }

// Every record may follow those before it.
pub spec fn is_sound(records: [Record]) -> Bool {
  every at in 0..records.size { may_follow(records[..at], records[at]) }
}

// A page's first record is an image, and each later one is for the generation that the one before
// it made. Either way, it replays to a page with the checksum that was logged.
pub spec fn may_follow(earlier: [Record], record: Record) -> Bool {
  is_in_turn = match last_for(earlier, record.number) {
    some(previous) => record.generation == previous.generation + 1
    none => record.method == :image
  }

  is_in_turn
    and record.generation < Int.max_value()
    and replayed(record, page_after(earlier, record.number)) is some(page)
    and crc.crc32c(0, page) == record.checksum
}

pub spec fn first_for(records: [Record], number: PageNumber) -> Record? {
  claim (result is none) == (last_for(records, number) is none)

  last = records.last() else return none
  earlier = first_for(records[..records.size - 1], number)
  if earlier is none and last.number == number { last } else { earlier }
}

pub spec fn last_for(records: [Record], number: PageNumber) -> Record? {
  last = records.last() else return none
  if last.number == number { last } else { last_for(records[..records.size - 1], number) }
}

// The page that comes of replaying each of its records in turn, or none if it has no records.
pub spec fn page_after(records: [Record], number: PageNumber) -> Page? {
  last = records.last() else return none
  before = page_after(records[..records.size - 1], number)
  if last.number == number { replayed(last, before) } else { before }
}

spec fn replayed(record: Record, before: Page?) -> Page? {
  candidates.replay(record.method, record.description, before else blank_page)
}
