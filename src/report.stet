// What the commands print.

import unicode
import ./audit { Census }
import ./candidates { Method }
import ./faults
import ./log_format { LogContents }
import ./operations { OperationKind }
import ./script
import ./tally { Amount, Mismatch, Tally }
import ./traffic { Pattern }
import ./workload { Findings }

// Only a workload has a pattern.
pub fn findings(found: Findings, faulty: [OperationKind], pattern: Pattern? = none) -> Text {
  noun = if pattern is some(known) { "{known.name} operation" } else { "operation" }
  operations = found.operations.with_noun(noun)
  commits = found.commits.with_noun("commit")
  changes = found.tally.changes().with_noun("page change")
  sections: List<Text> = [
    "{operations} in {commits} made {changes} and {found.checkpoints.with_noun("checkpoint")}\n",
    sizes(found),
    mismatches(found.tally, faulty),
    "recovery reproduced every page from every log\n{census(found.census)}",
  ]

  sections.join("\n")
}

fn sizes(found: Findings) -> Text {
  tally = found.tally
  var rows: List<List<Text>> = [
    ["description", "matched", "logged", "bytes", "bytes if used alone"],
  ]
  for method in Method.all {
    totals = tally.by_method[Int(method)]
    amounts = [totals.matched, totals.logged.records, totals.logged.bytes, totals.bytes_alone]
    rows.push([copy method.name] + amounts.map(amount => amount.with_commas()))
  }

  chosen = Amount {
    records: tally.by_method.sum(totals => totals.logged.records),
    bytes: tally.by_method.sum(totals => totals.logged.bytes),
  }

  framing = found.log_bytes - chosen.bytes - tally.required_images.bytes
  rows.push(amount_row("all four", chosen))
  rows.push(amount_row("required images", tally.required_images))
  rows.push(["headers, checksums", "", "", framing.with_commas()])
  rows.push(amount_row("whole log", Amount { records: tally.changes(), bytes: found.log_bytes }))
  unicode.format_table(rows, [:left, :right, :right, :right, :right])
}

fn amount_row(title: Str, amount: Amount) -> List<Text> {
  [title, "", amount.records.with_commas(), amount.bytes.with_commas()]
}

fn mismatches(tally: Tally, faulty: [OperationKind]) -> Text {
  var rows: List<List<Text>> = [
    ["operation", "changes", "mismatches", "first mismatch", "planted fault"],
  ]
  for kind in OperationKind.all {
    totals = tally.by_operation[Int(kind)]
    rows.push([
      kind.name,
      totals.changes.with_commas(),
      totals.mismatches.with_commas(),
      if totals.first_mismatch is some(first) { mismatch(first) } else { "-" },
      if faulty.has(kind) { faults.mistake(kind) } else { "-" },
    ])
  }

  unicode.format_table(rows, [:left, :right, :right, :left, :left])
}

fn mismatch(found: Mismatch) -> Text {
  place = "page {found.number}, generation {found.generation}"
  if found.verdict is :differs(at) { "{place}, byte {at}" } else { "{place}, replay failed" }
}

pub fn mismatch_in_line(line: Int, found: Mismatch) -> Text {
  name = if found.method is :operation { found.kind.name } else { found.method.name }
  "line {line}: {name} mismatched at {mismatch(found)}\n"
}

pub fn committed(line: Int) -> Text { "committed through line {line}\n" }

pub fn census(found: Census) -> Text {
  keys = found.keys.with_noun("key")
  levels = found.levels.with_noun("level")
  pages = found.pages.with_noun("page")
  "sound: {keys}, {levels}, {pages} ({found.free_pages.with_commas()} free)\n"
}

// `generation` is the one that the record applies to.
pub fn records(log: LogContents) -> Text {
  var rows: List<List<Text>> = [["commit", "page", "generation", "description", "bytes"]]
  for index, commit in log.commits {
    for record in commit.records {
      rows.push([
        "{index + 1}",
        "{record.number}",
        "{record.generation}",
        record.method.name,
        "{record.description.size}",
      ])
    }
  }

  unicode.format_table(rows, [:right, :right, :right, :left, :right])
}

// One line of a scan. Backslashes, control characters and bytes that aren't UTF-8 are escaped, so
// that a line is always one entry.
pub fn entry(key: [u8], value: [u8]) -> Text { "{escaped_key(key)}\t{escaped(value)}\n" }

// To `apply`, a line that starts with # is a comment.
fn escaped_key(key: [u8]) -> Text {
  if key is ['#', ..] { "\\x23{escaped(key[1..])}" } else { escaped(key) }
}

fn escaped(bytes: [u8]) -> Text {
  claim script.meaning(result.bytes) == bytes

  var out = "", at = 0
  while at < bytes.size {
    invariant script.meaning(out.bytes) == bytes[..at]

    if bytes.decode_char(at) is some((char, size)) and is_plain(char) {
      prove "{char}".bytes == bytes[at..at + size]
      proof script.plain_bytes_mean_themselves(bytes[at..at + size])
      proof script.meanings_join(out.bytes, bytes[at..at + size])
      out.push_char(char)
      at += size
    } else {
      spec escape = "\\x{Int(bytes[at]).hex(2)}".bytes
      proof script.meanings_join(out.bytes, escape)
      out.add("\\x{Int(bytes[at]).hex(2)}")
      at += 1
    }
  }

  out
}

fn is_plain(char: Char) -> Bool {
  not (char is '\\' | '\t' | '\n' or char.is_unsafe_to_print())
}

test "an entry is one line, whatever it holds" {
  expect entry("a\tb\\", "é\n") == "a\\x09b\\x5c\té\\x0a\n"
  expect entry([0xff, 'a'], [0x1b, 0x0d]) == "\\xffa\t\\x1b\\x0d\n"
}

test "a # is escaped only where it would start the line" {
  expect entry("#", "#") == "\\x23\t#\n"
  expect entry("##\n", "") == "\\x23#\\x0a\t\n"
  expect entry(" #", "a#") == " #\ta#\n"
}
