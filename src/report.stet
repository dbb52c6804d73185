// What the commands print.

import unicode
import ./audit { Census }
import ./candidates { Method }
import ./faults
import ./log_format { LogContents }
import ./operations { OperationKind }
import ./session { Findings }
import ./tally { Amount, Mismatch, Tally }
import ./traffic { Pattern }

// Only a workload has a pattern.
pub fn findings(found: Findings, faulty: [OperationKind], pattern: Pattern? = none) -> Text {
  noun = if pattern is some(known) { "{known.name} operation" } else { "operation" }
  operations = found.operations.with_noun(noun)
  commits = found.commits.with_noun("commit")
  changes = found.tally.changes().with_noun("page change")
  sections: List<Text> = [
    "{operations} in {commits} made {changes} and {found.checkpoints.with_noun("checkpoint")}\n",
    sizes(found),
    mismatches(found.tally, faulty),
    "recovery reproduced every page from every log\n{census(found.census)}",
  ]

  sections.join("\n")
}

fn sizes(found: Findings) -> Text {
  tally = found.tally
  var rows: List<List<Text>> = [
    ["description", "matched", "logged", "bytes", "bytes if used alone"],
  ]
  for method in Method.all {
    totals = tally.by_method[Int(method)]
    amounts = [totals.matched, totals.logged.records, totals.logged.bytes, totals.bytes_alone]
    rows.push([copy method.name] + amounts.map(amount => amount.with_commas()))
  }

  chosen = Amount {
    records: tally.by_method.sum(totals => totals.logged.records),
    bytes: tally.by_method.sum(totals => totals.logged.bytes),
  }

  framing = found.log_bytes - chosen.bytes - tally.required_images.bytes
  rows.push(amount_row("all four", chosen))
  rows.push(amount_row("required images", tally.required_images))
  rows.push(["headers, checksums", "", "", framing.with_commas()])
  rows.push(amount_row("whole log", Amount { records: tally.changes(), bytes: found.log_bytes }))
  unicode.format_table(rows, [:left, :right, :right, :right, :right])
}

fn amount_row(title: Str, amount: Amount) -> List<Text> {
  [title, "", amount.records.with_commas(), amount.bytes.with_commas()]
}

fn mismatches(tally: Tally, faulty: [OperationKind]) -> Text {
  var rows: List<List<Text>> = [
    ["operation", "changes", "mismatches", "first mismatch", "planted fault"],
  ]
  for kind in OperationKind.all {
    totals = tally.by_operation[Int(kind)]
    rows.push([
      kind.name,
      totals.changes.with_commas(),
      totals.mismatches.with_commas(),
      if totals.first_mismatch is some(first) { mismatch(first) } else { "-" },
      if faulty.has(kind) { faults.mistake(kind) } else { "-" },
    ])
  }

  unicode.format_table(rows, [:left, :right, :right, :left, :left])
}

fn mismatch(found: Mismatch) -> Text {
  place = "page {found.number}, generation {found.generation}"
  if found.verdict is :differs(at) { "{place}, byte {at}" } else { "{place}, replay failed" }
}

pub fn mismatch_in_line(line: Int, found: Mismatch) -> Text {
  name = if found.method is :operation { found.kind.name } else { found.method.name }
  "line {line}: {name} mismatched at {mismatch(found)}\n"
}

pub fn committed(line: Int) -> Text { "committed through line {line}\n" }

pub fn census(found: Census) -> Text {
  keys = found.keys.with_noun("key")
  levels = found.levels.with_noun("level")
  pages = found.pages.with_noun("page")
  "sound: {keys}, {levels}, {pages} ({found.free_pages.with_commas()} free)\n"
}

// `generation` is the one that the record applies to.
pub fn records(log: LogContents) -> Text {
  var rows: List<List<Text>> = [["commit", "page", "generation", "description", "bytes"]]
  for index, commit in log.commits {
    for record in commit.records {
      rows.push([
        "{index + 1}",
        "{record.number}",
        "{record.generation}",
        record.method.name,
        "{record.description.size}",
      ])
    }
  }

  unicode.format_table(rows, [:right, :right, :right, :left, :right])
}
