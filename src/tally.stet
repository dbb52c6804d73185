// Counts what the logger tried and what it chose.

import ./candidates { Method, Trial, Verdict }
import ./logger { Generation, Record }
import ./operations { OperationKind }
import ./page { PageNumber }

pub data Amount { records: Int = 0, bytes: Int = 0 }

// These cover the changes for which the logger had a choice. `bytes_alone` is what those would have
// taken with only this method, and an image wherever it didn't match.
pub data MethodTotals { matched: Int = 0, logged: Amount = Amount {}, bytes_alone: Int = 0 }

// A description that didn't replay to the page that an operation made.
pub data Mismatch {
  kind: OperationKind,
  method: Method,
  number: PageNumber,
  generation: Generation,
  verdict: Verdict,
}

pub data OperationTotals { changes: Int = 0, mismatches: Int = 0, first_mismatch: Mismatch? = none }

// One change, and what the logger made of it. `trials` has one for each method, in their order.
pub data Outcome {
  kind: OperationKind,
  is_faulty: Bool,
  needed_image: Bool,
  record: read Record,
  trials: [Trial],
}

// The lists are in the order of Method and of OperationKind.
pub data Tally {
  required_images: Amount = Amount {},
  by_method: List<MethodTotals> = Method.all.map(_ => MethodTotals {}),
  by_operation: List<OperationTotals> = OperationKind.all.map(_ => OperationTotals {}),

  // Mismatches that no planted fault explains, each of which shows a real bug.
  unplanned_mismatches: Int = 0,
}

pub fn Tally.add(edit self, outcome: Outcome) {
  // A planted fault excuses its own operation's record, and nothing else.
  claim @unplanned_mismatches
    == old @unplanned_mismatches + outcome.trials.count(
      trial => trial.verdict is not :matches
        and not (outcome.is_faulty and trial.method is :operation)
    )

  record = outcome.record
  edit totals = @by_operation[Int(outcome.kind)]
  totals.changes += 1
  for trial in outcome.trials {
    if trial.verdict is :matches { continue }
    if trial.method is not :operation or not outcome.is_faulty { @unplanned_mismatches += 1 }
    if trial.method is :operation {
      totals.mismatches += 1
      totals.first_mismatch = totals.first_mismatch else outcome.mismatch(trial)
    }
  }

  if outcome.needed_image { return @required_images.add(record) }

  @by_method[Int(record.method)].logged.add(record)
  image_size = outcome.trials[Int(Method.image)].size
  for trial in outcome.trials {
    edit method = @by_method[Int(trial.method)]
    method.matched += Int(trial.verdict is :matches)
    method.bytes_alone += if trial.verdict is :matches { trial.size } else { image_size }
  }
}

pub fn Tally.changes(self) -> Int { @by_operation.sum(totals => totals.changes) }

pub fn Outcome.mismatches(self) -> List<Mismatch> {
  @trials.filter(trial => trial.verdict is not :matches).map(trial => @mismatch(trial))
}

fn Outcome.mismatch(self, trial: Trial) -> Mismatch {
  Mismatch {
    kind: @kind,
    method: trial.method,
    number: @record.number,
    generation: @record.generation,
    verdict: trial.verdict,
  }
}

fn Amount.add(edit self, record: Record) {
  @records += 1
  @bytes += record.description.size
}
