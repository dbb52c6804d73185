// Runs a user's own changes on a store, and prints each commit once it's durable.

import cli
import io
import ./operations { OperationKind }
import ./report
import ./script { Batch }
import ./store { Store }
import ./workload { Broken }

pub data Options {
  log_limit: Size = store.default_log_limit,  // take a checkpoint when the log reaches this size
  fault: List<OperationKind>,                 // use this operation's faulty replay
  all_faults: Bool,                           // use every faulty replay
}

pub Options is cli.Cli { log_limit as "--log-limit BYTES" }

fn Options.faulty(self) -> List<OperationKind> {
  if @all_faults { OperationKind.all } else { @fault }
}

pub fn run(folder: Path, file: Path?, options: Options) {
  // This comes before the store is locked, since the input may come from a scan of it.
  steps = script.read(file)

  var opened = store.open_or_create(folder, options.log_limit)
  opened.plant_faults(options.faulty())
  for step in steps {
    match step {
      :commit(batch) => commit(edit opened, batch)
      :checkpoint => opened.checkpoint()
    }
  }

  // Otherwise every reader would replay a full log, until the next writer came.
  if steps.last() is some(:commit(_)) and opened.is_log_full() { opened.checkpoint() }
  if opened.pager.tally.unplanned_mismatches > 0 { fail Broken.unplanned_mismatch }
}

fn commit(edit opened: Store, batch: Batch) {
  var output = ""
  opened.commit(
    (edit pager) => for change in batch {
      earlier = pager.mismatches.size
      workload.perform(edit pager, change.request)
      for found in pager.mismatches[earlier..] {
        output.add(report.mismatch_in_line(change.line, found))
      }
    }
  )

  output.add(report.committed(batch[batch.size - 1].line))
  io.write_stdout(output)
}
