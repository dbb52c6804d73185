// Runs a user's own changes on a store, and prints each commit once it's durable.

import cli
import io
import ./report
import ./script { Batch }
import ./store { Store }
import ./workload

pub data Options {
  log_limit: Size = store.default_log_limit,  // take a checkpoint when the log reaches this size
}

pub Options is cli.Cli { log_limit as "--log-limit BYTES" }

pub fn run(folder: Path, file: Path?, options: Options) {
  // This comes before the store is locked, since the input may come from a scan of it.
  steps = script.read(file)

  var opened = store.open_or_create(folder, options.log_limit)
  for step in steps {
    match step {
      :commit(batch) => commit(edit opened, batch)
      :checkpoint => opened.checkpoint()
    }
  }

  // Otherwise every reader would replay a full log, until the next writer came.
  if steps.last() is some(:commit(_)) and opened.is_log_full() { opened.checkpoint() }
}

fn commit(edit opened: Store, batch: Batch) {
  opened.commit(
    (edit pager) => for change in batch { workload.perform(edit pager, change.request) }
  )
  io.write_stdout(report.committed(batch[batch.size - 1].line))
}
