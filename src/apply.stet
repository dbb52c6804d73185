// Runs a user's own changes on a store, and prints each commit once it's durable.

import cli
import io
import ./audit
import ./operations { OperationKind }
import ./report
import ./script { Action, Batch }
import ./store { Store }
import ./workload { Broken, Findings }

pub data Options {
  log_limit: Size = store.default_log_limit,  // take a checkpoint when the log reaches this size
  fault: List<OperationKind>,                 // use this operation's faulty replay
  all_faults: Bool,                           // use every faulty replay
  report: Bool,                               // end with a report, as a workload does
}

pub Options is cli.Cli { log_limit as "--log-limit BYTES" }

fn Options.faulty(self) -> List<OperationKind> {
  if @all_faults { OperationKind.all } else { @fault }
}

// `findings` has the bytes of the logs that have been replaced, and `counted_from` is where this
// run's own bytes start in the current one.
type Run { opened: Store, options: Options, counted_from: Size, findings: Findings = Findings {} }

pub fn run(folder: Path, file: Path?, options: Options) {
  // The store isn't touched until all of the input has been read and accepted. That input may come
  // from a scan of the same store, which a lock would hold up.
  claim before store.open_or_create(_, _) { script.read returned _ and script.parse returned _ }
  claim never uses files except [files.read, store.open_or_create, Store.commit, Store.checkpoint]
  claim io.Folder.lock.calls.size <= 1

  // A commit doesn't begin until every earlier one has succeeded and been printed.
  claim before Store.commit(_, _) {
    Store.commit never failed and after Store.commit returned _ { io.write_stdout returned _ }
  }

  // For a report, no log is replaced or left until recovery from it has been rehearsed.
  claim before Store.checkpoint(_) {
    if options.report { workload.is_rehearsed() }
  } except [Store.commit]

  claim if succeeds and options.report { workload.is_rehearsed() }

  actions = script.read(file)
  var current = Run.start(folder, options)
  current.perform(actions)
  if options.report { current.print_report() }
  if current.opened.pager.tally.unplanned_mismatches > 0 { fail Broken.unplanned_mismatch }
}

fn Run.start(folder: Path, options: Options) -> Run {
  var opened = store.open_or_create(folder, options.log_limit)
  opened.plant_faults(options.faulty())
  counted_from = if opened.is_new { 0 } else { opened.log_size() }
  Run { opened, options, counted_from }
}

fn Run.perform(edit self, actions: [Action]) {
  claim if succeeds {
    Store.commit never failed
      and Store.commit.calls.size == actions.count(action => action is :commit(_))
  }

  claim if succeeds {
    workload.rehearse_recovery never failed and @options == old @options
  }

  for done, action in actions {
    invariant Store.commit.calls.size == actions[..done].count(earlier => earlier is :commit(_))

    match action {
      :commit(batch) => {
        // The store would take this itself, but wouldn't count it or rehearse recovery first.
        @checkpoint_if_full()
        @commit(batch)
      }
      :checkpoint => @checkpoint()
    }
  }

  // Otherwise every reader would replay a full log, until the next writer came.
  if actions.last() is some(:commit(_)) { @checkpoint_if_full() }
}

fn Run.commit(edit self, batch: Batch) {
  // Nothing is printed of a commit until it's durable.
  claim before io.write_stdout(_) { Store.commit returned _ }
  claim if succeeds { Store.commit.calls.size == 1 and Store.commit never failed }

  var output = ""
  @opened.commit(
    (edit pager) => for change in batch {
      earlier = pager.mismatches.size
      workload.perform(edit pager, change.request)
      for found in pager.mismatches[earlier..] {
        output.add(report.mismatch_in_line(change.line, found))
      }
    }
  )

  output.add(report.committed(batch[batch.size - 1].line))
  io.write_stdout(output)
  @findings.operations += batch.size
  @findings.commits += 1
}

fn Run.checkpoint_if_full(edit self) {
  if @opened.is_log_full() { @checkpoint() }
}

fn Run.checkpoint(edit self) {
  if @options.report { _ = workload.rehearse_recovery(@opened) }
  @findings.log_bytes = @log_bytes()
  @opened.checkpoint()
  @counted_from = 0
  @findings.checkpoints += 1
}

fn Run.log_bytes(self) -> Int { @findings.log_bytes + @opened.log_size() - @counted_from }

fn Run.print_report(self) {
  claim if succeeds { workload.rehearse_recovery returned _ }

  census = audit.run(workload.rehearse_recovery(@opened))
  found = Findings { ..@findings, log_bytes: @log_bytes(), tally: @opened.pager.tally, census }
  io.write_stdout("\n{report.findings(found, @options.faulty())}")
}
