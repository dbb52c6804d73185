// Runs a user's own changes on a store, and prints each commit once it's durable.

import cli
import io
import ./audit
import ./report
import ./script { Action, Batch }
import ./session { Broken, Session, Settings }
import ./store { Store }
import ./tree

pub data Options {
  report: Bool,  // end with a report, as a workload does
}

pub Options is cli.Cli

pub fn run(folder: Path, file: Path?, settings: Settings, options: Options) {
  // The store isn't touched until all of the input has been read and accepted. That input may come
  // from a scan of the same store, which a lock would hold up.
  claim before store.open_or_create(_, _) { script.read returned _ and script.parse returned _ }
  claim never uses files except [files.read, store.open_or_create, Store.commit, Store.checkpoint]
  claim io.Folder.lock.calls.size <= 1

  // A commit doesn't begin until every earlier one has succeeded and been printed.
  claim before Store.commit(_, _) {
    Store.commit never failed and after Store.commit returned _ { io.write_stdout returned _ }
  }

  // For a report, no log is replaced or left until recovery from it has been rehearsed.
  claim before Store.checkpoint(_) {
    if options.report { session.is_rehearsed() }
  } except [Store.commit]

  claim if succeeds and options.report { session.is_rehearsed() }

  actions = script.read(file)
  opened = store.open_or_create(folder, settings.log_limit)
  var current = Session.new(opened, settings.faulty(), rehearses: options.report)
  perform(edit current, actions)

  // Unlike a workload, this leaves no full log, which every reader would have to replay until the
  // next writer came.
  if actions.last() is some(:commit(_)) { current.checkpoint_if_full() }

  if options.report {
    findings = current.findings(recovered => audit.run(recovered))
    io.write_stdout("\n{report.findings(findings, settings.faulty())}")
  }

  if current.opened.pager.tally.unplanned_mismatches > 0 { fail Broken.unplanned_mismatch }
}

fn perform(edit current: Session, actions: [Action]) {
  claim if succeeds {
    Store.commit never failed
      and Store.commit.calls.size == actions.count(action => action is :commit(_))
  }

  claim if succeeds {
    session.rehearse_recovery never failed and current.rehearses == old current.rehearses
  }

  for done, action in actions {
    invariant Store.commit.calls.size == actions[..done].count(earlier => earlier is :commit(_))

    match action {
      :commit(batch) => commit(edit current, batch)
      :checkpoint => current.checkpoint()
    }
  }
}

fn commit(edit current: Session, batch: Batch) {
  // Nothing is printed of a commit until it's durable.
  claim before io.write_stdout(_) { Store.commit returned _ }
  claim if succeeds { Store.commit.calls.size == 1 and Store.commit never failed }

  var output = ""
  current.commit(
    batch.size,
    (edit pager) => for numbered in batch {
      earlier = pager.mismatches.size
      tree.perform(edit pager, numbered.request)
      for found in pager.mismatches[earlier..] {
        output.add(report.mismatch_in_line(numbered.line, found))
      }
    },
  )

  output.add(report.committed(batch[batch.size - 1].line))
  io.write_stdout(output)
}
