// Drives an open store for `workload` or `apply`: it makes the commits, takes the checkpoints,
// rehearses recovery, and counts it all for a report. Those two decide only what to commit, whether
// to rehearse, and how to end.

import cli
import ./audit { Census }
import ./operations { OperationKind }
import ./pager { Pager }
import ./store { Store }
import ./tally { Tally }

pub data Settings {
  log_limit: Size = store.default_log_limit,  // take a checkpoint when the log reaches this size
  fault: List<OperationKind>,                 // use this operation's faulty replay
  all_faults: Bool,                           // use every faulty replay
}

pub Settings is cli.Cli { log_limit as "--log-limit BYTES" }

pub fn Settings.faulty(self) -> List<OperationKind> {
  if @all_faults { OperationKind.all } else { @fault }
}

pub data Findings {
  operations: Int = 0,
  commits: Int = 0,
  checkpoints: Int = 0,
  log_bytes: Int = 0,
  tally: Tally = Tally {},
  census: Census = Census {},
}

// The bugs in the engine that a session can show.
pub table Broken     | message: Str {
  pages_differ       | "recovery didn't reproduce the pages"
  keys_differ        | "the recovered keys and values aren't those that were put"
  unplanned_mismatch | "a description with no planted fault didn't replay correctly"
}

// `counted` has the bytes of the logs that have been replaced, and `counted_from` is where this
// session's own bytes start in the current one.
pub type Session {
  pub readonly opened: Store,
  pub readonly rehearses: Bool,  // Whether it rehearses recovery before each checkpoint.
  counted: Findings = Findings {},
  counted_from: Size,
}

pub fn Session.new(take opened: Store, faulty: [OperationKind], rehearses: Bool) -> Session {
  opened.plant_faults(faulty)
  counted_from = if opened.is_new { 0 } else { opened.log_size() }
  Session { opened, rehearses, counted_from }
}

// `operations` is how many puts and deletes `work` makes.
pub fn Session.commit<E>(edit self, operations: Int, work: fn(edit Pager) fails E) {
  // The store would take this itself, but wouldn't count it or rehearse recovery first.
  @checkpoint_if_full()
  @opened.commit(work)
  @counted.operations += operations
  @counted.commits += 1
}

pub fn Session.checkpoint_if_full(edit self) {
  if @opened.is_log_full() { @checkpoint() }
}

pub fn Session.checkpoint(edit self) {
  if @rehearses { _ = rehearse_recovery(@opened) }
  @counted.log_bytes = @log_bytes()
  @opened.checkpoint()
  @counted_from = 0
  @counted.checkpoints += 1
}

// Rehearses recovery from the last log, and has `check` look over the pages that this finds.
pub fn Session.findings<E>(self, check: fn(Pager) -> Census fails E) -> Findings {
  claim if succeeds { rehearse_recovery returned _ }

  census = check(rehearse_recovery(@opened))
  Findings { ..@counted, log_bytes: @log_bytes(), tally: @opened.pager.tally, census }
}

fn Session.log_bytes(self) -> Int { @counted.log_bytes + @opened.log_size() - @counted_from }

pub spec fn is_rehearsed() -> Bool {
  rehearse_recovery never failed and after Store.commit returned _ { rehearse_recovery returned _ }
}

fn rehearse_recovery(opened: Store) -> Pager {
  claim if succeeds {
    Store.recover_again returned _ and every number, version in opened.pager.logger.changed {
      result.logger.changed.get(number) == version
    }
  }

  recovered = opened.recover_again()
  if recovered.logger.changed != opened.pager.logger.changed { fail Broken.pages_differ }
  recovered
}
