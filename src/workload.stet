// Runs made-up traffic on a new store, and rehearses recovery from every log that it writes.

import cli
import ./audit { Census }
import ./operations { OperationKind }
import ./pager { Pager }
import ./store { Store }
import ./tally { Tally }
import ./traffic { Pattern, Positive, Request, Traffic }
import ./tree

pub data Plan {
  pattern: Pattern = :mixed,                  // what the operations are like
  operations: Positive = 50_000,              // how many puts and deletes to make
  keys: Positive = 5_000,                     // how many keys to choose among
  batch: Positive = 100,                      // how many operations go in a commit
  seed: Int = 1,                              // the same seed gives the same operations
  log_limit: Size = store.default_log_limit,  // take a checkpoint when the log reaches this size
  fault: List<OperationKind>,                 // use this operation's faulty replay
  all_faults: Bool,                           // use every faulty replay
}

pub Plan is cli.Cli { pattern as "--pattern", log_limit as "--log-limit BYTES" }

pub data Findings {
  operations: Int = 0,
  commits: Int = 0,
  checkpoints: Int = 0,
  log_bytes: Int = 0,
  tally: Tally = Tally {},
  census: Census = Census {},
}

// The bugs in the engine that a workload or `apply` can show.
pub table Broken     | message: Str {
  pages_differ       | "recovery didn't reproduce the pages"
  keys_differ        | "the recovered keys and values aren't those that were put"
  unplanned_mismatch | "a description with no planted fault didn't replay correctly"
}

pub fn Plan.faulty(self) -> List<OperationKind> {
  if @all_faults { OperationKind.all } else { @fault }
}

pub fn run(folder: Path, plan: Plan) -> Findings {
  // No log is replaced, or left at the end, until recovery from it has been rehearsed. A commit
  // would take a checkpoint of its own if the log were full, which is why the loop takes it first.
  claim before Store.checkpoint(_) { is_rehearsed() } except [Store.commit]
  claim if succeeds { is_rehearsed() and compare returned _ }

  var opened = store.create(folder, plan.log_limit)
  opened.plant_faults(plan.faulty())

  var findings = Findings {}, traffic = Traffic.new(plan.pattern, plan.keys, plan.seed)
  var left: Int = plan.operations
  while left > 0 {
    if opened.is_log_full() {
      _ = rehearse_recovery(opened)
      findings.log_bytes += opened.log_size()
      opened.checkpoint()
      findings.checkpoints += 1
    }

    batch = min(plan.batch, left)
    opened.commit((edit pager) => for _ in 0..batch { perform(edit pager, traffic.next()) })

    left -= batch
    findings.operations += batch
    findings.commits += 1
  }

  // There's no last checkpoint, so the store is left as a crash would leave it.
  recovered = rehearse_recovery(opened)
  findings.log_bytes += opened.log_size()
  Findings { ..findings, tally: opened.pager.tally, census: compare(recovered, traffic.expected) }
}

pub fn perform(edit pager: Pager, request: Request) {
  match request {
    :put(key, value) => tree.put(edit pager, key, value)
    :delete(key) => _ = tree.delete(edit pager, key)
  }
}

pub spec fn is_rehearsed() -> Bool {
  rehearse_recovery never failed and after Store.commit returned _ { rehearse_recovery returned _ }
}

pub fn rehearse_recovery(opened: Store) -> Pager {
  claim if succeeds {
    Store.recover_again returned _ and every number, version in opened.pager.logger.changed {
      result.logger.changed.get(number) == version
    }
  }

  recovered = opened.recover_again()
  if recovered.logger.changed != opened.pager.logger.changed { fail Broken.pages_differ }
  recovered
}

fn compare(pager: Pager, expected: Map<List<u8>, List<u8>>) -> Census {
  census = audit.run(pager)
  if census.keys != expected.size { fail Broken.keys_differ }
  tree.scan(pager, (key, value) => if expected.get(key) != value { fail Broken.keys_differ })
  census
}
