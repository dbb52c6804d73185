// Runs made-up traffic on a new store, and rehearses recovery from every log that it writes.

import cli
import ./audit { Census }
import ./pager { Pager }
import ./session { Broken, Findings, Session, Settings }
import ./store { Store }
import ./traffic { Pattern, Positive, Traffic }
import ./tree

pub data Plan {
  pattern: Pattern = :mixed,      // what the operations are like
  operations: Positive = 50_000,  // how many puts and deletes to make
  keys: Positive = 5_000,         // how many keys to choose among
  batch: Positive = 100,          // how many operations go in a commit
  seed: Int = 1,                  // the same seed gives the same operations
}

pub Plan is cli.Cli { pattern as "--pattern" }

pub fn run(folder: Path, plan: Plan, settings: Settings) -> Findings {
  // No log is replaced, or left at the end, until recovery from it has been rehearsed. A commit
  // would take a checkpoint of its own if the log were full, which is why a session takes it first.
  claim before Store.checkpoint(_) { session.is_rehearsed() } except [Store.commit]
  claim if succeeds { session.is_rehearsed() and compare returned _ }

  opened = store.create(folder, settings.log_limit)
  var current = Session.new(opened, settings.faulty(), rehearses: true)
  var traffic = Traffic.new(plan.pattern, plan.keys, plan.seed), left: Int = plan.operations
  while left > 0 {
    batch = min(plan.batch, left)
    current.commit(
      batch,
      (edit pager) => for _ in 0..batch { tree.perform(edit pager, traffic.next()) },
    )

    left -= batch
  }

  // Unlike `apply`, this takes no last checkpoint, so the store is left as a crash would leave it.
  current.findings(recovered => compare(recovered, traffic.expected))
}

fn compare(pager: Pager, expected: Map<List<u8>, List<u8>>) -> Census {
  census = audit.run(pager)
  if census.keys != expected.size { fail Broken.keys_differ }
  tree.scan(pager, (key, value) => if expected.get(key) != value { fail Broken.keys_differ })
  census
}
