import system { FakeDisk }
import ./operations { OperationKind }

with Fs, Disk, FileInfo, FileControl = FakeDisk.new()

const small_plan = Plan { operations: 1200, keys: 200 }
const small_log = Settings { log_limit: 40_000, fault: [], all_faults: false }

test "with no faults, every description of every change matches" {
  findings = run("db", Plan { ..small_plan, pattern: each(Pattern.all) }, small_log)
  choices = findings.tally.changes() - findings.tally.required_images.records
  expect findings.tally.by_method.all(totals => totals.matched == choices)
  expect findings.tally.unplanned_mismatches == 0
  expect findings.commits == 12 and findings.checkpoints > 0
}

// The link fault needs more than 255 pages to show, so test/workloads.sh covers that one.
test "a fault is blamed on its own operation, and the store ends up the same" {
  kind = each(OperationKind.all.filter(known => known is not :link))
  findings = run("faulty", small_plan, Settings { ..small_log, fault: [kind] })
  expect OperationKind.all.filter(known => findings.tally.by_operation[Int(known)].mismatches > 0)
    == [kind]
  expect findings.census == run("sound", small_plan, small_log).census
}

test "choosing for each change takes fewer bytes than any one method would" {
  tally = run("db", small_plan, Settings { ..small_log, all_faults: each(false, true) }).tally
  logged = tally.by_method.sum(totals => totals.logged.bytes)
  expect tally.by_method.all(totals => logged < totals.bytes_alone)
}

test "a workload takes every checkpoint itself, so that no log goes unrehearsed" {
  findings = run("db", small_plan, Settings { ..small_log, log_limit: each(0, 40_000) })
  expect store.snapshot("db").log.header.number == u64(findings.checkpoints + 1)
}

// The counts are those of the last build that wrote the old format.
test "the pages' checksums don't bring a checkpoint any sooner" {
  (log_limit, checkpoints) = each((3000, 784), (6000, 473))
  plan = Plan { ..small_plan, pattern: :update, keys: 1000, batch: 1 }
  expect run("db", plan, Settings { ..small_log, log_limit }).checkpoints == checkpoints
}

test "the final comparison notices a wrong, a missing and an extra key" {
  var opened = store.create("db")
  opened.commit((edit pager) => tree.put(edit pager, "a", "1"))
  var expected = Map.of_pairs([(copy "a".bytes, copy "1".bytes)])
  expect compare(opened.pager, expected).keys == 1
  match each(0..3) {
    0 => expected["a".bytes] = "2".bytes
    1 => expected["b".bytes] = "1".bytes
    else => expected.clear()
  }

  expect compare(opened.pager, expected) fails Broken.keys_differ
}
