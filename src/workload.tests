import io
import system { FakeDisk }

with Fs, Disk, FileInfo, FileControl = FakeDisk.new()

fn small_plan(pattern: Pattern, fault: [OperationKind]) -> Plan {
  Plan { pattern, operations: 1200, keys: 200, log_limit: 40_000, fault, all_faults: false }
}

test "with no faults, every description of every change matches" {
  findings = run("db", small_plan(each(Pattern.all), []))
  choices = findings.tally.changes() - findings.tally.required_images.records
  expect findings.tally.by_method.all(totals => totals.matched == choices)
  expect findings.tally.unplanned_mismatches == 0
  expect findings.commits == 12 and findings.checkpoints > 0
}

// The link fault needs more than 255 pages to show, so test/workloads.sh covers that one.
test "a fault is blamed on its own operation, and the store ends up the same" {
  kind = each(OperationKind.all.filter(known => known is not :link))
  findings = run("faulty", small_plan(:mixed, [kind]))
  expect OperationKind.all.filter(known => findings.tally.by_operation[Int(known)].mismatches > 0)
    == [kind]
  expect findings.census == run("sound", small_plan(:mixed, [])).census
}

test "choosing for each change takes fewer bytes than any one method would" {
  tally = run("db", Plan { ..small_plan(:mixed, []), all_faults: each(false, true) }).tally
  logged = tally.by_method.sum(totals => totals.logged.bytes)
  expect tally.by_method.all(totals => logged < totals.bytes_alone)
}

test "a workload takes every checkpoint itself, so that no log goes unrehearsed" {
  findings = run("db", Plan { ..small_plan(:mixed, []), log_limit: each(0, 40_000) })
  expect store.snapshot("db").log.header.number == u64(findings.checkpoints + 1)
}

// The counts are those of the last build that wrote the old format.
test "the pages' checksums don't bring a checkpoint any sooner" {
  (log_limit, checkpoints) = each((3000, 784), (6000, 473))
  plan = Plan { ..small_plan(:update, []), keys: 1000, batch: 1, log_limit }
  expect run("db", plan).checkpoints == checkpoints
}

fn store_with(folder: Path, values: [Str]) -> Store {
  var opened = store.create(folder)
  for value in values {
    opened.commit((edit pager) => tree.put(edit pager, "a", value))
  }

  opened
}

// Each of these logs changes the same two pages as the store's own.
test "a rehearsal notices a page with another byte, or at another generation" {
  opened = store_with("db", ["1", "2"])
  expect rehearse_recovery(opened) succeeds
  values: List<Str> = each(["1", "3"], ["2"], ["1"])
  _ = store_with("other", values)
  io.save("db/log", io.read("other/log"))
  expect rehearse_recovery(opened) fails Broken.pages_differ
}

test "the final comparison notices a wrong, a missing and an extra key" {
  var opened = store.create("db")
  opened.commit((edit pager) => tree.put(edit pager, "a", "1"))
  var expected = Map.of_pairs([(copy "a".bytes, copy "1".bytes)])
  expect compare(opened.pager, expected).keys == 1
  match each(0..3) {
    0 => expected["a".bytes] = "2".bytes
    1 => expected["b".bytes] = "1".bytes
    else => expected.clear()
  }

  expect compare(opened.pager, expected) fails Broken.keys_differ
}
