// Tests `workload` through the whole tool.
import server/scenarios { run_command }
import ./pager { Recorder }
import ./samples { OffByOne }
import ./tool { failure, row, succeed, with_tool }

const expected_report: Str = embed "golden/workload.txt"

test "a workload reports its mismatches and sizes" with scenarios {
  with_tool(() => {
    report = succeed("workload db --operations 900 --keys 200 --fault remove --fault append")
    expect report == expected_report
    expect run_command("workload db")
      == failure(2, "a workload needs a new store, and that folder has one already")
  })
}

test "a workload leaves its last log, even a full one, for a later checkpoint" with scenarios {
  with_tool(() => {
    options = "--pattern sequential --operations 4 --batch 2 --log-limit 1 --fault insert"
    expect succeed("workload db {options}") == """
      4 sequential operations in 2 commits made 6 page changes and 1 checkpoint

      description         matched  logged  bytes  bytes if used alone
      image                     3       0      0                  625
      difference                3       0      0                  269
      moves                     3       0      0                  257
      operation                 3       3    233                  233
      all four                          3    233
      required images                   3    285
      headers, checksums                     193
      whole log                         6    711

      operation  changes  mismatches  first mismatch  planted fault
      format           2           0  -               -
      insert           4           0  -               shifts one slot too few
      remove           0           0  -               -
      overwrite        0           0  -               -
      compact          0           0  -               -
      truncate         0           0  -               -
      append           0           0  -               -
      link             0           0  -               -

      recovery reproduced every page from every log
      sound: 4 keys, 1 level, 2 pages (0 free)

      """

    expect succeed("log db") == """
      commit  page  generation  description  bytes
           1     2           3  image          269
           1     2           4  operation       27

      """
    expect succeed("checkpoint db") == ""
    expect succeed("log db") == "commit  page  generation  description  bytes\n"
  })
}

test "a workload that finds a wrong record says where, and exits with 4"
    with scenarios, Recorder = OffByOne {} {
  with_tool(() => {
    outcome = run_command("workload db --operations 900 --keys 200 {each("", "--fault append")}")
    expect outcome.exit_code == 4
    expect outcome.stderr
      == "selflog: a description with no planted fault didn't replay correctly\n"
    expect row(outcome.stdout, "remove") == "remove 324 324 page 2, generation 10, byte 16 -"
    expect succeed("check db") == "sound: 101 keys, 2 levels, 15 pages (6 free)\n"
  })
}

test "a workload's options are checked" with scenarios {
  with_tool(() => {
    option = each("--operations 0", "--keys 0", "--batch 0", "--log-limit=-1", "--fault typo")
    expect run_command("workload db {option}").exit_code == 2
  })
}
