// Tests `apply` through the whole tool.
import server/scenarios { CommandResult, run_command, start_command, write_file }
import ./line_format
import ./operations { OperationKind }
import ./pager { Recorder }
import ./samples { OffByOne }
import ./tool { committed_through, exists, file_bytes, flip_bit, parsed, row, succeed, with_tool }
import ./traffic { Traffic }

const sample = """
  pear\tgreen
  apple\tred

  commit
  commit
  delete pear
  delete me\ta\\x09b\\x5C
  checkpoint
  delete absent
  commit
  commit\t
  \t\\xc3\\xa9
  fig J\tx
  delete fig \\x4a
  \\xff\t\\x00

  """

fn checkpoints_taken() -> Int { Int(parsed(file_bytes("db/log")).header.number) - 1 }

// The same puts, deletes and commits as `workload --operations 900 --keys 200` makes.
fn workload_as_input() -> Text {
  var traffic = Traffic.new(:mixed, 200, 1), input = ""
  for count in 1..=900 {
    match traffic.next() {
      :put(key, value) => input.add(line_format.entry(key, value))
      :delete(key) => input.add("delete {key.utf8_lossy()}\n")
    }

    if count % 100 == 0 { input.add("commit\n") }
  }

  input
}

test "the changes in a file, or in standard input, are committed" with scenarios {
  (command, input) = each(("apply db changes.txt", "ignored"), ("apply db", sample))
  with_tool(() => {
    write_file("changes.txt", sample)
    expect succeed(command, input) == committed_through([2, 7, 9, 15])
    expect succeed("scan db")
      == "\té\napple\tred\ncommit\t\ndelete me\ta\\x09b\\x5c\n\\xff\t\\x00\n"
  })
}

test "empty input creates a store, and a file that's missing doesn't" with scenarios {
  with_tool(() => {
    expect run_command("apply db missing.txt").exit_code == 2 and not exists("db")
    expect succeed("apply db") == "" and exists("db") and succeed("scan db") == ""
  })
}

test "input with a bad line anywhere changes and creates nothing" with scenarios {
  (input, complaint) = each(
    (
      "apple\tbrown\ncommit\nplum\tC:\\temp\nnonsense\n",
      "line 3: a backslash has to be followed by x and two hex digits",
    ),
    (
      "delete apple\ncheckpoint\n\nplum\tpurp",
      "line 4: there's no newline at its end, so it may have been cut short",
    ),
  )

  with_tool(() => {
    _ = succeed("put db apple red")
    torn = file_bytes("db/log") + "torn".bytes
    write_file("db/log", torn)
    for folder in ["db", "new"] {
      expect run_command("apply {folder}", input)
        == CommandResult { exit_code: 2, stderr: "selflog: {complaint}\n" }
    }

    expect file_bytes("db/log") == torn and not exists("db/pages") and not exists("new")
  })
}

test "a commit that can't be printed is the last" with scenarios {
  with_tool(() => {
    process = start_command("apply db")
    process.close_output()
    process.type_text("a\t1\ncommit\nb\t2\n")
    process.close_input()
    expect process.wait_for_exit(10s) == 2 and succeed("scan db") == "a\t1\n"
  })
}

test "a byte order mark is part of the first key" with scenarios {
  with_tool(() => {
    expect succeed("apply db", "\u{feff}pear\tgreen\npear\tripe\n") == committed_through([2])
    expect succeed("scan db") == "pear\tripe\n\u{feff}pear\tgreen\n"
  })
}

test "comments do nothing, but count as lines" with scenarios {
  with_tool(() => {
    write_file(
      "changes.txt",
      "# fruit\npear\tgreen\n#\napple\tred # ripe\n#commit\n#delete pear\nno#1\t#\n# the end\n",
    )
    expect succeed("apply db changes.txt") == committed_through([7])

    input = "#plum\tC:\\temp\t\r\n#{"k".repeat(1100)}\ndelete pear # old\n #\tspace\n"
    expect succeed("apply db", input) == committed_through([4])

    for (bad, line) in [
      ("# one\ndelete apple\ncommit # done\n", 3),
      ("delete apple\ncommit\n#\n# cut sho", 4),
    ] {
      outcome = run_command("apply db", bad)
      expect outcome.exit_code == 2 and outcome.stdout == ""
      expect outcome.stderr.starts_with("selflog: line {line}: ")
    }

    expect succeed("scan db") == " #\tspace\napple\tred # ripe\nno#1\t#\npear\tgreen\n"
  })
}

test "input that has only comments creates a store" with scenarios {
  with_tool(() => {
    expect succeed("apply db", "# nothing yet\n#delete pear\n") == "" and succeed("scan db") == ""
  })
}

test "mismatches and a report are the same with comments as with empty lines" with scenarios {
  commented = "# shows the fault in remove\npear\tgreen\napple\tred\n"
    + "#delete apple\n#checkpoint\ndelete pear\n# that's all\n"
  blanked = "\npear\tgreen\napple\tred\n\n\ndelete pear\n\n"
  with_tool(() => {
    expect succeed("apply db --fault remove", commented)
      == "line 6: remove mismatched at page 2, generation 3, byte 4066\n" + committed_through([6])
    expect succeed("apply commented --fault remove --report", commented)
      == succeed("apply blanked --fault remove --report", blanked)
  })
}

test "a scan applied to a new store gives the same bytes" with scenarios {
  with_tool(() => {
    // The scan starts with a byte-order mark, which is part of its first key.
    bytes = List.filled_by(256, byte => u8(byte))
    _ = succeed(
      "apply old",
      line_format.entry("\u{feff}", "\r") + line_format.entry(bytes.reversed(), bytes),
    )
    entries = succeed("scan old")
    expect entries.starts_with("\u{feff}\t\\x0d\n")
    expect succeed("apply db", entries) == committed_through([2]) and succeed("scan db") == entries
  })
}

test "a key that starts with # survives a scan and an apply, and can be deleted" with scenarios {
  with_tool(() => {
    _ = succeed("put old #1 first")
    entries = succeed("scan old")
    expect entries == "\\x231\tfirst\n"
    expect succeed("apply db", entries) == committed_through([1])
    expect succeed("get db #1") == "first\n"
    expect succeed("apply db", "delete #1\n") == committed_through([1]) and succeed("scan db") == ""
  })
}

test "a checkpoint comes when asked, before a commit to a full log, and after a last that fills it"
    with scenarios {
  (input, log_limit, checkpoints) = each(
    ("b\t2\n", 9000, 0),
    ("checkpoint\ncheckpoint\n", 9000, 2),
    ("b\t{"v".repeat(9000)}\n", 9000, 1),
    ("b\t{"v".repeat(9000)}\ncommit\nc\t3\n", 9000, 1),
    ("commit\n", 0, 0),
    ("checkpoint\n", 0, 1),
    ("delete absent\n", 0, 1),
    ("b\t2\ncommit\n\n", 0, 2),
    ("b\t2\ncheckpoint\n", 0, 2),
  )

  with_tool(() => {
    _ = succeed("put db a 1")
    _ = succeed("apply db --log-limit {log_limit}", input)
    expect checkpoints_taken() == checkpoints

    // The limit was for that run only.
    for command in ["put db y 1", "put db z 1"] { _ = succeed(command) }
    expect checkpoints_taken() == checkpoints
  })
}

test "a store may take checkpoints before it has any pages" with scenarios {
  with_tool(() => {
    expect succeed("apply db", "checkpoint\ncheckpoint\n") == ""
    expect succeed("apply db", "a\t1\ncheckpoint\n") == committed_through([1])
    expect succeed("scan db") == "a\t1\n"
  })
}

test "a commit's mismatches are printed just before it, each with its line" with scenarios {
  with_tool(() => {
    input = "pear\tgreen\napple\tred\ndelete pear\ncommit\napple\tyellow\n"
    expect succeed("apply db --fault remove --log-limit 0", input) == """
      line 3: remove mismatched at page 2, generation 3, byte 4066
      committed through line 3
      line 5: remove mismatched at page 2, generation 4, byte 4053
      committed through line 5

      """
    expect succeed("log db") == "commit  page  generation  description  bytes\n"
  })
}

test "faults work on an existing store, for that run only" with scenarios {
  option = each("--all-faults", "--fault insert --fault remove")
  with_tool(() => {
    _ = succeed("apply db", "a\t1\nb\t2\n")
    printed = succeed("apply db {option}", "a\tlonger\n\ndelete b\nz\t3\n")
    expect printed.lines().map(line => "{line.cut_text(" at page 2, ").0}") == [
      "line 1: remove mismatched",
      "line 1: insert mismatched",
      "line 3: remove mismatched",
      "committed through line 4",
    ]

    expect succeed("apply db", "delete z\n") == committed_through([1])
    expect succeed("scan db") == "a\tlonger\n"
  })
}

test "a mismatch that wasn't planted doesn't stop the run, but makes its exit code 4"
    with scenarios, Recorder = OffByOne {} {
  with_tool(() => {
    expect run_command("apply db", "a\t1\ndelete a\ncommit\nb\t2\n") == CommandResult {
      exit_code: 4,
      stdout: "line 2: remove mismatched at page 2, generation 2, replay failed\n"
        + committed_through([2, 4]),
      stderr: "selflog: a description with no planted fault didn't replay correctly\n",
    }

    expect succeed("scan db") == "b\t2\n"
  })
}

test "a report counts this run alone, but checks the whole store" with scenarios {
  first = "ayctuhhdurqiivoqlhymtcuwlcjysuswilthsjlkwqllfewsbyvtwztthwddiytnavjgklilb"
  second = "hshsvxuebwqyjdvphlyjeitxlrhfbsqtfuiilmwuvexxqntvkt"
    + "lnooeltlesvcfqpnwvjnuorrhcsxyxlgapwpoaonrgywilw"

  with_tool(() => {
    _ = succeed("apply db", "key0000000000\t{first}\nkey0000000001\t{second}\n")
    expect succeed("apply db --report", "key0000000002\tlkojqnyvadhqubgklooagzwktfz\n") == """
      committed through line 1

      1 operation in 1 commit made 1 page change and 0 checkpoints

      description         matched  logged  bytes  bytes if used alone
      image                     1       0      0                  269
      difference                1       0      0                   58
      moves                     1       0      0                   51
      operation                 1       1     45                   45
      all four                          1     45
      required images                   0      0
      headers, checksums                      41
      whole log                         1     86

      operation  changes  mismatches  first mismatch  planted fault
      format           0           0  -               -
      insert           1           0  -               -
      remove           0           0  -               -
      overwrite        0           0  -               -
      compact          0           0  -               -
      truncate         0           0  -               -
      append           0           0  -               -
      link             0           0  -               -

      recovery reproduced every page from every log
      sound: 3 keys, 1 level, 2 pages (0 free)

      """
  })
}

test "a report counts the header of each log that the run started, and no other" with scenarios {
  with_tool(() => {
    printed = succeed("apply db --report")
    expect printed.starts_with(
      "\n0 operations in 0 commits made 0 page changes and 0 checkpoints\n"
    )
    expect row(printed, "whole log") == "whole log 0 32"
    expect row(succeed("apply db --report"), "whole log") == "whole log 0 0"

    // From here on, a header lists two pages.
    _ = succeed("put db a 1")
    write_file("db/log", file_bytes("db/log") + "torn".bytes)
    outcome = run_command("apply db --report", "delete b\ncheckpoint\ncheckpoint\n")
    expect outcome.exit_code == 0 and outcome.stderr.count("dropped the log's end") == 1
    expect row(outcome.stdout, "1")
      == "1 operation in 1 commit made 0 page changes and 2 checkpoints"
    expect row(outcome.stdout, "whole log") == "whole log 0 80"
  })
}

// With neither limit does the last commit fill the log.
test "a workload's own changes give its report" with scenarios {
  (options, checkpoints) = each(("--fault remove", 0), ("--all-faults --log-limit 60000", 2))
  with_tool(() => {
    expected = succeed("workload model --operations 900 --keys 200 {options}")
    printed = succeed("apply db --report {options}", workload_as_input())
    (progress, rest) = printed.cut_text("\n\n")
    expect rest == expected.replace("mixed ", "") and checkpoints_taken() == checkpoints
    expect succeed("scan db") == succeed("scan model")
    for kind in OperationKind.all {
      expect row(expected.cut_text("planted fault").1 else "", kind.name).words().get(2)
        == "{progress.count(": {kind.name} mismatched")}"
    }
  })
}

test "only a report reads pages that the changes don't need" with scenarios {
  with_tool(() => {
    _ = succeed("apply db", "a\t1\ncheckpoint\n")
    flip_bit("db/pages", 5000)

    expect succeed("apply db", "b\t2\n") == committed_through([1])
    expect run_command("apply db --report", "c\t3\n") == CommandResult {
      exit_code: 3,
      stdout: committed_through([1]),
      stderr: "selflog: the store is damaged: page 1 is corrupt\n",
    }
  })
}

type SampleKey = red | green | blue

type SampleLine =
  | put(SampleKey, size: ValueSize)
  | delete(SampleKey)
  | commit
  | checkpoint
  | empty
  | comment

type ValueSize = Int where 0 <= it <= 5000

test "it agrees with a plain map" (lines: List<SampleLine>, log_limit: u16) with scenarios {
  var input = "", model = Map<Text, Text>(), commit_ends = List<Int>(), is_waiting = false
  for index, line in lines {
    match line {
      :put(key, size) => {
        model[key.name] = "v".repeat(size)
        input.add("{key.name}\t{model[key.name]}\n")
      }
      :delete(key) => {
        _ = model.swap_remove(key.name)
        input.add("delete {key.name}\n")
      }
      :commit => input.add("commit\n")
      :checkpoint => input.add("checkpoint\n")
      :empty => input.add("\n")
      :comment => input.add("#red\tswitched off\n")
    }

    if line is :commit | :checkpoint { is_waiting = false }
    if line is :put(_, _) | :delete(_) {
      if is_waiting { _ = commit_ends.pop() }
      commit_ends.push(index + 1)
      is_waiting = true
    }
  }

  with_tool(() => {
    expect succeed("apply db --log-limit {log_limit}", input) == committed_through(commit_ends)
    expect succeed("scan db") == model.map((key, value) => "{key}\t{value}\n").sorted().join("")
  })
}
