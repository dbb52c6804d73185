// These tests run the real main on a simulated machine.
import server/scenarios { CommandResult, main_host, read_file_bytes, run_command, write_file }
import ./log_format
import ./main
import ./pager { Recorder }
import ./samples { OffByOne }

fn with_tool(scene: fn()) { scenarios.run(main.main, autostart: false, scene) }

fn succeed(arguments: Str, input: [u8] = []) -> Text {
  outcome = run_command(arguments, input)
  expect outcome.exit_code == 0 and outcome.stderr == ""
  outcome.stdout
}

fn committed_through(lines: [Int]) -> Text {
  lines.map(line => "committed through line {line}\n").join("")
}

fn saved_log() -> List<u8> { read_file_bytes("db/log") else panic("there's no log") }

fn checkpoints_taken() -> Int {
  log = log_format.parse(saved_log()) catch _ { panic("the log is damaged") }
  Int(log.header.number) - 1
}

const sample = """
  pear\tgreen
  apple\tred

  commit
  commit
  delete pear
  delete me\ta\\x09b\\x5C
  checkpoint
  delete absent
  commit
  commit\t
  \t\\xc3\\xa9
  fig J\tx
  delete fig \\x4a
  \\xff\t\\x00

  """

test "the changes in a file, or in standard input, are committed" with scenarios {
  (command, input) = each(("apply db changes.txt", "ignored"), ("apply db", sample))
  with_tool(() => {
    write_file("changes.txt", sample)
    expect succeed(command, input) == committed_through([2, 7, 9, 15])
    expect succeed("scan db")
      == "\té\napple\tred\ncommit\t\ndelete me\ta\\x09b\\x5c\n\\xff\t\\x00\n"
  })
}

test "input with a bad line anywhere changes and creates nothing" with scenarios {
  (input, complaint) = each(
    (
      "apple\tbrown\ncommit\nplum\tC:\\temp\nnonsense\n",
      "line 3: a backslash has to be followed by x and two hex digits",
    ),
    (
      "delete apple\ncheckpoint\n\nplum\tpurp",
      "line 4: there's no newline at its end, so it may have been cut short",
    ),
  )

  with_tool(() => {
    _ = succeed("put db apple red")
    torn = saved_log() + "torn".bytes
    write_file("db/log", torn)
    for folder in ["db", "new"] {
      expect run_command("apply {folder}", input)
        == CommandResult { exit_code: 2, stderr: "selflog: {complaint}\n" }
    }

    expect saved_log() == torn and not exists("db/pages") and not exists("new")
  })
}

fn exists(path: Path) -> Bool {
  main_host().run_function(() => io.exists(path) catch _ { panic("the disk failed") })
}

test "empty input creates a store, and a file that's missing doesn't" with scenarios {
  with_tool(() => {
    expect run_command("apply db missing.txt").exit_code == 2 and not exists("db")
    expect succeed("apply db") == "" and exists("db") and succeed("scan db") == ""
  })
}

test "a scan applied to a new store gives the same bytes" with scenarios {
  with_tool(() => {
    // The scan starts with a byte-order mark, which is part of its first key.
    bytes = List.filled_by(256, byte => u8(byte))
    _ = succeed("apply old", report.entry("\u{feff}", "\r") + report.entry(bytes.reversed(), bytes))
    entries = succeed("scan old")
    expect entries.starts_with("\u{feff}\t\\x0d\n")
    expect succeed("apply db", entries) == committed_through([2]) and succeed("scan db") == entries
  })
}

test "a checkpoint comes when asked, before a commit to a full log, and after a last that fills it"
    with scenarios {
  (input, log_limit, checkpoints) = each(
    ("b\t2\n", 9000, 0),
    ("checkpoint\ncheckpoint\n", 9000, 2),
    ("b\t{"v".repeat(9000)}\n", 9000, 1),
    ("b\t{"v".repeat(9000)}\ncommit\nc\t3\n", 9000, 1),
    ("commit\n", 0, 0),
    ("checkpoint\n", 0, 1),
    ("delete absent\n", 0, 1),
    ("b\t2\ncommit\n\n", 0, 2),
    ("b\t2\ncheckpoint\n", 0, 2),
  )

  with_tool(() => {
    _ = succeed("put db a 1")
    _ = succeed("apply db --log-limit {log_limit}", input)
    expect checkpoints_taken() == checkpoints

    // The limit was for that run only.
    for command in ["put db y 1", "put db z 1"] { _ = succeed(command) }
    expect checkpoints_taken() == checkpoints
  })
}

test "a store may take checkpoints before it has any pages" with scenarios {
  with_tool(() => {
    expect succeed("apply db", "checkpoint\ncheckpoint\n") == ""
    expect succeed("apply db", "a\t1\ncheckpoint\n") == committed_through([1])
    expect succeed("scan db") == "a\t1\n"
  })
}

test "a commit's mismatches are printed just before it, each with its line" with scenarios {
  with_tool(() => {
    input = "pear\tgreen\napple\tred\ndelete pear\ncommit\napple\tyellow\n"
    expect succeed("apply db --fault remove --log-limit 0", input) == """
      line 3: remove mismatched at page 2, generation 3, byte 4066
      committed through line 3
      line 5: remove mismatched at page 2, generation 4, byte 4053
      committed through line 5

      """
    expect succeed("log db") == "commit  page  generation  description  bytes\n"
  })
}

test "faults work on an existing store, for that run only" with scenarios {
  option = each("--all-faults", "--fault insert --fault remove")
  with_tool(() => {
    _ = succeed("apply db", "a\t1\nb\t2\n")
    printed = succeed("apply db {option}", "a\tlonger\n\ndelete b\nz\t3\n")
    expect printed.lines().map(line => "{line.cut_text(" at page 2, ").0}") == [
      "line 1: remove mismatched",
      "line 1: insert mismatched",
      "line 3: remove mismatched",
      "committed through line 4",
    ]

    expect succeed("apply db", "delete z\n") == committed_through([1])
    expect succeed("scan db") == "a\tlonger\n"
  })
}

test "a mismatch that wasn't planted doesn't stop the run, but makes its exit code 4"
    with scenarios, Recorder = OffByOne {} {
  with_tool(() => {
    expect run_command("apply db", "a\t1\ndelete a\ncommit\nb\t2\n") == CommandResult {
      exit_code: 4,
      stdout: "line 2: remove mismatched at page 2, generation 2, replay failed\n"
        + committed_through([2, 4]),
      stderr: "selflog: a description with no planted fault didn't replay correctly\n",
    }

    expect succeed("scan db") == "b\t2\n"
  })
}
