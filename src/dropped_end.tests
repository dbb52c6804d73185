// Tests that the whole tool warns when it drops a log's torn end.
import server/scenarios { CommandResult, run_command, write_file }
import ./tool {
  committed_through, dropped_from, empty_old_log, file_bytes, succeed, with_store, with_tool,
}

test "a commit that has lost its last byte is dropped with a warning" with scenarios {
  with_tool(() => {
    _ = succeed("put a k old")
    stderr = dropped_from(file_bytes("a/log").size)
    _ = succeed("put a k new")
    log = file_bytes("a/log")
    write_file("a/log", log[..log.size - 1])

    expect run_command("get a k") == CommandResult { stdout: "old\n", stderr }
    expect run_command("check a")
      == CommandResult { stdout: "sound: 1 key, 1 level, 2 pages (0 free)\n", stderr }
    expect run_command("put a k newer") == CommandResult { stderr }
    expect succeed("get a k") == "newer\n"
  })
}

test "an earlier build's log gives the warning too, even if it has no whole commit" with scenarios {
  with_tool(() => {
    write_file("t/log", concat([empty_old_log, "torn"]))
    stderr = dropped_from(32)
    expect run_command("scan t") == CommandResult { stderr }
    expect run_command("get t k")
      == CommandResult { exit_code: 1, stderr: "{stderr}selflog: no such key\n" }
    expect run_command("put t -- k -h") == CommandResult { stderr }
    expect succeed("get t k") == "-h\n"
  })
}

test "a long end that's no commit is dropped from an earlier build's log" with scenarios {
  with_tool(() => {
    remains = "what a crash left, which is no commit. ".repeat(15)
    write_file("db/log", concat([empty_old_log, remains]))
    stderr = dropped_from(32)
    expect run_command("check db")
      == CommandResult { stdout: "sound: 0 keys, 0 levels, 0 pages (0 free)\n", stderr }
    expect run_command("apply db", "\\x23tag\t1\ncheckpoint\npear\tgreen\n")
      == CommandResult { stdout: committed_through([1, 3]), stderr }
    expect succeed("scan db") == "\\x23tag\t1\npear\tgreen\n"
  })
}

test "every command warns once of a dropped end, until a writer has cut it off" with scenarios {
  (command, is_writer) = each(
    ("get db a", false),
    ("get db c", false),
    ("scan db", false),
    ("check db", false),
    ("log db", false),
    ("put db a 3", true),
    ("delete db z", true),
    ("checkpoint db", true),
  )

  with_store(() => {
    (kept, pages) = (file_bytes("db/log"), file_bytes("db/pages"))
    _ = succeed("put db c 3")
    var end = file_bytes("db/log")[kept.size..].list()
    match each(0..5) {
      0 => end.truncate(1)
      1 => end.truncate(end.size - 1)
      2 => end[0] ^= 1
      3 => end[end.size - 1] ^= 1
      else => end.fill(0)
    }

    write_file("db/log", kept)
    usual = run_command(command)
    expect not usual.stderr.contains("warning")

    write_file("db/log", kept + end)
    write_file("db/pages", pages)
    if each(false, true) { write_file("db/log.unsynced", "") }
    warning = dropped_from(kept.size)
    expect run_command(command) == CommandResult { ..usual, stderr: warning + usual.stderr }
    expect run_command("scan db").stderr == if is_writer { "" } else { warning }
  })
}

test "whatever fails, a writer doesn't cut off the log's end until it has warned" with scenarios {
  with_store(() => {
    kept = file_bytes("db/log")
    torn = kept + "torn".bytes
    write_file("db/log", torn)
    outcome = simulate(() => run_command("put db a 3"))
    expect file_bytes("db/log") == torn or outcome.stderr.starts_with(dropped_from(kept.size))
  })
}
