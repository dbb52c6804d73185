// These tests run the real main on a simulated machine.
import file_details
import sim
import server/scenarios {
  CommandResult, check_all_or_nothing, check_concurrent, main_host, power_loss, read_file_bytes,
  run_command, write_file,
}
import ./pager { Recorder }
import ./samples { OffByOne }
import ./tool {
  StoreCommand, by_hand, dropped_from, failure, file_bytes, files_in, flip_bit, parsed, row,
  succeed, with_store, with_tool,
}

test "keys are put, replaced, read and listed" with scenarios {
  with_store(() => {
    expect succeed("put db a longer") == ""
    expect succeed("get db a") == "longer\n"
    expect succeed("scan db") == "a\tlonger\nb\t2\n"
    expect run_command("get db c") == failure(1, "no such key")
  })
}

test "a deleted key is gone, and deleting it again does nothing" with scenarios {
  with_store(() => {
    expect succeed("delete db a") == "" and succeed("delete db a") == ""
    expect succeed("scan db") == "b\t2\n"
  })
}

test "a key may have 1,000 bytes, and no more" with scenarios {
  with_tool(() => {
    key = "k".repeat(1000)
    _ = succeed("put db {key} {key}")
    expect succeed("get db {key}") == "{key}\n"
    expect run_command("put db {key}k v").exit_code == 2
  })
}

const misplaced_help = "put -- before a key or a value that starts with a dash (see --help)"

test "a help option after the store is a wrong command line" with scenarios {
  command = each(
    "put db a -h",
    "put db --help 1",
    "put db a 3 -h",
    "put db -h -- 1",
    "put db -x -h",
    "put -h db a -h",
    "put new a -h",
    "get db -h",
    "delete db a --help",
  )

  with_store(() => {
    log = file_bytes("db/log")
    expect run_command(command) == failure(2, misplaced_help)
    expect file_bytes("db/log") == log and read_file_bytes("new/log") is none
    expect succeed("get db a") == "1\n"
  })
}

test "a help option is a key or a value after --, and asks for help elsewhere" with scenarios {
  option = each("-h", "--help")
  with_store(() => {
    for command in ["", "put", "get", "delete", "scan db", "workload db"] {
      expect succeed("{command} {option}").starts_with("usage: selflog")
    }

    expect succeed("put {option} db a 3").starts_with("usage: selflog put")
    expect succeed("put db -- {option} {option}") == ""
    expect succeed("get db -- {option}") == "{option}\n"
    expect succeed("delete -- db {option}") == ""
    expect succeed("scan db") == "a\t1\nb\t2\n"
  })
}

test "whatever a key or a value looks like, a command does its job or refuses it" with scenarios {
  word = "{each("", "-", "--")}{each("", "h", "help", "version", "5")}{each("", "h", "=")}"
  (key, command, stdout, entries) = each(
    (word, "put db '{word}' 2", "", "{word}\t2\n"),
    ("a", "put db a '{word}'", "", "a\t{word}\n"),
    (word, "get db '{word}'", "1\n", "{word}\t1\n"),
    (word, "delete db '{word}'", "", ""),
  )

  with_tool(() => {
    _ = succeed("put db -- '{key}' 1")
    outcome = run_command(command)
    if outcome.exit_code == 0 {
      expect outcome.stdout == stdout and succeed("scan db") == entries
    } else {
      expect word.starts_with("-")
      expect outcome.exit_code == 2 and outcome.stdout == "" and succeed("scan db") == "{key}\t1\n"
    }
  })
}

test "a command that can add no key creates no store" with scenarios {
  with_tool(() => {
    command = each("get db a", "delete db a", "scan db", "checkpoint db", "check db", "log db")
    expect run_command(command) == failure(2, "there's no store in that folder")
  })
}

test "check counts a sound store, and reports a corrupt page" with scenarios {
  with_store(() => {
    expect succeed("check db") == "sound: 2 keys, 1 level, 2 pages (0 free)\n"
    flip_bit("db/pages", 5000)
    expect run_command("check db") == failure(3, "the store is damaged: page 1 is corrupt")
  })
}

test "log lists each record, with an image first for each page" with scenarios {
  with_store(() => {
    _ = succeed("put db c 3")
    _ = succeed("put db c 4")
    expect succeed("log db") == """
      commit  page  generation  description  bytes
           1     2           2  image           30
           2     2           3  operation        7
           3     2           4  difference       4

      """
  })
}

// Exit code 1 would say that the key isn't there.
test "a file that can't be read gives exit code 2" with scenarios {
  with_tool(() => {
    write_file("db/log/inner", "")
    outcome = run_command("get db a")
    expect outcome.exit_code == 2 and outcome.stderr.contains("db/log")
  })
}

test "two commands at once act as if one ran after the other" (
  first: StoreCommand,
  second: StoreCommand,
) with scenarios {
  with_store(() => check_concurrent(first.arguments, second.arguments, reads: ["scan db"]))
}

test "a reader that saves the log afresh loses nothing of a command beside it" with scenarios {
  second = each(StoreCommand.all)
  with_store(() => {
    write_file("db/log.unsynced", "")
    check_concurrent("scan db", second.arguments, reads: ["scan db"])
  })
}

test "two commands that each create the store act as if one ran after the other" with scenarios {
  second = each("put db b 2", "workload db --operations 5")
  with_tool(() => check_concurrent("put db a 1", second, reads: ["scan db"]))
}

test "whenever another store takes its place, a command acts on just one of them" with scenarios {
  command = each("put db a 3", "checkpoint db", "scan db")
  (is_link, has_pages, operation) = (each(false, true), each(false, true), each(1..=90))
  with_tool(() => {
    for folder in ["first", "second"] {
      _ = succeed("put {folder} {folder} 1")
      if has_pages { _ = succeed("checkpoint {folder}") }
      write_file("{folder}/log.unsynced", "")
    }

    (first, second) = (files_in("first"), files_in("second"))
    by_hand(() => if is_link {
      file_details.make_symlink("first", "db")
    } else {
      io.rename("first", "db")
    })

    (outcome, swap) = sim.pause_at_file_operation(
      operation,
      1m,
      () => run_command(command),
      _ => by_hand(() => if is_link {
        io.remove("db")
        file_details.make_symlink("second", "db")
      } else {
        io.rename("db", "first")
        io.rename("second", "db")
      }),
    )

    // The choices reach past the command's last operation.
    if swap is none { return }
    expect operation < 90

    if not is_link { by_hand(() => io.rename("db", "second")) }
    used = if files_in("second") == second { "first" } else { "second" }
    expect used == "first" or files_in("first") == first

    entries = "{if command == "put db a 3" { "a\t3\n" } else { "" }}{used}\t1\n"
    expect outcome == CommandResult { stdout: if command == "scan db" { entries } else { "" } }
    expect succeed("scan {used}") == entries
    expect succeed("log {used}").lines().size == 1 or command != "checkpoint db"
  })
}

test "a store's files may be links to other places in its folder" with scenarios {
  (start, has_pages) = (each("", "./", "../db/", "/here/db/", "here/"), each(false, true))
  with_tool(() => {
    _ = succeed("put db a 1")
    if has_pages or start == "here/" { _ = succeed("checkpoint db") }
    by_hand(() => {
      io.make_folders("db/inner")
      file_details.make_symlink(".", "db/here")
      for name in ["log", "pages"] {
        if io.exists("db/{name}") { io.rename("db/{name}", "db/inner/{name}") }
        file_details.make_symlink(system.any_path("{start}inner/{name}"), "db/{name}")
      }
    })

    for command in ["put db b 2", "checkpoint db", "put db c 3"] { _ = succeed(command) }
    expect succeed(each("scan db", "scan db/inner")) == "a\t1\nb\t2\nc\t3\n"
  })
}

// A file's mode, owner and group, or none if it's missing.
fn access_to(name: Str) -> (Int, Int, Int)? {
  found = try by_hand(() => file_details.metadata("db/{name}", follow: true))
  (found.mode, found.user, found.group)
}

test "a checkpoint keeps a private store private" with scenarios {
  with_tool(() => {
    _ = succeed("put db password hunter2")
    by_hand(() => file_details.chmod("db/log", 0o600))
    _ = succeed("checkpoint db")
    expect access_to("pages")?.0 == 0o600
  })
}

test "no file is ever more open than the log, and the page file ends up just as open"
    with scenarios {
  (mode, umask) = each((0o600, 0o000), (0o640, 0o022), (0o666, 0o077))
  (command, input) = each(("checkpoint db", ""), ("apply db --log-limit 1", "b\t2\n"))
  operation = each(1..=120)
  with_tool(() => {
    _ = succeed("put db a 1")
    main_host().edit_disk((edit disk) => disk.default_umask = umask)
    by_hand(() => {
      file_details.chown("db/log", 12, 34)
      file_details.chmod("db/log", mode)
    })

    (_, killed) = sim.pause_at_file_operation(
      operation,
      1m,
      () => run_command(command, input),
      _ => main_host().kill(),
    )

    // The choices reach past the command's last operation.
    expect operation < 120 or killed is none
    for (name, contents) in files_in("db") {
      (its_mode, _, group) = access_to(name) else panic("the file has gone")
      if name == "log.unsynced" {
        expect contents.is_empty()
      } else {
        expect (its_mode & ~mode) == 0 and (group == 34 or (its_mode & 0o077) == 0)
      }
    }

    main_host().start()
    expect run_command(command, input).exit_code == 0
    expect access_to("pages") == (mode, 12, 34) and access_to("log") == (mode, 12, 34)
    expect files_in("db").map(((name, _)) => name) == ["log", "pages"]
  })
}

test "a page file that's there keeps its own permissions" with scenarios {
  mode = each(0o600, 0o666)
  with_store(() => {
    by_hand(() => {
      file_details.chown("db/pages", 12, 34)
      file_details.chmod("db/pages", mode)
    })

    _ = succeed("checkpoint db")
    expect access_to("pages") == (mode, 12, 34)
  })
}

test "whatever fails, a command happens wholly or not at all" with scenarios {
  command = each(StoreCommand.put, :put_long, :delete, :checkpoint)
  with_store(() => check_all_or_nothing(command.arguments, reads: ["scan db"]))
}

test "a workload reports its mismatches and sizes" with scenarios {
  with_tool(() => {
    report = succeed("workload db --operations 900 --keys 200 --fault remove --fault append")
    expect report == expected_report
    expect run_command("workload db")
      == failure(2, "a workload needs a new store, and that folder has one already")
  })
}

const expected_report: Str = embed "golden/workload.txt"

test "a workload leaves its last log, even a full one, for a later checkpoint" with scenarios {
  with_tool(() => {
    options = "--pattern sequential --operations 4 --batch 2 --log-limit 1 --fault insert"
    expect succeed("workload db {options}") == """
      4 sequential operations in 2 commits made 6 page changes and 1 checkpoint

      description         matched  logged  bytes  bytes if used alone
      image                     3       0      0                  625
      difference                3       0      0                  269
      moves                     3       0      0                  257
      operation                 3       3    233                  233
      all four                          3    233
      required images                   3    285
      headers, checksums                     193
      whole log                         6    711

      operation  changes  mismatches  first mismatch  planted fault
      format           2           0  -               -
      insert           4           0  -               shifts one slot too few
      remove           0           0  -               -
      overwrite        0           0  -               -
      compact          0           0  -               -
      truncate         0           0  -               -
      append           0           0  -               -
      link             0           0  -               -

      recovery reproduced every page from every log
      sound: 4 keys, 1 level, 2 pages (0 free)

      """

    expect succeed("log db") == """
      commit  page  generation  description  bytes
           1     2           3  image          269
           1     2           4  operation       27

      """
    expect succeed("checkpoint db") == ""
    expect succeed("log db") == "commit  page  generation  description  bytes\n"
  })
}

test "put and delete warn of a wrong record, and still succeed"
    with scenarios, Recorder = OffByOne {} {
  (command, entries) = each(("put db a longer", "a\tlonger\nb\t2\n"), ("delete db a", "b\t2\n"))
  with_store(() => {
    warning = "selflog: warning: a record didn't replay correctly, so another was logged\n"
    expect run_command(command) == CommandResult { stderr: warning }
    expect succeed("scan db") == entries
  })
}

test "a workload that finds a wrong record says where, and exits with 4"
    with scenarios, Recorder = OffByOne {} {
  with_tool(() => {
    outcome = run_command("workload db --operations 900 --keys 200 {each("", "--fault append")}")
    expect outcome.exit_code == 4
    expect outcome.stderr
      == "selflog: a description with no planted fault didn't replay correctly\n"
    expect row(outcome.stdout, "remove") == "remove 324 324 page 2, generation 10, byte 16 -"
    expect succeed("check db") == "sound: 101 keys, 2 levels, 15 pages (6 free)\n"
  })
}

test "a workload's options are checked" with scenarios {
  with_tool(() => {
    option = each("--operations 0", "--keys 0", "--batch 0", "--log-limit=-1", "--fault typo")
    expect run_command("workload db {option}").exit_code == 2
  })
}

test "whatever fails during a faulty workload, the store is as some commit left it" with scenarios {
  with_tool(() => {
    options = "--pattern update --keys 20 --batch 10 --log-limit 1 --all-faults"
    var states: List<Text> = [""]
    for operations in [10, 20, 30] {
      _ = succeed("workload model{operations} --operations {operations} {options}")
      states.push(succeed("scan model{operations}"))
    }

    outcome = simulate(() => run_command("workload db --operations 30 {options}"))
    state = run_command("scan db").stdout
    expect if outcome.exit_code == 0 { state == states[3] } else { states.has(state) }

    // What recovery found can be built on, and then lasts. Only a torn end brings a warning.
    var stderr = ""
    if read_file_bytes("db/log") is some(log) and parsed(log).end < log.size {
      stderr = dropped_from(parsed(log).end)
    }

    expect run_command("put db z 1") == CommandResult { stderr }
    if each(false, true) { _ = succeed("checkpoint db") }
    power_loss()
    expect succeed("scan db") == "{state}z\t1\n"
    _ = succeed("check db")
  })
}
