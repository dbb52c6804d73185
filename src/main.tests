// Tests the command line and the simple commands, through the whole tool.
import server/scenarios { CommandResult, read_file_bytes, run_command, write_file }
import ./pager { Recorder }
import ./samples { OffByOne }
import ./tool { failure, file_bytes, flip_bit, succeed, with_store, with_tool }

const misplaced_help = "put -- before a key or a value that starts with a dash (see --help)"

test "keys are put, replaced, read and listed" with scenarios {
  with_store(() => {
    expect succeed("put db a longer") == ""
    expect succeed("get db a") == "longer\n"
    expect succeed("scan db") == "a\tlonger\nb\t2\n"
    expect run_command("get db c") == failure(1, "no such key")
  })
}

test "a deleted key is gone, and deleting it again does nothing" with scenarios {
  with_store(() => {
    expect succeed("delete db a") == "" and succeed("delete db a") == ""
    expect succeed("scan db") == "b\t2\n"
  })
}

test "a key may have 1,000 bytes, and no more" with scenarios {
  with_tool(() => {
    key = "k".repeat(1000)
    _ = succeed("put db {key} {key}")
    expect succeed("get db {key}") == "{key}\n"
    expect run_command("put db {key}k v").exit_code == 2
  })
}

test "check counts a sound store, and reports a corrupt page" with scenarios {
  with_store(() => {
    expect succeed("check db") == "sound: 2 keys, 1 level, 2 pages (0 free)\n"
    flip_bit("db/pages", 5000)
    expect run_command("check db") == failure(3, "the store is damaged: page 1 is corrupt")
  })
}

test "log lists each record, with an image first for each page" with scenarios {
  with_store(() => {
    _ = succeed("put db c 3")
    _ = succeed("put db c 4")
    expect succeed("log db") == """
      commit  page  generation  description  bytes
           1     2           2  image           30
           2     2           3  operation        7
           3     2           4  difference       4

      """
  })
}

test "put and delete warn of a wrong record, and still succeed"
    with scenarios, Recorder = OffByOne {} {
  (command, entries) = each(("put db a longer", "a\tlonger\nb\t2\n"), ("delete db a", "b\t2\n"))
  with_store(() => {
    warning = "selflog: warning: a record didn't replay correctly, so another was logged\n"
    expect run_command(command) == CommandResult { stderr: warning }
    expect succeed("scan db") == entries
  })
}

test "a command that can add no key creates no store" with scenarios {
  with_tool(() => {
    command = each("get db a", "delete db a", "scan db", "checkpoint db", "check db", "log db")
    expect run_command(command) == failure(2, "there's no store in that folder")
  })
}

// Exit code 1 would say that the key isn't there.
test "a file that can't be read gives exit code 2" with scenarios {
  with_tool(() => {
    write_file("db/log/inner", "")
    outcome = run_command("get db a")
    expect outcome.exit_code == 2 and outcome.stderr.contains("db/log")
  })
}

test "a help option after the store is a wrong command line" with scenarios {
  command = each(
    "put db a -h",
    "put db --help 1",
    "put db a 3 -h",
    "put db -h -- 1",
    "put db -x -h",
    "put -h db a -h",
    "put new a -h",
    "get db -h",
    "delete db a --help",
  )

  with_store(() => {
    log = file_bytes("db/log")
    expect run_command(command) == failure(2, misplaced_help)
    expect file_bytes("db/log") == log and read_file_bytes("new/log") is none
    expect succeed("get db a") == "1\n"
  })
}

test "a help option is a key or a value after --, and asks for help elsewhere" with scenarios {
  option = each("-h", "--help")
  with_store(() => {
    for command in ["", "put", "get", "delete", "scan db", "workload db"] {
      expect succeed("{command} {option}").starts_with("usage: selflog")
    }

    expect succeed("put {option} db a 3").starts_with("usage: selflog put")
    expect succeed("put db -- {option} {option}") == ""
    expect succeed("get db -- {option}") == "{option}\n"
    expect succeed("delete -- db {option}") == ""
    expect succeed("scan db") == "a\t1\nb\t2\n"
  })
}

test "whatever a key or a value looks like, a command does its job or refuses it" with scenarios {
  word = "{each("", "-", "--")}{each("", "h", "help", "version", "5")}{each("", "h", "=")}"
  (key, command, stdout, entries) = each(
    (word, "put db '{word}' 2", "", "{word}\t2\n"),
    ("a", "put db a '{word}'", "", "a\t{word}\n"),
    (word, "get db '{word}'", "1\n", "{word}\t1\n"),
    (word, "delete db '{word}'", "", ""),
  )

  with_tool(() => {
    _ = succeed("put db -- '{key}' 1")
    outcome = run_command(command)
    if outcome.exit_code == 0 {
      expect outcome.stdout == stdout and succeed("scan db") == entries
    } else {
      expect word.starts_with("-")
      expect outcome.exit_code == 2 and outcome.stdout == "" and succeed("scan db") == "{key}\t1\n"
    }
  })
}
