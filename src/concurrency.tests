// Tests the whole tool beside another command, or while its store is moved.
import file_details
import io
import sim
import server/scenarios { CommandResult, check_concurrent, run_command, start_command, write_file }
import ./tool { StoreCommand, by_hand, files_in, succeed, with_store, with_tool }

test "two commands at once act as if one ran after the other" with scenarios {
  (first, second) = (each(StoreCommand.all), each(StoreCommand.all))
  with_store(
    () => check_concurrent(
      first.arguments,
      second.arguments,
      reads: ["scan db"],
      first_input: first.input,
      second_input: second.input,
    )
  )
}

test "a reader that saves the log afresh loses nothing of a command beside it" with scenarios {
  second = each(StoreCommand.all)
  with_store(() => {
    write_file("db/log.unsynced", "")
    check_concurrent("scan db", second.arguments, reads: ["scan db"], second_input: second.input)
  })
}

test "two commands that each create the store act as if one ran after the other" with scenarios {
  second = each("put db b 2", "workload db --operations 5")
  with_tool(() => check_concurrent("put db a 1", second, reads: ["scan db"]))
}

test "while it waits for input, it holds up no other command" with scenarios {
  with_tool(() => {
    process = start_command("apply db")
    process.type_text("a\t1\ncommit\n")
    expect process.wait_for_exit(1s) is none
    expect succeed("put db b 2") == "" and succeed("scan db") == "b\t2\n"

    process.close_input()
    expect process.wait_for_exit(10s) == 0 and succeed("scan db") == "a\t1\nb\t2\n"
  })
}

test "no other command comes between its commits" with scenarios {
  second = each("scan db", "put db a 9", "apply db second.txt")
  with_tool(() => {
    _ = succeed("put db z 0")
    write_file("first.txt", "a\t1\ncheckpoint\nb\t1\ncommit\nc\t1\n")
    write_file("second.txt", "c\t2\ncommit\nb\t2\ncommit\na\t2\n")
    check_concurrent("apply db first.txt", second, reads: ["scan db", "log db"])
  })
}

test "whenever another store takes its place, a command acts on just one of them" with scenarios {
  command = each("put db a 3", "checkpoint db", "scan db")
  (is_link, has_pages, operation) = (each(false, true), each(false, true), each(1..=90))
  with_tool(() => {
    for folder in ["first", "second"] {
      _ = succeed("put {folder} {folder} 1")
      if has_pages { _ = succeed("checkpoint {folder}") }
      write_file("{folder}/log.unsynced", "")
    }

    (first, second) = (files_in("first"), files_in("second"))
    by_hand(() => if is_link {
      file_details.make_symlink("first", "db")
    } else {
      io.rename("first", "db")
    })

    (outcome, swap) = sim.pause_at_file_operation(
      operation,
      1m,
      () => run_command(command),
      _ => by_hand(() => if is_link {
        io.remove("db")
        file_details.make_symlink("second", "db")
      } else {
        io.rename("db", "first")
        io.rename("second", "db")
      }),
    )

    // The choices reach past the command's last operation.
    if swap is none { return }
    expect operation < 90

    if not is_link { by_hand(() => io.rename("db", "second")) }
    used = if files_in("second") == second { "first" } else { "second" }
    expect used == "first" or files_in("first") == first

    entries = "{if command == "put db a 3" { "a\t3\n" } else { "" }}{used}\t1\n"
    expect outcome == CommandResult { stdout: if command == "scan db" { entries } else { "" } }
    expect succeed("scan {used}") == entries
    expect succeed("log {used}").lines().size == 1 or command != "checkpoint db"
  })
}
