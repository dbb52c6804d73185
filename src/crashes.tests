// Tests what the whole tool leaves after a kill, a power cut or a failing disk.
import server/scenarios {
  CommandResult, check_all_or_nothing, power_loss, read_file_bytes, run_command,
}
import ./tool {
  StoreCommand, dropped_from, exists, long_value, parsed, succeed, with_store, with_tool,
}

test "whatever fails, a command happens wholly or not at all" with scenarios {
  command = each(StoreCommand.put, :put_long, :delete, :checkpoint)
  with_store(() => check_all_or_nothing(command.arguments, reads: ["scan db"]))
}

test "whatever fails, the store has every commit that was printed, and at most one more"
    with scenarios {
  input = "a\t1\nb\t1\ncommit\ndelete a\nb\t{long_value}\ncheckpoint\nc\t3\ndelete b\n"
  states: List<Text> = ["", "a\t1\nb\t1\n", "b\t{long_value}\n", "c\t3\n"]
  options = each("", "--log-limit 0 --all-faults --report")
  with_tool(() => {
    outcome = simulate(() => run_command("apply db {options}", input))
    if each(false, true) { power_loss() }

    printed = outcome.stdout.count("committed through")
    expect printed == 3 or outcome.exit_code != 0
    expect states[printed..].first_items(2).has(run_command("scan db").stdout)
    expect run_command("check db").exit_code == if exists("db/log") { 0 } else { 2 }
  })
}

test "whatever fails during a faulty workload, the store is as some commit left it" with scenarios {
  with_tool(() => {
    options = "--pattern update --keys 20 --batch 10 --log-limit 1 --all-faults"
    var states: List<Text> = [""]
    for operations in [10, 20, 30] {
      _ = succeed("workload model{operations} --operations {operations} {options}")
      states.push(succeed("scan model{operations}"))
    }

    outcome = simulate(() => run_command("workload db --operations 30 {options}"))
    state = run_command("scan db").stdout
    expect if outcome.exit_code == 0 { state == states[3] } else { states.has(state) }

    // What recovery found can be built on, and then lasts. Only a torn end brings a warning.
    var stderr = ""
    if read_file_bytes("db/log") is some(log) and parsed(log).end < log.size {
      stderr = dropped_from(parsed(log).end)
    }

    expect run_command("put db z 1") == CommandResult { stderr }
    if each(false, true) { _ = succeed("checkpoint db") }
    power_loss()
    expect succeed("scan db") == "{state}z\t1\n"
    _ = succeed("check db")
  })
}
