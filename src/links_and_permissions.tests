// Tests how the whole tool treats the links and permissions of a store's files.
import file_details
import io
import sim
import system
import server/scenarios { main_host, run_command }
import ./tool { by_hand, files_in, succeed, with_store, with_tool }

// A file's mode, owner and group, or none if it's missing.
fn access_to(name: Str) -> (Int, Int, Int)? {
  found = try by_hand(() => file_details.metadata("db/{name}", follow: true))
  (found.mode, found.user, found.group)
}

test "a store's files may be links to other places in its folder" with scenarios {
  (start, has_pages) = (each("", "./", "../db/", "/here/db/", "here/"), each(false, true))
  with_tool(() => {
    _ = succeed("put db a 1")
    if has_pages or start == "here/" { _ = succeed("checkpoint db") }
    by_hand(() => {
      io.make_folders("db/inner")
      file_details.make_symlink(".", "db/here")
      for name in ["log", "pages"] {
        if io.exists("db/{name}") { io.rename("db/{name}", "db/inner/{name}") }
        file_details.make_symlink(system.any_path("{start}inner/{name}"), "db/{name}")
      }
    })

    for command in ["put db b 2", "checkpoint db", "put db c 3"] { _ = succeed(command) }
    expect succeed(each("scan db", "scan db/inner")) == "a\t1\nb\t2\nc\t3\n"
  })
}

test "a checkpoint keeps a private store private" with scenarios {
  with_tool(() => {
    _ = succeed("put db password hunter2")
    by_hand(() => file_details.chmod("db/log", 0o600))
    _ = succeed("checkpoint db")
    expect access_to("pages")?.0 == 0o600
  })
}

test "no file is ever more open than the log, and the page file ends up just as open"
    with scenarios {
  (mode, umask) = each((0o600, 0o000), (0o640, 0o022), (0o666, 0o077))
  (command, input) = each(("checkpoint db", ""), ("apply db --log-limit 1", "b\t2\n"))
  operation = each(1..=120)
  with_tool(() => {
    _ = succeed("put db a 1")
    main_host().edit_disk((edit disk) => disk.default_umask = umask)
    by_hand(() => {
      file_details.chown("db/log", 12, 34)
      file_details.chmod("db/log", mode)
    })

    (_, killed) = sim.pause_at_file_operation(
      operation,
      1m,
      () => run_command(command, input),
      _ => main_host().kill(),
    )

    // The choices reach past the command's last operation.
    expect operation < 120 or killed is none
    for (name, contents) in files_in("db") {
      (its_mode, _, group) = access_to(name) else panic("the file has gone")
      if name == "log.unsynced" {
        expect contents.is_empty()
      } else {
        expect (its_mode & ~mode) == 0 and (group == 34 or (its_mode & 0o077) == 0)
      }
    }

    main_host().start()
    expect run_command(command, input).exit_code == 0
    expect access_to("pages") == (mode, 12, 34) and access_to("log") == (mode, 12, 34)
    expect files_in("db").map(((name, _)) => name) == ["log", "pages"]
  })
}

test "a page file that's there keeps its own permissions" with scenarios {
  mode = each(0o600, 0o666)
  with_store(() => {
    by_hand(() => {
      file_details.chown("db/pages", 12, 34)
      file_details.chmod("db/pages", mode)
    })

    _ = succeed("checkpoint db")
    expect access_to("pages") == (mode, 12, 34)
  })
}
