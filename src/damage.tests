// Tests that the whole tool refuses files that are damaged, or that don't belong together.
import file_details
import io
import server/scenarios { CommandResult, read_file_bytes, run_command, write_file }
import ./log_format { LogHeader }
import ./logger { Logger, Version }
import ./page { blank_page, page_size }
import ./tool {
  StoreCommand, by_hand, copy_block, copy_store, failure, file_bytes, files_in, flip_bit, succeed,
  with_store, with_tool, write_each_kind_of_page, wrong_page,
}

fn save(folder: Str, value: Str) {
  for command in ["put {folder} k {value}", "checkpoint {folder}"] { _ = succeed(command) }
}

type Mixup = older_block | foreign_block | foreign_file | diverged_file

// The two stores have the same history, so only their ids tell the files apart.
test "a file from another store is refused" with scenarios {
  name = each("log", "pages")
  with_store(() => {
    for command in ["put other a 7", "checkpoint other", "put other b 8"] { _ = succeed(command) }
    write_file("db/{name}", file_bytes("other/{name}"))
    expect run_command(each("scan db", "put db c 3"))
      == failure(3, "the store is damaged: the log and the page file are from different stores")
  })
}

test "an earlier copy of the log is refused once a checkpoint has used more of it" with scenarios {
  with_store(() => {
    earlier = file_bytes("db/log")
    for command in ["put db c 3", "checkpoint db"] { _ = succeed(command) }
    write_file("db/log", earlier)
    expect run_command("scan db")
      == failure(3, "the store is damaged: the log is older than the page file")
  })
}

test "a log that has gained a byte or lost a sector is refused, and left alone" with scenarios {
  (at, lost, gained) = each((32, 0, "x"), (512, 512, ""))
  with_tool(() => {
    input = List.filled_by(100, i => "k{i}\tv\ncommit\n").join("")
    expect run_command("apply db", input).exit_code == 0
    good = file_bytes("db/log")
    shifted = concat([good[..at], gained, good[at + lost..]])
    write_file("db/log", shifted)

    for command in ["check db", "put db a 1"] {
      outcome = run_command(command)
      expect outcome.exit_code == 3 and outcome.stderr.ends_with("of the log is corrupt\n")
      expect files_in("db") == [("log", shifted)]
    }
  })
}

test "someone else's file named log is left alone" with scenarios {
  with_tool(() => {
    write_file("db/log", "Dear diary")
    expect run_command(each("put db a 1", "apply db"), "k\tv\n")
      == failure(3, "the store is damaged: the log has no valid header")
    expect read_file_bytes("db/log") == "Dear diary".bytes
  })
}

test "a page file with no log, or even a link to none, isn't taken for an empty folder"
    with scenarios {
  with_tool(() => {
    if each(false, true) {
      write_file("db/pages", "x")
    } else {
      by_hand(() => {
        io.make_folders("db")
        file_details.make_symlink("elsewhere", "db/pages")
      })
    }

    expect run_command("put db k v") == failure(3, "the store is damaged: the log is missing")
  })
}

test "no command changes a store that recovery refuses, even to drop a torn end" with scenarios {
  command = each(StoreCommand.all)
  with_store(() => {
    (log, pages) = (file_bytes("db/log") + "torn".bytes, file_bytes("db/pages")[..5000].list())
    write_file("db/log", log)
    write_file("db/pages", pages)
    write_file("db/log.unsynced", "")
    expect run_command(command.arguments, command.input)
      == if command is :workload {
        failure(2, "a workload needs a new store, and that folder has one already")
      } else {
        failure(3, "the store is damaged: the page file is missing or too short")
      }

    expect file_bytes("db/log") == log and file_bytes("db/pages") == pages
  })
}

test "an intact page that doesn't belong is refused" with scenarios {
  mixup = each(Mixup.all)
  with_tool(() => {
    if mixup is :older_block | :diverged_file {
      save("a", "old")
      copy_store("a", "b")
    }

    if mixup is :older_block {
      save("a", "new")
    } else {
      save("a", "mine")
      save("b", "theirs")
    }

    match mixup {
      :older_block | :foreign_block => _ = copy_block("b", "a", 2)
      :foreign_file | :diverged_file => write_file("a/pages", file_bytes("b/pages"))
    }

    if mixup is :foreign_file { flip_bit("a/pages", 100) }
    expect run_command("get a k") == wrong_page(2) and run_command("check a") == wrong_page(2)
  })
}

test "no kind of page is read unless the store last wrote it, even after a checkpoint"
    with scenarios {
  (source, number) = (each("older", "diverged", "other"), each(1..=6))
  with_tool(() => {
    write_each_kind_of_page("db", "o")
    for folder in ["older", "diverged"] { copy_store("db", folder) }
    write_each_kind_of_page("db", "m")
    if source != "older" { write_each_kind_of_page(source, "t") }

    entries = succeed("scan db")
    if not copy_block(source, "db", number) {
      // The same history makes the same block, unless it holds a value.
      expect source == "diverged" and succeed("scan db") == entries
      return
    }

    if each(false, true) { flip_bit("db/pages", 100) }
    for _ in 0..2 {
      expect run_command("check db") == wrong_page(number)
      scan = run_command("scan db")
      expect scan == CommandResult { stdout: entries }
        or (scan.exit_code == 3 and entries.starts_with(scan.stdout))
      _ = succeed("checkpoint db")
    }
  })
}

test "a page that was logged correctly, but isn't a node, is reported as damage" with scenarios {
  with_tool(() => {
    var changes = Logger.new()
    for number in 1..=2 {
      _ = changes.log(
        u32(number),
        Version { generation: 0, page: blank_page },
        [0xff; page_size],
        [],
      )
    }

    header = LogHeader { store_id: 1, number: 1, page_count: 0, checksums: Frozen.of(List<u32>()) }
    frame = log_format.frame(header, header.size(), changes.take_commit())
    write_file("db/log", header.encode() + frame)
    expect run_command(each("get db a", "put db a 1", "delete db a", "scan db", "check db"))
      == failure(3, "the store is damaged: a page doesn't follow its layout")
  })
}
