// These tests run the real main on a simulated machine.
import file_details
import server/scenarios {
  CommandResult, check_all_or_nothing, check_concurrent, main_host, power_loss, read_file,
  read_file_bytes, run_command, write_file,
}
import sim
import ./log_format { LogHeader }
import ./logger { Logger, Version }
import ./page { blank_page, page_size }
import ./pager { Recorder }
import ./samples { OffByOne }
import ./tool {
  by_hand, dropped_from, empty_old_log, failure, file_bytes, files_in, flip_bit, long_value, parsed,
  row, succeed, with_store, with_tool, wrong_page,
}

test "keys are put, replaced, read and listed" with scenarios {
  with_store(() => {
    expect succeed("put db a longer") == ""
    expect succeed("get db a") == "longer\n"
    expect succeed("scan db") == "a\tlonger\nb\t2\n"
    expect run_command("get db c") == failure(1, "no such key")
  })
}

test "a deleted key is gone, and deleting it again does nothing" with scenarios {
  with_store(() => {
    expect succeed("delete db a") == "" and succeed("delete db a") == ""
    expect succeed("scan db") == "b\t2\n"
  })
}

test "a key may have 1,000 bytes, and no more" with scenarios {
  with_tool(() => {
    key = "k".repeat(1000)
    _ = succeed("put db {key} {key}")
    expect succeed("get db {key}") == "{key}\n"
    expect run_command("put db {key}k v").exit_code == 2
  })
}

const misplaced_help = "put -- before a key or a value that starts with a dash (see --help)"

test "a help option after the store is a wrong command line" with scenarios {
  command = each(
    "put db a -h",
    "put db --help 1",
    "put db a 3 -h",
    "put db -h -- 1",
    "put db -x -h",
    "put -h db a -h",
    "put new a -h",
    "get db -h",
    "delete db a --help",
  )

  with_store(() => {
    log = file_bytes("db/log")
    expect run_command(command) == failure(2, misplaced_help)
    expect file_bytes("db/log") == log and read_file_bytes("new/log") is none
    expect succeed("get db a") == "1\n"
  })
}

test "a help option is a key or a value after --, and asks for help elsewhere" with scenarios {
  option = each("-h", "--help")
  with_store(() => {
    for command in ["", "put", "get", "delete", "scan db", "workload db"] {
      expect succeed("{command} {option}").starts_with("usage: selflog")
    }

    expect succeed("put {option} db a 3").starts_with("usage: selflog put")
    expect succeed("put db -- {option} {option}") == ""
    expect succeed("get db -- {option}") == "{option}\n"
    expect succeed("delete -- db {option}") == ""
    expect succeed("scan db") == "a\t1\nb\t2\n"
  })
}

test "whatever a key or a value looks like, a command does its job or refuses it" with scenarios {
  word = "{each("", "-", "--")}{each("", "h", "help", "version", "5")}{each("", "h", "=")}"
  (key, command, stdout, entries) = each(
    (word, "put db '{word}' 2", "", "{word}\t2\n"),
    ("a", "put db a '{word}'", "", "a\t{word}\n"),
    (word, "get db '{word}'", "1\n", "{word}\t1\n"),
    (word, "delete db '{word}'", "", ""),
  )

  with_tool(() => {
    _ = succeed("put db -- '{key}' 1")
    outcome = run_command(command)
    if outcome.exit_code == 0 {
      expect outcome.stdout == stdout and succeed("scan db") == entries
    } else {
      expect word.starts_with("-")
      expect outcome.exit_code == 2 and outcome.stdout == "" and succeed("scan db") == "{key}\t1\n"
    }
  })
}

test "a command that can add no key creates no store" with scenarios {
  with_tool(() => {
    command = each("get db a", "delete db a", "scan db", "checkpoint db", "check db", "log db")
    expect run_command(command) == failure(2, "there's no store in that folder")
  })
}

test "check counts a sound store, and reports a corrupt page" with scenarios {
  with_store(() => {
    expect succeed("check db") == "sound: 2 keys, 1 level, 2 pages (0 free)\n"
    flip_bit("db/pages", 5000)
    expect run_command("check db") == failure(3, "the store is damaged: page 1 is corrupt")
  })
}

test "log lists each record, with an image first for each page" with scenarios {
  with_store(() => {
    _ = succeed("put db c 3")
    _ = succeed("put db c 4")
    expect succeed("log db") == """
      commit  page  generation  description  bytes
           1     2           2  image           30
           2     2           3  operation        7
           3     2           4  difference       4

      """
  })
}

// The two stores have the same history, so only their ids tell the files apart.
test "a file from another store is refused" with scenarios {
  name = each("log", "pages")
  with_store(() => {
    for command in ["put other a 7", "checkpoint other", "put other b 8"] { _ = succeed(command) }
    write_file("db/{name}", file_bytes("other/{name}"))
    expect run_command(each("scan db", "put db c 3"))
      == failure(3, "the store is damaged: the log and the page file are from different stores")
  })
}

fn save(folder: Str, value: Str) {
  for command in ["put {folder} k {value}", "checkpoint {folder}"] { _ = succeed(command) }
}

fn copy_store(from: Str, to: Str) {
  for name in ["log", "pages"] { write_file("{to}/{name}", file_bytes("{from}/{name}")) }
}

// Returns whether that changed anything.
fn copy_block(from: Str, to: Str, number: Size) -> Bool {
  at = number * 4096
  original = file_bytes("{to}/pages")
  pages = concat([original[..at], file_bytes("{from}/pages")[at..at + 4096], original[at + 4096..]])
  write_file("{to}/pages", pages)
  pages != original
}

type Mixup = older_block | foreign_block | foreign_file | diverged_file

test "an intact page that doesn't belong is refused" with scenarios {
  mixup = each(Mixup.all)
  with_tool(() => {
    if mixup is :older_block | :diverged_file {
      save("a", "old")
      copy_store("a", "b")
    }

    if mixup is :older_block {
      save("a", "new")
    } else {
      save("a", "mine")
      save("b", "theirs")
    }

    match mixup {
      :older_block | :foreign_block => _ = copy_block("b", "a", 2)
      :foreign_file | :diverged_file => write_file("a/pages", file_bytes("b/pages"))
    }

    if mixup is :foreign_file { flip_bit("a/pages", 100) }
    expect run_command("get a k") == wrong_page(2) and run_command("check a") == wrong_page(2)
  })
}

// Writes six pages afresh: the free list, a branch, two leaves, an overflow page and a free page.
fn write_each_kind_of_page(folder: Str, letter: Str) {
  for key in ["a", "b", "c", "d", "e"] { _ = run_command("delete {folder} {key}") }
  for key in ["a", "b", "c", "d", "e"] { _ = succeed("put {folder} {key} {letter.repeat(900)}") }
  for key in ["f", "g"] { _ = succeed("put {folder} {key} {letter.repeat(2000)}") }
  for command in ["delete {folder} g", "checkpoint {folder}"] { _ = succeed(command) }
  expect succeed("check {folder}") == "sound: 6 keys, 2 levels, 6 pages (1 free)\n"
}

test "no kind of page is read unless the store last wrote it, even after a checkpoint"
    with scenarios {
  (source, number) = (each("older", "diverged", "other"), each(1..=6))
  with_tool(() => {
    write_each_kind_of_page("db", "o")
    for folder in ["older", "diverged"] { copy_store("db", folder) }
    write_each_kind_of_page("db", "m")
    if source != "older" { write_each_kind_of_page(source, "t") }

    entries = succeed("scan db")
    if not copy_block(source, "db", number) {
      // The same history makes the same block, unless it holds a value.
      expect source == "diverged" and succeed("scan db") == entries
      return
    }

    if each(false, true) { flip_bit("db/pages", 100) }
    for _ in 0..2 {
      expect run_command("check db") == wrong_page(number)
      scan = run_command("scan db")
      expect scan == CommandResult { stdout: entries }
        or (scan.exit_code == 3 and entries.starts_with(scan.stdout))
      _ = succeed("checkpoint db")
    }
  })
}

test "an earlier copy of the log is refused once a checkpoint has used more of it" with scenarios {
  with_store(() => {
    earlier = file_bytes("db/log")
    for command in ["put db c 3", "checkpoint db"] { _ = succeed(command) }
    write_file("db/log", earlier)
    expect run_command("scan db")
      == failure(3, "the store is damaged: the log is older than the page file")
  })
}

test "a commit that has lost its last byte is dropped with a warning" with scenarios {
  with_tool(() => {
    _ = succeed("put a k old")
    stderr = dropped_from(file_bytes("a/log").size)
    _ = succeed("put a k new")
    log = file_bytes("a/log")
    write_file("a/log", log[..log.size - 1])

    expect run_command("get a k") == CommandResult { stdout: "old\n", stderr }
    expect run_command("check a")
      == CommandResult { stdout: "sound: 1 key, 1 level, 2 pages (0 free)\n", stderr }
    expect run_command("put a k newer") == CommandResult { stderr }
    expect succeed("get a k") == "newer\n"
  })
}

test "an earlier build's log gives the warning too, even if it has no whole commit" with scenarios {
  with_tool(() => {
    write_file("t/log", concat([empty_old_log, "torn"]))
    stderr = dropped_from(32)
    expect run_command("scan t") == CommandResult { stderr }
    expect run_command("get t k")
      == CommandResult { exit_code: 1, stderr: "{stderr}selflog: no such key\n" }
    expect run_command("put t -- k -h") == CommandResult { stderr }
    expect succeed("get t k") == "-h\n"
  })
}

test "a log that has gained a byte or lost a sector is refused, and left alone" with scenarios {
  (at, lost, gained) = each((32, 0, "x"), (512, 512, ""))
  with_tool(() => {
    input = List.filled_by(100, i => "k{i}\tv\ncommit\n").join("")
    expect run_command("apply db", input).exit_code == 0
    good = file_bytes("db/log")
    shifted = concat([good[..at], gained, good[at + lost..]])
    write_file("db/log", shifted)

    for command in ["check db", "put db a 1"] {
      outcome = run_command(command)
      expect outcome.exit_code == 3 and outcome.stderr.ends_with("of the log is corrupt\n")
      expect files_in("db") == [("log", shifted)]
    }
  })
}

test "every command warns once of a dropped end, until a writer has cut it off" with scenarios {
  (command, is_writer) = each(
    ("get db a", false),
    ("get db c", false),
    ("scan db", false),
    ("check db", false),
    ("log db", false),
    ("put db a 3", true),
    ("delete db z", true),
    ("checkpoint db", true),
  )

  with_store(() => {
    (kept, pages) = (file_bytes("db/log"), file_bytes("db/pages"))
    _ = succeed("put db c 3")
    var end = file_bytes("db/log")[kept.size..].list()
    match each(0..5) {
      0 => end.truncate(1)
      1 => end.truncate(end.size - 1)
      2 => end[0] ^= 1
      3 => end[end.size - 1] ^= 1
      else => end.fill(0)
    }

    write_file("db/log", kept)
    usual = run_command(command)
    expect not usual.stderr.contains("warning")

    write_file("db/log", kept + end)
    write_file("db/pages", pages)
    if each(false, true) { write_file("db/log.unsynced", "") }
    warning = dropped_from(kept.size)
    expect run_command(command) == CommandResult { ..usual, stderr: warning + usual.stderr }
    expect run_command("scan db").stderr == if is_writer { "" } else { warning }
  })
}

test "whatever fails, a writer doesn't cut off the log's end until it has warned" with scenarios {
  with_store(() => {
    kept = file_bytes("db/log")
    torn = kept + "torn".bytes
    write_file("db/log", torn)
    outcome = simulate(() => run_command("put db a 3"))
    expect file_bytes("db/log") == torn or outcome.stderr.starts_with(dropped_from(kept.size))
  })
}

test "no command changes a store that recovery refuses, even to drop a torn end" with scenarios {
  command = each(StoreCommand.all)
  with_store(() => {
    (log, pages) = (file_bytes("db/log") + "torn".bytes, file_bytes("db/pages")[..5000].list())
    write_file("db/log", log)
    write_file("db/pages", pages)
    write_file("db/log.unsynced", "")
    expect run_command(command.arguments)
      == failure(3, "the store is damaged: the page file is missing or too short")
    expect file_bytes("db/log") == log and file_bytes("db/pages") == pages
  })
}

test "a page that was logged correctly, but isn't a node, is reported as damage" with scenarios {
  with_tool(() => {
    var changes = Logger.new()
    for number in 1..=2 {
      _ = changes.log(
        u32(number),
        Version { generation: 0, page: blank_page },
        [0xff; page_size],
        [],
      )
    }

    header = LogHeader { store_id: 1, number: 1, page_count: 0, checksums: Frozen.of(List<u32>()) }
    frame = log_format.frame(header, header.size(), changes.take_commit())
    write_file("db/log", header.encode() + frame)
    expect run_command(each("get db a", "put db a 1", "delete db a", "scan db", "check db"))
      == failure(3, "the store is damaged: a page doesn't follow its layout")
  })
}

// Exit code 1 would say that the key isn't there.
test "a file that can't be read gives exit code 2" with scenarios {
  with_tool(() => {
    write_file("db/log/inner", "")
    outcome = run_command("get db a")
    expect outcome.exit_code == 2 and outcome.stderr.contains("db/log")
  })
}

test "someone else's file named log is left alone" with scenarios {
  with_tool(() => {
    write_file("db/log", "Dear diary")
    expect run_command(each("put db a 1", "apply db"), "k\tv\n")
      == failure(3, "the store is damaged: the log has no valid header")
    expect read_file_bytes("db/log") == "Dear diary".bytes
  })
}

test "a page file with no log, or even a link to none, isn't taken for an empty folder"
    with scenarios {
  with_tool(() => {
    if each(false, true) {
      write_file("db/pages", "x")
    } else {
      by_hand(() => {
        io.make_folders("db")
        file_details.make_symlink("elsewhere", "db/pages")
      })
    }

    expect run_command("put db k v") == failure(3, "the store is damaged: the log is missing")
  })
}

// Earlier builds wrote these stores, and each has what its `scan` printed. People have files like
// them, so never write them afresh: if a format changes, add a store beside them.
const old_stores = embed "golden/stores/"

// Between them, the logs have all four descriptions, and faulty records that happened to match.
// `cut_short` has two pages that a checkpoint tore. Only `converted` is in the second format.
table OldStore | census: Str {
  log_only     | "2 keys, 1 level, 2 pages (0 free)"
  sound        | "32 keys, 2 levels, 7 pages (1 free)"
  faulty       | "67 keys, 2 levels, 5 pages (0 free)"
  cut_short    | "6 keys, 2 levels, 5 pages (0 free)"
  converted    | "6 keys, 2 levels, 5 pages (0 free)"
}

test "a store that an earlier build wrote can be read, and built on" with scenarios {
  saved = each(OldStore.all)
  with_tool(() => {
    for (path, contents) in old_stores {
      if path.strip_prefix("{saved.name}/") is some(name) { write_file("db/{name}", contents) }
    }

    entries = read_file("db/scan.txt") else panic("the store has no scan.txt")
    (log, pages) = (file_bytes("db/log"), read_file_bytes("db/pages"))
    if each(false, true) { write_file("db/log.unsynced", "") }
    expect succeed("scan db") == entries
    expect succeed("check db") == "sound: {saved.census}\n"
    expect file_bytes("db/log") == log and read_file_bytes("db/pages") == pages

    for command in ["put db z 1", "checkpoint db"] {
      _ = succeed(command)
      expect succeed("scan db") == "{entries}z\t1\n"
    }

    // Earlier builds refuse a log that doesn't start with "selflog1".
    expect file_bytes("db/log").starts_with("selflog2")
  })
}

// A store in the old format, with each kind of page. Its log has a record for just one of them.
fn with_old_store(scene: fn()) {
  with_tool(() => {
    write_each_kind_of_page("db", "o")
    copy_store("db", "older")
    write_each_kind_of_page("db", "m")
    header = parsed(file_bytes("db/log")).header
    write_file("db/log", LogHeader { ..header, checksums: none }.encode())
    _ = succeed("put db a 1")
    scene()
  })
}

test "an old store's next checkpoint protects every page, written or not" with scenarios {
  number = each(1..=6)
  with_old_store(() => {
    for command in ["checkpoint db", "check db"] { _ = succeed(command) }
    _ = copy_block("older", "db", number)
    expect run_command("check db") == wrong_page(number)
  })
}

test "apply counts none of an old store's log, and the header that converts it" with scenarios {
  with_old_store(() => {
    outcome = run_command("apply db --report", "checkpoint\n")
    expect outcome.exit_code == 0
    expect row(outcome.stdout, "whole log").words().last() == "{file_bytes("db/log").size}"
    expect file_bytes("db/log").starts_with("selflog2") and succeed("get db a") == "1\n"
  })
}

test "an old store's corrupt page doesn't stop a checkpoint, and stays refused" with scenarios {
  with_old_store(() => {
    // An older copy of the second leaf, so that it's still wrong once the bit is flipped back.
    _ = copy_block("older", "db", 4)
    flip_bit("db/pages", 4 * 4096 + 100)
    _ = succeed("checkpoint db")
    expect run_command("get db e") == failure(3, "the store is damaged: page 4 is corrupt")

    flip_bit("db/pages", 4 * 4096 + 100)
    _ = succeed("checkpoint db")
    expect run_command("get db e") == wrong_page(4) and succeed("get db a") == "1\n"
  })
}

test "whatever fails while a store changes format, it opens with all of its commits"
    with scenarios {
  with_old_store(() => check_all_or_nothing("checkpoint db", reads: ["scan db", "check db"]))
}

// Every command that writes, and one that reads.
table StoreCommand | arguments: Str {
  put              | "put db a 3"
  put_long         | "put db b {long_value}"
  delete           | "delete db a"
  checkpoint       | "checkpoint db"
  scan             | "scan db"
}

test "two commands at once act as if one ran after the other" (
  first: StoreCommand,
  second: StoreCommand,
) with scenarios {
  with_store(() => check_concurrent(first.arguments, second.arguments, reads: ["scan db"]))
}

test "a reader that saves the log afresh loses nothing of a command beside it" with scenarios {
  second = each(StoreCommand.all)
  with_store(() => {
    write_file("db/log.unsynced", "")
    check_concurrent("scan db", second.arguments, reads: ["scan db"])
  })
}

test "two commands that each create the store act as if one ran after the other" with scenarios {
  second = each("put db b 2", "workload db --operations 5")
  with_tool(() => check_concurrent("put db a 1", second, reads: ["scan db"]))
}

test "whenever another store takes its place, a command acts on just one of them" with scenarios {
  command = each("put db a 3", "checkpoint db", "scan db")
  (is_link, has_pages, operation) = (each(false, true), each(false, true), each(1..=90))
  with_tool(() => {
    for folder in ["first", "second"] {
      _ = succeed("put {folder} {folder} 1")
      if has_pages { _ = succeed("checkpoint {folder}") }
      write_file("{folder}/log.unsynced", "")
    }

    (first, second) = (files_in("first"), files_in("second"))
    by_hand(() => if is_link {
      file_details.make_symlink("first", "db")
    } else {
      io.rename("first", "db")
    })

    (outcome, swap) = sim.pause_at_file_operation(
      operation,
      1m,
      () => run_command(command),
      _ => by_hand(() => if is_link {
        io.remove("db")
        file_details.make_symlink("second", "db")
      } else {
        io.rename("db", "first")
        io.rename("second", "db")
      }),
    )

    // The choices reach past the command's last operation.
    if swap is none { return }
    expect operation < 90

    if not is_link { by_hand(() => io.rename("db", "second")) }
    used = if files_in("second") == second { "first" } else { "second" }
    expect used == "first" or files_in("first") == first

    entries = "{if command == "put db a 3" { "a\t3\n" } else { "" }}{used}\t1\n"
    expect outcome == CommandResult { stdout: if command == "scan db" { entries } else { "" } }
    expect succeed("scan {used}") == entries
    expect succeed("log {used}").lines().size == 1 or command != "checkpoint db"
  })
}

test "a store's files may be links to other places in its folder" with scenarios {
  (start, has_pages) = (each("", "./", "../db/", "/here/db/", "here/"), each(false, true))
  with_tool(() => {
    _ = succeed("put db a 1")
    if has_pages or start == "here/" { _ = succeed("checkpoint db") }
    by_hand(() => {
      io.make_folders("db/inner")
      file_details.make_symlink(".", "db/here")
      for name in ["log", "pages"] {
        if io.exists("db/{name}") { io.rename("db/{name}", "db/inner/{name}") }
        file_details.make_symlink(system.any_path("{start}inner/{name}"), "db/{name}")
      }
    })

    for command in ["put db b 2", "checkpoint db", "put db c 3"] { _ = succeed(command) }
    expect succeed(each("scan db", "scan db/inner")) == "a\t1\nb\t2\nc\t3\n"
  })
}

// A file's mode, owner and group, or none if it's missing.
fn access_to(name: Str) -> (Int, Int, Int)? {
  found = try by_hand(() => file_details.metadata("db/{name}", follow: true))
  (found.mode, found.user, found.group)
}

test "a checkpoint keeps a private store private" with scenarios {
  with_tool(() => {
    _ = succeed("put db password hunter2")
    by_hand(() => file_details.chmod("db/log", 0o600))
    _ = succeed("checkpoint db")
    expect access_to("pages")?.0 == 0o600
  })
}

test "no file is ever more open than the log, and the page file ends up just as open"
    with scenarios {
  (mode, umask) = each((0o600, 0o000), (0o640, 0o022), (0o666, 0o077))
  (command, input) = each(("checkpoint db", ""), ("apply db --log-limit 1", "b\t2\n"))
  operation = each(1..=120)
  with_tool(() => {
    _ = succeed("put db a 1")
    main_host().edit_disk((edit disk) => disk.default_umask = umask)
    by_hand(() => {
      file_details.chown("db/log", 12, 34)
      file_details.chmod("db/log", mode)
    })

    (_, killed) = sim.pause_at_file_operation(
      operation,
      1m,
      () => run_command(command, input),
      _ => main_host().kill(),
    )

    // The choices reach past the command's last operation.
    expect operation < 120 or killed is none
    for (name, contents) in files_in("db") {
      (its_mode, _, group) = access_to(name) else panic("the file has gone")
      if name == "log.unsynced" {
        expect contents.is_empty()
      } else {
        expect (its_mode & ~mode) == 0 and (group == 34 or (its_mode & 0o077) == 0)
      }
    }

    main_host().start()
    expect run_command(command, input).exit_code == 0
    expect access_to("pages") == (mode, 12, 34) and access_to("log") == (mode, 12, 34)
    expect files_in("db").map(((name, _)) => name) == ["log", "pages"]
  })
}

test "a page file that's there keeps its own permissions" with scenarios {
  mode = each(0o600, 0o666)
  with_store(() => {
    by_hand(() => {
      file_details.chown("db/pages", 12, 34)
      file_details.chmod("db/pages", mode)
    })

    _ = succeed("checkpoint db")
    expect access_to("pages") == (mode, 12, 34)
  })
}

test "whatever fails, a command happens wholly or not at all" with scenarios {
  command = each(StoreCommand.put, :put_long, :delete, :checkpoint)
  with_store(() => check_all_or_nothing(command.arguments, reads: ["scan db"]))
}

test "a workload reports its mismatches and sizes" with scenarios {
  with_tool(() => {
    report = succeed("workload db --operations 900 --keys 200 --fault remove --fault append")
    expect report == expected_report
    expect run_command("workload db")
      == failure(2, "a workload needs a new store, and that folder has one already")
  })
}

const expected_report: Str = embed "golden/workload.txt"

test "a workload leaves its last log, even a full one, for a later checkpoint" with scenarios {
  with_tool(() => {
    options = "--pattern sequential --operations 4 --batch 2 --log-limit 1 --fault insert"
    expect succeed("workload db {options}") == """
      4 sequential operations in 2 commits made 6 page changes and 1 checkpoint

      description         matched  logged  bytes  bytes if used alone
      image                     3       0      0                  625
      difference                3       0      0                  269
      moves                     3       0      0                  257
      operation                 3       3    233                  233
      all four                          3    233
      required images                   3    285
      headers, checksums                     193
      whole log                         6    711

      operation  changes  mismatches  first mismatch  planted fault
      format           2           0  -               -
      insert           4           0  -               shifts one slot too few
      remove           0           0  -               -
      overwrite        0           0  -               -
      compact          0           0  -               -
      truncate         0           0  -               -
      append           0           0  -               -
      link             0           0  -               -

      recovery reproduced every page from every log
      sound: 4 keys, 1 level, 2 pages (0 free)

      """

    expect succeed("log db") == """
      commit  page  generation  description  bytes
           1     2           3  image          269
           1     2           4  operation       27

      """
    expect succeed("checkpoint db") == ""
    expect succeed("log db") == "commit  page  generation  description  bytes\n"
  })
}

test "put and delete warn of a wrong record, and still succeed"
    with scenarios, Recorder = OffByOne {} {
  (command, entries) = each(("put db a longer", "a\tlonger\nb\t2\n"), ("delete db a", "b\t2\n"))
  with_store(() => {
    warning = "selflog: warning: a record didn't replay correctly, so another was logged\n"
    expect run_command(command) == CommandResult { stderr: warning }
    expect succeed("scan db") == entries
  })
}

test "a workload that finds a wrong record says where, and exits with 4"
    with scenarios, Recorder = OffByOne {} {
  with_tool(() => {
    outcome = run_command("workload db --operations 900 --keys 200 {each("", "--fault append")}")
    expect outcome.exit_code == 4
    expect outcome.stderr
      == "selflog: a description with no planted fault didn't replay correctly\n"
    expect row(outcome.stdout, "remove") == "remove 324 324 page 2, generation 10, byte 16 -"
    expect succeed("check db") == "sound: 101 keys, 2 levels, 15 pages (6 free)\n"
  })
}

test "a workload's options are checked" with scenarios {
  with_tool(() => {
    option = each("--operations 0", "--keys 0", "--batch 0", "--log-limit=-1", "--fault typo")
    expect run_command("workload db {option}").exit_code == 2
  })
}

test "whatever fails during a faulty workload, the store is as some commit left it" with scenarios {
  with_tool(() => {
    options = "--pattern update --keys 20 --batch 10 --log-limit 1 --all-faults"
    var states: List<Text> = [""]
    for operations in [10, 20, 30] {
      _ = succeed("workload model{operations} --operations {operations} {options}")
      states.push(succeed("scan model{operations}"))
    }

    outcome = simulate(() => run_command("workload db --operations 30 {options}"))
    state = run_command("scan db").stdout
    expect if outcome.exit_code == 0 { state == states[3] } else { states.has(state) }

    // What recovery found can be built on, and then lasts. Only a torn end brings a warning.
    var stderr = ""
    if read_file_bytes("db/log") is some(log) and parsed(log).end < log.size {
      stderr = dropped_from(parsed(log).end)
    }

    expect run_command("put db z 1") == CommandResult { stderr }
    if each(false, true) { _ = succeed("checkpoint db") }
    power_loss()
    expect succeed("scan db") == "{state}z\t1\n"
    _ = succeed("check db")
  })
}
