// Tests the whole tool on stores that earlier builds wrote.
import server/scenarios {
  check_all_or_nothing, read_file, read_file_bytes, run_command, write_file,
}
import ./log_format { LogHeader }
import ./tool {
  copy_block, copy_store, failure, file_bytes, flip_bit, parsed, row, succeed, with_tool,
  write_each_kind_of_page, wrong_page,
}

// Earlier builds wrote these stores, and each has what its `scan` printed. People have files like
// them, so never write them afresh: if a format changes, add a store beside them.
const old_stores = embed "golden/stores/"

// Between them, the logs have all four descriptions, and faulty records that happened to match.
// `cut_short` has two pages that a checkpoint tore. Only `converted` is in the second format.
table OldStore | census: Str {
  log_only     | "2 keys, 1 level, 2 pages (0 free)"
  sound        | "32 keys, 2 levels, 7 pages (1 free)"
  faulty       | "67 keys, 2 levels, 5 pages (0 free)"
  cut_short    | "6 keys, 2 levels, 5 pages (0 free)"
  converted    | "6 keys, 2 levels, 5 pages (0 free)"
}

// A store in the old format, with each kind of page. Its log has a record for just one of them.
fn with_old_store(scene: fn()) {
  with_tool(() => {
    write_each_kind_of_page("db", "o")
    copy_store("db", "older")
    write_each_kind_of_page("db", "m")
    header = parsed(file_bytes("db/log")).header
    write_file("db/log", LogHeader { ..header, checksums: none }.encode())
    _ = succeed("put db a 1")
    scene()
  })
}

test "a store that an earlier build wrote can be read, and built on" with scenarios {
  saved = each(OldStore.all)
  with_tool(() => {
    for (path, contents) in old_stores {
      if path.strip_prefix("{saved.name}/") is some(name) { write_file("db/{name}", contents) }
    }

    entries = read_file("db/scan.txt") else panic("the store has no scan.txt")
    (log, pages) = (file_bytes("db/log"), read_file_bytes("db/pages"))
    if each(false, true) { write_file("db/log.unsynced", "") }
    expect succeed("scan db") == entries
    expect succeed("check db") == "sound: {saved.census}\n"
    expect file_bytes("db/log") == log and read_file_bytes("db/pages") == pages

    for command in ["put db z 1", "checkpoint db"] {
      _ = succeed(command)
      expect succeed("scan db") == "{entries}z\t1\n"
    }

    // Earlier builds refuse a log that doesn't start with "selflog1".
    expect file_bytes("db/log").starts_with("selflog2")
  })
}

test "an old store's next checkpoint protects every page, written or not" with scenarios {
  number = each(1..=6)
  with_old_store(() => {
    for command in ["checkpoint db", "check db"] { _ = succeed(command) }
    _ = copy_block("older", "db", number)
    expect run_command("check db") == wrong_page(number)
  })
}

test "an old store's corrupt page doesn't stop a checkpoint, and stays refused" with scenarios {
  with_old_store(() => {
    // An older copy of the second leaf, so that it's still wrong once the bit is flipped back.
    _ = copy_block("older", "db", 4)
    flip_bit("db/pages", 4 * 4096 + 100)
    _ = succeed("checkpoint db")
    expect run_command("get db e") == failure(3, "the store is damaged: page 4 is corrupt")

    flip_bit("db/pages", 4 * 4096 + 100)
    _ = succeed("checkpoint db")
    expect run_command("get db e") == wrong_page(4) and succeed("get db a") == "1\n"
  })
}

test "apply counts none of an old store's log, and the header that converts it" with scenarios {
  with_old_store(() => {
    outcome = run_command("apply db --report", "checkpoint\n")
    expect outcome.exit_code == 0
    expect row(outcome.stdout, "whole log").words().last() == "{file_bytes("db/log").size}"
    expect file_bytes("db/log").starts_with("selflog2") and succeed("get db a") == "1\n"
  })
}

test "whatever fails while a store changes format, it opens with all of its commits"
    with scenarios {
  with_old_store(() => check_all_or_nothing("checkpoint db", reads: ["scan db", "check db"]))
}
