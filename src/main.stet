// The command line: it opens a store, runs one command on it, and turns failures into exit codes.

import cli
import io
import system { raw_name_bytes }
import ./apply
import ./audit
import ./line_format
import ./locked_folder
import ./log_format
import ./page { Damaged, Malformed }
import ./page_file { PageFile }
import ./pager { OutOfPages, Pager }
import ./report
import ./script { BadLine }
import ./session { Broken, Settings }
import ./store { NoStore, Store, StoreExists }
import ./tally { Tally }
import ./tree
import ./workload { Plan }

// Records leave memory only by the two functions whose claims say that they're saved.
claim never uses Pager.take_commit except [Store.commit]
claim never uses Pager.write_checkpoint except [Store.checkpoint]

// A block only becomes data by way of Pager.version, which compares it with the log's header. The
// other two just look at its generation, or take its checksum.
claim never uses PageFile.read except [Pager.version, Pager.recover, Pager.checksum_to_list]

// A log is only ever replaced durably.
claim before io.Folder.save(durable: durable) { durable }

// An end that was left out in reading a log stays in the file until a warning has been printed.
claim before io.Folder.save(data: kept) {
  after log_format.parse(saved) returned log {
    log.end == saved.size or kept == saved or Stderr.write returned :done
  }
}

// A reader can't leave it out in silence either.
claim never uses log_format.parse except [store.recover]

// A log that was read before the lock could lack a commit, and saving it afresh would lose that.
claim before io.Folder.read { io.Folder.lock returned _ }
claim before io.Folder.open { io.Folder.lock returned _ }

// A path may lead to another store from one moment to the next. So a command opens one folder, and
// from then on reaches files only through handles. Its own input is the exception.
claim before io.Folder.open_to_edit { not io.Folder.open_to_edit called }

claim never uses files except [
  script.read,
  io.make_folders,
  locked_folder.lock,
  io.Folder.exists,
  io.Folder.read,
  io.Folder.save,
  io.Folder.stage,
  io.Folder.rename_new,
  io.Folder.sync,
  io.Folder.remove,
  io.Folder.open,
  io.Folder.open_to_write,
  io.Folder.open_appender,
  io.Appender.add,
  io.Appender.sync,
  io.File.size,
  io.File.read_at,
  io.File.write_at,
  io.File.resize,
  io.File.sync,
]

// A key-value store whose log records are replayed, and compared with the page, before they're
// committed.
type Command =
  // set a key, creating the store if need be
  | put(store: cli.File, key: Key, value: Text)
  // print a key's value
  | get(store: cli.File, key: Text)
  // remove a key, if it's there
  | delete(store: cli.File, key: Text)
  // print every key and value, in order
  | scan(store: cli.File)
  // run the changes in a file or in stdin
  | apply(store: cli.File, file: cli.File?, Settings, apply.Options)
  // move the log's changes into the page file
  | checkpoint(store: cli.File)
  // recover the store in memory, and verify every page
  | check(store: cli.File)
  // list the records since the last checkpoint
  | log(store: cli.File)
  // fill a new store, and report mismatches and log sizes
  | workload(store: cli.File, Plan, Settings)

Command is cli.Cli

// An argument's Text has escapes for bytes that aren't UTF-8, so it's never stored as it is.
type Key = Text
  where raw_name_bytes(it).size <= tree.max_key_size, "can't be longer than 1,000 bytes"

data NoSuchKey {}

fn read_command() -> Command {
  if has_misplaced_help(Env.args().map(word => "{word}")) {
    fail cli.invalid("selflog", "put -- before a key or a value that starts with a dash")
  }

  cli.read<Command>("selflog")
}

// Where a key or a value goes, printing the help and exiting with 0 would pass for success.
fn has_misplaced_help(words: [Text]) -> Bool {
  ["put" | "get" | "delete", ..] = words else return false
  rest = words[1..].split_where(word => word == "--")[0]
  store_at = rest.find_where(word => not is_help_option(word)) else return false
  rest[store_at..].any(word => is_help_option(word))
}

// std/cli takes -hh for -h given twice.
fn is_help_option(word: Str) -> Bool {
  word == "--help"
    or (word.strip_prefix("-h") is some(rest) and rest.bytes.all(byte => byte == 'h'))
}

fn run(command: Command) {
  match command {
    :put(folder, key, value) => {
      var opened = store.open_or_create(folder.path())
      opened.commit(
        (edit pager) => tree.put(edit pager, raw_name_bytes(key), raw_name_bytes(value))
      )
      warn_of_mismatches(opened.pager.tally)
    }
    :get(folder, key) => {
      value = tree.get(store.snapshot(folder.path()).pager, raw_name_bytes(key))
        else fail NoSuchKey {}
      io.write_stdout(value + ['\n'])
    }
    :delete(folder, key) => {
      var opened = store.open(folder.path())
      opened.commit((edit pager) => _ = tree.delete(edit pager, raw_name_bytes(key)))
      warn_of_mismatches(opened.pager.tally)
    }
    :scan(folder) => {
      found = store.snapshot(folder.path())
      io.with_stdout(
        add => tree.scan(found.pager, (key, value) => add(line_format.entry(key, value)))
      )
    }
    :apply(folder, file, settings, options) =>
      apply.run(folder.path(), file?.path(), settings, options)
    :checkpoint(folder) => {
      var opened = store.open(folder.path())
      opened.checkpoint()
    }
    :check(folder) => io.write_stdout(report.census(audit.run(store.snapshot(folder.path()).pager)))
    :log(folder) => io.write_stdout(report.records(store.snapshot(folder.path()).log))
    :workload(folder, plan, settings) => {
      findings = workload.run(folder.path(), plan, settings)
      io.write_stdout(report.findings(findings, settings.faulty(), plan.pattern))
      if findings.tally.unplanned_mismatches > 0 { fail Broken.unplanned_mismatch }
    }
  }
}

// The change is safely logged in another way, but someone should mend the replay.
fn warn_of_mismatches(tally: Tally) {
  if tally.unplanned_mismatches > 0 {
    io.print_error("selflog: warning: a record didn't replay correctly, so another was logged")
  }
}

fn complain(exit_code: u8, message: Str) -> u8 {
  io.report(exit_code, "selflog: {system.unquoted_line(message)}")
}

fn main() -> u8 {
  command = read_command() catch e { return cli.report(e) }
  run(command) catch failure {
    return match failure {
      NoSuchKey(_) => complain(1, "no such key")
      NoStore(_) => complain(2, "there's no store in that folder")
      StoreExists(_) => complain(2, "a workload needs a new store, and that folder has one already")
      BadLine(bad) => complain(2, "line {bad.line}: {bad.problem.message}")
      OutOfPages(_) => complain(2, "the store has used all of its page numbers")
      io.Error(error) => complain(2, "{error}")
      Damaged(damage) => complain(3, "the store is damaged: {damage.reason}")
      Malformed(_) => complain(3, "the store is damaged: a page doesn't follow its layout")
      Broken(broken) => complain(4, broken.message)
    }
  }

  0
}
