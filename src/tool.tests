// Helpers for the tests that run the real main on a simulated machine.
import io
import server/scenarios { CommandResult, main_host, read_file_bytes, run_command, write_file }
import ./log_format { LogContents }
import ./main
import ./sample_logs

pub fn with_tool(scene: fn()) { scenarios.run(main.main, autostart: false, scene) }

// A store with one key in its page file, and another that's only in its log.
pub fn with_store(scene: fn()) {
  with_tool(() => {
    for command in ["put db a 1", "checkpoint db", "put db b 2"] { _ = succeed(command) }
    scene()
  })
}

// This is too long for a page.
pub const long_value = "v".repeat(5000)

// Every command that writes, and one that reads.
pub table StoreCommand | arguments: Str | input: Str = "" {
  put                  | "put db a 3"
  put_long             | "put db b {long_value}"
  delete               | "delete db a"
  checkpoint           | "checkpoint db"
  apply                | "apply db"     | "c\t4\ncommit\ndelete b\n"
  workload             | "workload db --operations 5"
  scan                 | "scan db"
}

pub fn succeed(arguments: Str, input: [u8] = []) -> Text {
  outcome = run_command(arguments, input)
  expect outcome.exit_code == 0 and outcome.stderr == ""
  outcome.stdout
}

pub fn failure(exit_code: Int, message: Str) -> CommandResult {
  CommandResult { exit_code, stderr: "selflog: {message}\n" }
}

pub fn wrong_page(number: Size) -> CommandResult {
  failure(3, "the store is damaged: page {number} isn't the one that this store last wrote")
}

pub fn dropped_from(byte: Size) -> Text {
  "selflog: warning: dropped the log's end from byte {byte}, so a commit may be lost\n"
}

pub fn committed_through(lines: [Int]) -> Text {
  lines.map(line => "committed through line {line}\n").join("")
}

// The words of a report's first line that starts with this title, with one space between them.
pub fn row(printed: Str, title: Str) -> Text {
  (printed.lines().first_where(line => line.starts_with(title)) else "").words().list().join(" ")
}

// Does what someone might do by hand, on the machine that the commands run on.
pub fn by_hand<T: Owned>(work: fn() -> T fails io.Error) -> T {
  main_host().run_function(() => work() catch e { panic("the disk failed: {e}") })
}

pub fn exists(path: Path) -> Bool { by_hand(() => io.exists(path)) }

pub fn file_bytes(path: Str) -> List<u8> {
  read_file_bytes(path) else panic("there's no such file")
}

pub fn files_in(folder: Str) -> List<(Text, List<u8>)> {
  names = by_hand(() => io.list_names("./{folder}"))
  names.map(name => (name, file_bytes("{folder}/{name}")))
}

// Reads a log as recovery does.
pub fn parsed(log: [u8]) -> LogContents {
  sample_logs.read_log(log) catch _ { panic("the log is damaged") }
}

pub fn flip_bit(path: Str, at: Size) {
  var contents = file_bytes(path)
  contents[at] ^= 1
  write_file(path, contents)
}

pub fn copy_store(from: Str, to: Str) {
  for name in ["log", "pages"] { write_file("{to}/{name}", file_bytes("{from}/{name}")) }
}

// Returns whether that changed anything.
pub fn copy_block(from: Str, to: Str, number: Size) -> Bool {
  at = number * 4096
  original = file_bytes("{to}/pages")
  pages = concat([original[..at], file_bytes("{from}/pages")[at..at + 4096], original[at + 4096..]])
  write_file("{to}/pages", pages)
  pages != original
}

// Writes six pages afresh: the free list, a branch, two leaves, an overflow page and a free page.
pub fn write_each_kind_of_page(folder: Str, letter: Str) {
  for key in ["a", "b", "c", "d", "e"] { _ = run_command("delete {folder} {key}") }
  for key in ["a", "b", "c", "d", "e"] { _ = succeed("put {folder} {key} {letter.repeat(900)}") }
  for key in ["f", "g"] { _ = succeed("put {folder} {key} {letter.repeat(2000)}") }
  for command in ["delete {folder} g", "checkpoint {folder}"] { _ = succeed(command) }
  expect succeed("check {folder}") == "sound: 6 keys, 2 levels, 6 pages (1 free)\n"
}

// An empty log in the old format. It has the store id "store345", log number 1, no pages, and then
// the checksum of all that, whose bytes happen to be letters.
pub const empty_old_log = concat(["selflog1", "store345", u64(1).le_bytes(), [u8(0); 4], "eSFX"])
