import file_details
import system { FakeDisk }
import ./logger { Logger, Version }
import ./node { Cell, Header }
import ./page { PageNumber, blank_page }
import ./samples { sample_leaf }

with Fs, Disk, FileInfo, FileControl = FakeDisk.new()

// Two pages whose links are 0, which a checkpoint has written.
fn two_pages() -> Store {
  var store = open_or_create("db")
  store.commit(
    (edit pager) => for _ in 0..2 {
      _ = pager.add_page(:format(Header { kind: :leaf }, [Cell { key: "k", value: "v" }]))
    }
  )

  store.checkpoint()
  store
}

fn set_links(edit store: Store, link: PageNumber) {
  store.commit((edit pager) => {
    pager.change(1, :link(link))
    pager.change(2, :link(link))
  })
}

fn links() -> (PageNumber, PageNumber) {
  found = snapshot("db")
  (node.header(found.pager.read(1)).link, node.header(found.pager.read(2)).link)
}

fn complaint() -> Text {
  _ = links() catch Damaged(damage) { return damage.reason }
  "none"
}

// Changes both pages, and takes a checkpoint.
fn advance(link: PageNumber) {
  var store = open("db")
  set_links(edit store, link)
  store.checkpoint()
}

test "a folder with no store can't be read" {
  expect snapshot("db") fails NoStore {}
  io.make_folders("db")
  expect snapshot("db") fails NoStore {}
}

test "a page's first change after each checkpoint is an image, in this run or the next" {
  _ = two_pages()
  for round in 1..=2 {
    var store = open("db")
    set_links(edit store, 1)
    _ = take store
    store = open("db")
    set_links(edit store, 2)
    _ = take store

    found = snapshot("db")
    expect found.log.commits.map(commit => commit.records.count(record => record.method == :image))
      == [2, 0]
    expect found.pager.version(1).generation == 1 + 2 * round
    _ = take found
    store = open("db")
    store.checkpoint()
  }
}

test "a full log brings a checkpoint" {
  _ = two_pages()
  var store = open("db", log_limit: 200)
  for link in 1..=20 { set_links(edit store, u32(link)) }
  _ = take store
  expect io.read("db/log").size < 300 and links() == (20, 20)
}

test "work that fails leaves nothing behind" {
  var store = two_pages()
  expect store.commit((edit pager) => {
    pager.change(1, :link(5))
    pager.change(3, :link(5))
  }) fails Damaged { .. }

  _ = take store
  expect links() == (0, 0)
}

test "a torn page is mended from its image, and reported if there's none" {
  var store = two_pages()
  store.commit((edit pager) => pager.change(1, :link(5)))
  _ = take store
  io.open_to_write("db/pages").write_at(4096 + 2048, [9; 2048])
  expect links() == (5, 0)
  io.open_to_write("db/pages").write_at(8192 + 2048, [9; 2048])
  expect complaint() == "page 2 is corrupt"
}

test "a page from an older or a newer generation than its records is refused" {
  _ = two_pages()
  oldest = io.read("db/pages")
  advance(1)
  var store = open("db")
  set_links(edit store, 2)
  _ = take store
  (log, pages) = (io.read("db/log"), io.read("db/pages"))
  advance(3)
  newest = io.read("db/pages")

  io.save("db/log", log)
  io.save("db/pages", pages)
  expect links() == (2, 2)
  io.open_to_write("db/pages").write_at(8192, each(oldest, newest)[8192..])
  expect complaint() == "page 2 is at a generation that the log doesn't fit"
}

test "a log whose checksums are right, but that skips or repeats a commit, is refused" {
  var store = two_pages()
  for link in 1..=3 { set_links(edit store, u32(link)) }
  _ = take store

  (order, expected) = each(
    ([0, 1, 2], "none"),
    ([0, 2, 1], "a record for page 1 is for another generation of the page"),
    ([0, 1, 1], "a record for page 1 is for another generation of the page"),
    ([1, 2, 0], "a record for page 1 is its first since the checkpoint, but isn't an image"),
  )

  contents = log_format.parse(io.read("db/log"))
  var log = contents.header.encode()
  for index in order {
    log.extend(log_format.frame(contents.header, log.size, contents.commits[index]))
  }

  io.save("db/log", log)
  expect complaint() == expected
}

test "a new page has to be the next one, and to start at generation 0" {
  _ = two_pages()
  (number, generation, expected) = each(
    (3, 0, "none"),
    (3, 1, "there's no page 3"),
    (4, 0, "there's no page 4"),
    (0, 0, "there's no page 0"),
  )

  var changes = Logger.new()
  _ = changes.log(u32(number), Version { generation, page: blank_page }, sample_leaf(), [])
  log = io.read("db/log")
  io.save(
    "db/log",
    log + log_format.frame(log_format.parse(log).header, log.size, changes.take_commit()),
  )
  expect complaint() == expected
}

test "a store that has lost a file is refused, and isn't started afresh" {
  _ = two_pages()
  io.remove(if each(true, false) { "db/log" } else { "db/pages" })
  expect complaint().contains("missing")
  expect open_or_create("db") fails Damaged { .. }
}

test "a power cut at any write keeps every finished commit, and no half of one" {
  _ = two_pages()
  is_old_format = each(false, true)
  if is_old_format {
    header = log_format.parse(io.read("db/log")).header
    io.save("db/log", LogHeader { ..header, checksums: none }.encode())
  }

  Disk.garbles_torn_writes = each(false, true)
  Disk.power_loss_after = each(0..30)
  var finished: PageNumber = 0
  {
    var store = open("db")
    for link in 1..=2 {
      set_links(edit store, u32(link))
      finished = u32(link)
      store.checkpoint()
    }
  } catch io.Error(_) {}

  Disk.restart(each(0..10))
  (first, second) = links()
  expect first == second and finished <= first <= finished + 1
}

// The commit spans two blocks, so a failed sync loses one that no later sync saves.
fn fill_pages(edit store: Store, link: PageNumber) {
  store.commit(
    (edit pager) => for number in 1..=2 {
      cell = Cell { key: "k", value: [u8(7); 3000] }
      pager.change(u32(number), :format(Header { kind: :leaf, link }, [cell]))
    }
  )
}

test "a commit that was read back after its sync failed survives a power cut, with the next" {
  var store = two_pages()
  synced = io.read("db/log")
  fill_pages(edit store, 1)
  _ = take store

  // This leaves the log as a writer does that's killed just after its sync has failed.
  frame = io.read("db/log")[synced.size..].list()
  io.save("db/log", synced)
  file = io.open_to_write("db/log")
  file.write_at(synced.size, frame)
  Disk.failing_syncs = 1
  expect file.sync() fails _
  _ = take file

  store = open("db")
  store.commit((edit pager) => pager.change(1, :link(2)))
  _ = take store
  Disk.restart(each(0..4))
  expect links() == (2, 1)
}

test "a commit that a reader saw after its sync failed survives a power cut" {
  var store = two_pages()
  Disk.failing_syncs = 1
  Disk.size.answer_next(:failed(:other))
  expect fill_pages(edit store, 1) fails io.Error { .. }
  _ = take store

  expect links() == (1, 1)
  Disk.restart(each(0..4))
  expect links() == (1, 1)
}

test "an empty store that a reader saw survives a power cut" {
  // This leaves the store as its first writer does, if that's killed just before it syncs the
  // folder.
  io.make_folders("db")
  io.save("db/new", first_header().encode())
  io.rename("db/new", "db/log", durable: false)

  expect snapshot("db").pager.page_count == 0
  Disk.restart(each(0..4))
  expect snapshot("db").pager.page_count == 0
}

// Fails each file call of an open, two commits and a checkpoint, along with each of the next few.
fn fail_writer_twice() {
  _ = two_pages()
  first = each(0..120)
  Disk.failing_calls = [first, each(0..4)]
  {
    var store = open("db", log_limit: 0)
    for link in 1..=2 { fill_pages(edit store, u32(link)) }
  } catch io.Error(_) {}

  // The choices reach past the writer's last call.
  expect first < 119 or Disk.failing_calls.size == 2
  Disk.failing_calls = []
}

test "whichever two calls fail a writer, a power cut takes back nothing that was read" {
  fail_writer_twice()
  seen = links()
  Disk.restart(each(0..2))
  expect links() == seen
}

test "whichever two calls fail a writer, the next needs no access to the files that it left" {
  fail_writer_twice()
  for name in io.list_names("db") {
    if name != "log" and name != "pages" { file_details.chmod("db/{name}", 0) }
  }

  advance(3)
  expect links() == (3, 3)
}

test "a store can be read on the full disk that failed a commit" {
  var store = two_pages()
  Disk.free_bytes = 0
  expect fill_pages(edit store, 1) fails io.Error { reason: :full, .. }
  _ = take store
  expect links() == (0, 0)
}

test "a warning that can't be printed stops a writer, and not a reader" {
  _ = two_pages()
  torn = io.read("db/log") + "torn".bytes
  io.save("db/log", torn)

  Stderr.write.answer_next(:failed(:full))
  expect open("db") fails io.Error { reason: :full, .. }
  Stderr.write.answer_next(:failed(:full))
  expect links() == (0, 0) and io.read("db/log") == torn
}

type NoCopy = no_mark | full_disk | protected_folder | protected_log

test "a reader that makes no copy still syncs the commit of a writer that was killed" {
  var store = two_pages()
  synced = io.read("db/log")
  fill_pages(edit store, 1)
  _ = take store

  // This leaves the log as a writer does that's killed just before its sync.
  frame = io.read("db/log")[synced.size..].list()
  io.save("db/log", synced)
  io.save("db/log.unsynced", "")
  io.open_to_write("db/log").write_at(synced.size, frame)

  match each(NoCopy.all) {
    :no_mark => io.remove("db/log.unsynced")  // Earlier builds left none.
    :full_disk => Disk.free_bytes = 0
    :protected_folder => file_details.chmod("db", 0o555)
    :protected_log => file_details.chmod("db/log", 0o444)
  }

  expect links() == (1, 1)
  Disk.restart(each(0..4))
  expect links() == (1, 1)
}

test "a reader copies the log only after a commit that failed, and only once" {
  var store = two_pages()
  has_failed = each(false, true)
  Disk.failing_syncs = Int(has_failed)
  fill_pages(edit store, 1) catch io.Error(_) {}
  _ = take store

  for is_first in [true, false] {
    before = io.stat("db/log")?.inode
    _ = links()
    expect (io.stat("db/log")?.inode != before) == (has_failed and is_first)
  }
}

// The mode stands for a file of another user's, such as one that a run under sudo left.
test "a failed commit's mark doesn't stop a writer that may not write to it" {
  var store = two_pages()
  Disk.failing_syncs = 1
  expect set_links(edit store, 1) fails io.Error { .. }
  _ = take store

  file_details.chmod("db/log.unsynced", 0o444)
  advance(2)
  expect links() == (2, 2)
}

test "a checkpoint that's tried again after its sync failed saves the new pages" {
  var store = two_pages()
  store.commit((edit pager) => _ = pager.add_page(:format(Header { kind: :leaf, link: 7 }, [])))
  Disk.syncs_before_failure = each(0..3)
  expect store.checkpoint() fails io.Error { .. }
  _ = take store

  Disk.syncs_before_failure = none
  store = open("db")
  store.checkpoint()
  _ = take store
  Disk.restart(each(0..4))
  expect node.header(snapshot("db").pager.read(3)).link == 7
}

// Whether another reader, and another writer, could have the store now.
fn is_free() -> (Bool, Bool) { (can_lock(shared: true), can_lock(shared: false)) }

fn can_lock(shared: Bool) -> Bool {
  _ = io.lock("db/", wait: 1s, shared: shared) catch io.Error { reason: :busy, .. } { return false }
  true
}

test "a writer keeps everyone out until it's done, and a reader keeps writers out" {
  var store = create("db")
  expect is_free() == (false, false)
  _ = take store
  store = if each(true, false) { open("db") } else { open_or_create("db") }
  expect is_free() == (false, false)
  _ = take store
  found = snapshot("db")
  expect is_free() == (true, false)
  _ = take found
  expect is_free() == (true, true)
}

test "a writer finishes on its own store when a backup is moved into that one's place" {
  var store = two_pages()
  set_links(edit store, 1)
  _ = create("backup")
  backup = io.read("backup/log")
  io.rename("db", "old")
  io.rename("backup", "db")

  store.checkpoint()
  _ = take store
  expect io.list_names("db") == ["log"] and io.read("db/log") == backup
  expect node.header(snapshot("old").pager.read(1)).link == 1
}
