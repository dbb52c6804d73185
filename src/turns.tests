// These tests run commands as tasks, in simulated time. Each just holds the lock for a while.
import system { FakeDisk }
import tasks
import ./locked_folder

with Fs, Disk, FileInfo, FileControl = FakeDisk.new()

// Returns how long it waited for the lock.
fn hold(shared: Bool, time: Duration = 0s) -> Duration {
  start = Clock.monotonic()
  held = locked_folder.lock(".", shared)
  waited = Clock.monotonic() - start
  _ = tasks.sleep(time)
  _ = take held
  waited
}

// Keeps commands arriving, evenly spread, while `work` runs, and for a minute at most.
fn amid_loops<T: Owned>(
  count: Size,
  shared: Bool,
  time: Duration,
  work: fn() -> T fails io.Error,
) -> T {
  end = Clock.monotonic() + 1m
  tasks.cancel_when(work, () => {
    _ = tasks.map_index(count, index => {
      _ = tasks.sleep(time * index / count)
      while Clock.monotonic() < end and not tasks.is_canceled() { _ = hold(shared, time) }
    }) catch _ {}
  })
}

fn hold_after(delay: Duration, shared: Bool, time: Duration = 0s) -> Duration {
  _ = tasks.sleep(delay)
  hold(shared, time)
}

// Plays a scan that's piped into gets, and returns how long those waited in all.
fn pipeline() -> Duration {
  scan = locked_folder.lock(".", shared: true)
  var waited = 0s
  for _ in 0..200 { waited += hold(shared: true, 50ms) }
  _ = take scan
  waited
}

test "however many readers keep arriving, a writer waits only a few times as long as one" {
  (count, time) = (each(2, 3, 12), each(70ms, 900ms, 3s, 10s))
  waited = amid_loops(count, true, time, () => hold_after(time + each(0ms, 33ms), shared: false))
  expect waited < time * 3 + 200ms
}

test "once a long reader has left, short ones don't keep the writer waiting" {
  time = each(2s, 20s)
  (_, waited) = amid_loops(
    3,
    true,
    70ms,
    () => tasks.all(() => hold(shared: true, time), () => hold_after(100ms, shared: false)),
  )

  expect waited < time + 300ms
}

test "readers that another reader waits for are held up just once, however many writers come" {
  (count, gap) = each((1, 10ms), (3, 100ms), (30, 300ms))
  (waited, _) = tasks.all(
    pipeline,
    () => tasks.map_index(count, index => hold_after(gap * (index + 1), shared: false)),
  )

  expect waited < 2500ms
}

test "a pipeline finishes even if it began long after the writer" {
  (waited, _, _) = tasks.all(
    () => {
      _ = tasks.sleep(59s)
      pipeline()
    },
    () => hold(shared: true, 1m),
    () => hold_after(1s, shared: false),
  )

  expect waited < 16s
}

test "readers don't wait for each other" {
  expect amid_loops(3, true, 1s, () => hold_after(2s, shared: true)) < 10ms
}

test "a writer that's suspended while it waits holds readers up only briefly" {
  writer = io.Folder.open_to_edit(".")
  expect Disk.lock(writer.handle, offset_of(:writer, ago(0s)), 1, :shared) is :done

  start = Clock.monotonic()
  _ = tasks.map_index(10, index => {
    _ = tasks.sleep(1ms * index)
    _lock = lock_to_read(io.Folder.open_to_edit("."))
    _ = tasks.sleep(100ms)
  })

  expect Clock.monotonic() - start < 1s
}

test "a disk that takes no marks still has its lock" {
  Disk.lock.answer_next(:failed(:unsupported))
  folder = io.Folder.open_to_edit(".")
  _lock = if each(false, true) { lock_to_read(folder) } else { lock_to_write(folder) }
  expect folder.lock(wait: 0s) fails io.Error { reason: :busy, .. }
}
