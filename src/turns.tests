import system { FakeDisk }
import tasks

with Fs, Disk, FileInfo, FileControl = FakeDisk.new()

test "a writer that's suspended while it waits holds readers up only briefly" {
  writer = io.Folder.open_to_edit(".")
  expect Disk.lock(writer.handle, offset_of(:writer, ago(0s)), 1, :shared) is :done

  start = Clock.monotonic()
  _ = tasks.map_index(10, index => {
    _ = tasks.sleep(1ms * index)
    _lock = lock_to_read(io.Folder.open_to_edit("."))
    _ = tasks.sleep(100ms)
  })

  expect Clock.monotonic() - start < 1s
}

test "a disk that takes no marks still has its lock" {
  Disk.lock.answer_next(:failed(:unsupported))
  folder = io.Folder.open_to_edit(".")
  _lock = if each(false, true) { lock_to_read(folder) } else { lock_to_write(folder) }
  expect folder.lock(wait: 0s) fails io.Error { reason: :busy, .. }
}
