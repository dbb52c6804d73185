// Takes a folder's lock in such a way that readers who keep arriving can't keep a writer out.
//
// The lock serves nobody in order, so each waiting writer, and each reader who's in, also leaves a
// mark: a shared lock on the byte of the folder whose offset is the time. That writes nothing, and
// ends with its process. Marks only decide who goes first, so it's safe to do without one.

import io
import system { Disk, OpenFile }

// Each role's marks have a range of offsets to themselves.
table Role | first_offset: Int {
  reader   | 0
  writer   | 1 << 54
}

// A reader counts as long once it has been in for this long. The longer a writer has waited, the
// more it takes, since readers are slow when there are many.
const least_patience = 2s
const most_patience = 16s

// A writer tries the lock far more often than this, unless it has been suspended.
const writer_grace = 500ms

pub fn lock_to_write(folder: io.Folder) -> io.Lock {
  offset = offset_of(:writer, Clock.monotonic_micros())
  _ = Disk.lock(folder.handle, offset, 1, :shared)
  lock = folder.lock()
  _ = Disk.lock(folder.handle, offset, 1, :unlock)
  lock
}

pub fn lock_to_read(folder: io.Folder) -> io.Lock {
  give_way(folder.handle)
  lock = folder.lock(shared: true)
  _ = Disk.lock(lock.file, offset_of(:reader, Clock.monotonic_micros()), 1, :shared)
  lock
}

// Waits for the writers who came first, but not while a long reader keeps them out anyway. That may
// be a scan which can't end until this command has.
fn give_way(folder: OpenFile) {
  arrived = Clock.monotonic_micros()
  var deadline = MonotonicTime.distant_future(), pause = 1ms
  while came_by(folder, :writer, arrived) and not has_long_reader(folder) {
    now = Clock.monotonic()
    if not came_by(folder, :reader, ago(0s)) { deadline = min(deadline, now + writer_grace) }
    if now > deadline or Timer.sleep(pause) is not :woke { return }
    pause = min(pause * 2, 32ms)
  }
}

// Patience never outgrows a writer's wait, so a long reader who was there first stays long.
fn has_long_reader(folder: OpenFile) -> Bool {
  var patience = least_patience
  while patience < most_patience and came_by(folder, :writer, ago(patience + 1s)) { patience += 1s }

  came_by(folder, :reader, ago(patience))
}

// Whether anyone has a mark from this time or earlier.
fn came_by(folder: OpenFile, role: Role, micros: Int) -> Bool {
  micros >= 0 and Disk.is_locked(folder, role.first_offset, micros + 1) is :locked
}

fn offset_of(role: Role, micros: Int) -> Int { role.first_offset + micros }

fn ago(time: Duration) -> Int { Clock.monotonic_micros() - time.micros() }
