// Tells whether what follows a log's last whole commit is a torn end, which may be dropped, or
// damage, which has to be refused.
//
// A commit is synced before the next is written, so a crash can only tear the last one. The remains
// are therefore damage if anything in them shows that a later commit was written.

must only panic explicitly

import ./log_format { LogContents, LogHeader, frame_head_size }
import ./page { Damaged, page_size }

// The bytes of `log` from `start` on, which begin with the commit that's broken.
type Remains { log: [u8], header: read LogHeader, start: Size } where start <= log.size

// Whole frames that lie one after another from `start` to `end`, as they did when they were
// written.
data Run { start: Size, end: Size, first_written_at: Size, last_written_at: Size }

// What the remains say about any run in them.
data Clues {
  next_written_at: Int,  // No commit after the broken one can have been written before this place.
  zeros: Size,           // How many zeros the remains start with.
  has_magic: Bool,       // Whether they hold a log's first 8 bytes.
}

// Another log's frame seems to have been written at a random place in 4 GiB, so it seldom seems to
// have moved back by less than this.
const max_likely_loss = 1 << 20

// Fails unless the bytes that `contents` leaves out of the log may be a torn commit.
pub fn check(log: [u8], contents: LogContents) fails Damaged {
  require contents.end <= log.size

  remains = Remains { log, header: contents.header, start: contents.end }
  if remains.outlast_their_commit() or remains.have_later_head() or remains.have_shifted_commit() {
    fail log_format.damaged_commit(contents.end)
  }
}

// Where the broken commit should end, or none if it has lost its head.
fn Remains.commit_end(self) -> Int? {
  head = try log_format.head_at(@log, @header, @start)
  @start + frame_head_size + Int(head.payload_size)
}

fn Remains.outlast_their_commit(self) -> Bool { @commit_end() is some(end) and end < @log.size }

fn Remains.have_later_head(self) -> Bool {
  for at in @start + 1..@log.size {
    if log_format.head_at(@log, @header, at) is not none { return true }
  }

  false
}

// A later commit's head isn't where it was written if the log has lost or gained bytes before it.
fn Remains.have_shifted_commit(self) -> Bool {
  bytes = @log[@start..]
  zeros = bytes.find_where(byte => byte != 0) else bytes.size
  clues = Clues {
    next_written_at: @commit_end() else @start,
    zeros,
    has_magic: log_format.contains_magic(bytes[zeros..]),
  }

  var at = @start
  while at < @log.size {
    run = @run_at(at) else {
      at += 1
      continue
    }

    if @is_later_commits(run, clues) { return true }
    at = run.end
  }

  false
}

// Tells this log's later commits from the whole frames that a torn commit may have in it, which are
// a copy of some log in a value, or another log's old blocks. The three limits are those that
// README.md lists, in its order.
fn Remains.is_later_commits(self, run: Run, clues: Clues) -> Bool {
  // A value may hold a copy of this log, but its frames were written before that value's commit
  // ends.
  if run.last_written_at < clues.next_written_at { return false }

  // A value is logged a page at a time, and more of its commit always follows. So a copy is never
  // long, and ends the log only if it's torn just there.
  is_long = run.end - run.start > page_size
  ends_log = run.end == @log.size

  // The first limit: a run that seems to come from far ahead is likely to be another log's, unless
  // it was written just where the broken commit ends.
  lost = run.first_written_at - run.start
  is_far = lost > max_likely_loss and run.first_written_at != clues.next_written_at
  if is_far { return is_long and ends_log }
  if is_long { return true }

  // The second: a power cut may leave zeros for a head, and then nothing says where its commit
  // ends. A short run may be a copy inside it, unless there are only zeros before the run.
  if clues.zeros >= frame_head_size { return ends_log and run.start <= @start + clues.zeros }

  // The third: a short run in the middle may be a copy, if the start of a log is there too.
  ends_log or not clues.has_magic
}

fn Remains.run_at(self, start: Size) -> Run? {
  claim if result is some(run) { start < run.end <= @log.size }

  first = try log_format.frame_at(@log, @header, start)
  var last = first
  while log_format.frame_at(@log, @header, last.end) is some(next)
      and next.written_at - first.written_at == last.end - start {
    last = next
  }

  Run { start, end: last.end, first_written_at: first.written_at, last_written_at: last.written_at }
}
