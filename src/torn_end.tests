import random
import ./sample_logs { commit_holding, commits_with_sizes, log_with_sizes, read_log, sample_header }

test "a log that's cut anywhere keeps exactly its whole commits" {
  header = sample_header()
  (log, ends) = log_with_sizes(header, [1, 1, 1])
  commits = commits_with_sizes([1, 1, 1])
  for size in header.size()..=log.size {
    whole = ends.count(end => end <= size) - 1
    expect read_log(log[..size])
      == LogContents { header, commits: commits[..whole], end: ends[whole] }
  }
}

test "a changed byte is refused, unless it's in the last commit, which then counts as torn" {
  (log, ends) = log_with_sizes(sample_header(), [1, 1, 1])
  for at in 0..log.size {
    var changed = copy log
    changed[at] ^= 0x10
    if at < ends[2] {
      expect read_log(changed) fails Damaged { .. }
    } else {
      expect read_log(changed).end == ends[2]
    }
  }
}

// One bad sector can do this, as a commit may take under 50 bytes.
test "damage from inside an earlier commit to the log's end is refused" {
  (log, ends) = log_with_sizes(sample_header(), [1, 1, 1])
  byte: u8 = each(0, 0xff)
  for from in ends[1] + frame_head_size..ends[2] {
    var changed = copy log
    changed[from..].fill(byte)
    expect read_log(changed) fails Damaged { reason }
      and reason == "the commit at byte {ends[1]} of the log is corrupt"
  }
}

test "zeros, a repeated frame or another log's frame after the end isn't read" {
  header = sample_header()
  (log, ends) = log_with_sizes(header, [1, 1, 1])
  older = LogHeader { ..header, number: 2 }
  expect read_log(log + [u8(0); 100]).end == log.size
  expect read_log(log + log[ends[2]..]).end == log.size
  expect read_log(log + log_format.frame(older, log.size, commit_holding([1]))).end == log.size
}

test "whatever a log loses or gains before a whole commit, it's refused" (seed: u32) {
  var rng = random.new(seed)
  sizes = List.filled_by(2 + rng.below(8), _ => [1, 30, 600, 9000][rng.below(4)])
  (log, ends) = log_with_sizes(sample_header(), sizes)
  starts = ends[..sizes.size]
  last = starts[starts.size - 1]

  // The damage starts in a commit's head as often as in the rest of it.
  damaged = rng.below(starts.size)
  room = (starts.get(damaged + 1) else last) - starts[damaged]
  at = starts[damaged] + rng.below(1 + min(room, [0, frame_head_size, room][rng.below(3)]))
  lost = min([0, 1, 512, rng.below(log.size)][rng.below(4)], last - at)
  size = [0, 1, 512, 5000][rng.below(4)]
  gained =
    [rng.bytes(size), List.filled(size, u8(0)), log[..at].last_items(size).list()][rng.below(3)]

  changed = concat([log[..at], gained, log[at + lost..]])
  if changed == log { return }

  // With zeros for a head, the rest of that commit and less than a page more may be a torn one.
  kept_end = starts.last_where(start => changed.starts_with(log[..start])) else 0
  next = starts.first_where(start => start >= at + lost) else last
  remains = changed[kept_end..max(kept_end, changed.size - (log.size - next))]
  may_be_torn = remains.starts_with([u8(0); frame_head_size])
    and remains.any(byte => byte != 0)
    and log.size - next <= page_size
    and changed.size != log.size
  if may_be_torn {
    expect read_log(changed).end == kept_end
  } else {
    expect read_log(changed) fails Damaged { .. }
  }
}

test "a shifted log is refused even if its end is torn too" {
  (log, ends) = log_with_sizes(sample_header(), [30, 30, 30])
  for at in ends[0]..=ends[1] {
    changed = concat([log[..at], "x", log[at..log.size - 1]])
    expect read_log(changed) fails Damaged { .. }
  }

  // Zeros are what a crash may leave of a head, so it takes more than a page of commits.
  (long_log, _) = log_with_sizes(sample_header(), [3000, 3000, 30])
  header_size = read_log(long_log).header.size()
  zeroed = concat([long_log[..header_size], [u8(0); 512], long_log[header_size..], "torn"])
  expect read_log(zeroed) fails Damaged { .. }
}

test "a log that has lost megabytes is refused" {
  header = sample_header()
  (log, ends) = log_with_sizes(header, [30, 30])
  (last_size, is_next) = each((30, true), (5000, false))

  // The second commit keeps its head. Either it was the long one, or some after it are gone too.
  var changed = copy log[..ends[1] + frame_head_size]
  written_at = 3_000_000_000
  if is_next {
    payload_size = u64(written_at - changed.size)
    changed.truncate(ends[1])
    changed.extend(log_format.encode_head(header, ends[1], payload_size, payload_checksum: 0))
  }

  changed.extend(
    log_format.frame(header, written_at, commit_holding(List.filled(last_size, u8(7))))
  )
  expect read_log(changed) fails Damaged { .. }
}

type Copied = this_log | earlier_log | other_store | diverged_copy

test "a torn commit is dropped, whichever log its value holds a copy of" {
  header = sample_header()
  (copied, count, has_lost_head) = (each(Copied.all), each(5, 120), each(false, true))
  sizes = List.filled(count, 30)
  (log, _) = log_with_sizes(header, if copied is :diverged_copy { sizes[..2] } else { sizes })
  (value, _) = log_with_sizes(
    match copied {
      :this_log | :diverged_copy => header
      :earlier_log => LogHeader { ..header, number: 2 }
      :other_store => LogHeader { ..header, store_id: 78 }
    },
    sizes,
  )

  var torn = log + log_format.frame(header, log.size, commit_holding(value))
  if has_lost_head { torn[log.size..log.size + frame_head_size].fill(0) }
  for size in log.size..torn.size + Int(has_lost_head) {
    if count == 5 or size % 61 == 0 or size == torn.size {
      expect read_log(torn[..size]).end == log.size
    }
  }
}
