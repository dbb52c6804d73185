// Makes up the puts and deletes of a workload. The same plan always gives the same ones.

import cli
import random { Rng }
import ./tree { Request }

pub type Pattern =
  | sequential  // put new keys, in rising order
  | random      // put keys in no order
  | update      // change a few bytes of long rows
  | mixed       // put, update and delete, so that the tree grows and shrinks by turns

pub Pattern is cli.Cli

pub type Positive = Int where it >= 1

// `expected` is what a store should hold after the requests so far.
pub type Traffic {
  pattern: Pattern,
  keys: Positive,
  rng: Rng,
  made: Int = 0,
  pub readonly expected: Map<List<u8>, List<u8>> = Map(),
}

const row_size = 300

pub fn Traffic.new(pattern: Pattern, keys: Positive, seed: Int) -> Traffic {
  Traffic { pattern, keys, rng: random.new(seed) }
}

pub fn Traffic.next(edit self) -> Request {
  id = if @pattern is :sequential { @made } else { @rng.below(@keys) }
  key = "key{id.zero_pad(10)}".into_bytes()
  value: List<u8>? = match @pattern {
    :sequential | :random => @letters(@rng.between(8, 100))
    :update => @updated(key)
    :mixed => @mixed_value(key)
  }

  @made += 1
  if value is some(bytes) {
    @expected[key] = bytes
    :put(key, bytes)
  } else {
    _ = @expected.swap_remove(key)
    :delete(key)
  }
}

// Returns none for a delete. Each turn of growing or shrinking comes to most keys.
fn Traffic.mixed_value(edit self, key: [u8]) -> List<u8>? {
  is_growing = @made / @keys / 2 % 2 == 0
  if @rng.chance(if is_growing { 0.1 } else { 0.9 }) { return none }
  match @rng.below(100) {
    0 => @letters(@rng.between(1000, 10_000))
    1..=30 => @updated(key)
    else => @letters(@rng.between(8, 100))
  }
}

// The key's value with four of its bytes replaced, or a new row.
fn Traffic.updated(edit self, key: [u8]) -> List<u8> {
  var value = copy (@expected.get(key) else return @letters(row_size))
  at = @rng.below(value.size - 3)
  value[at..at + 4].copy_from(@letters(4))
  value
}

fn Traffic.letters(edit self, size: Size) -> List<u8> {
  @rng.bytes(size).map(byte => 'a' + byte % 26)
}

fn requests(pattern: Pattern, seed: Int) -> List<Request> {
  var traffic = Traffic.new(pattern, 10, seed)
  List.filled_by(60, _ => traffic.next())
}

test "a seed repeats its requests, and only the mixed pattern deletes" {
  pattern = each(Pattern.all)
  expect requests(pattern, 1) == requests(pattern, 1)
    and requests(pattern, 1) != requests(pattern, 2)
  expect requests(pattern, 1).any(request => request is :delete(_)) == (pattern is :mixed)
}
