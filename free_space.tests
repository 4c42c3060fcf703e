import random

test "short runs follow one another, and a long one starts a new cluster" {
  var space = FreeSpace.new(256)
  expect space.take_run(1) == Run { first: 0, size: 1 }
  expect space.take_run(3) == Run { first: 1, size: 3 }
  expect space.take_run(64) == Run { first: 64, size: 64 }

  // The first cluster is filled up before another is broken into.
  expect space.take_run(60) == Run { first: 4, size: 60 }
}

test "a single slot doesn't go in a small hole while there's a roomy gap" {
  var space = FreeSpace.new(128)
  _ = space.take_run(64)
  space.give_back(0, 0b100)
  expect space.take_run(1).first == 64 and space.take_run(1).first == 65
}

test "a run doesn't follow one whose last slot has been freed" {
  var space = FreeSpace.new(64)
  _ = space.take_run(8)
  space.give_back(0, 0b1110_0001)
  expect space.take_run(1).first == 5 and space.take_run(1).first == 6
}

test "a device can end partway through a cluster" {
  var space = FreeSpace.new(70)
  expect space.take_run(64).size == 64
  expect space.take_run(64) == Run { first: 64, size: 6 }
  expect space.free_slots == 0 and space.longest_gap() == 0
}

test "a device's free space agrees with a flag for each slot" (seed: u32, size: u8) {
  var rng = random.new(seed), space = FreeSpace.new(2 * Int(size) + 1)
  var is_free = List.filled(space.size, true)
  for _ in 0..60 {
    longest = longest_gap_in(is_free)
    expect space.longest_gap() == longest and space.free_slots == is_free.count(free => free)
    if longest > 0 and rng.below(3) > 0 {
      wanted = 1 + rng.below(64)
      run = space.take_run(wanted)
      expect run.size == min(wanted, longest)
      expect is_free[run.first..run.end()].all(free => free)
      is_free[run.first..run.end()].fill(false)
    } else {
      first = rng.below(space.size)
      for slot in first..min(first + rng.below(40), space.size) {
        if not is_free[slot] { space.give_back(slot / 64, u64(1) << (slot % 64)) }
        is_free[slot] = true
      }
    }
  }
}

fn longest_gap_in(is_free: [Bool]) -> Int {
  var longest = 0, current = 0
  for slot, free in is_free {
    if slot % 64 == 0 { current = 0 }
    current = if free { current + 1 } else { 0 }
    longest = max(longest, current)
  }

  longest
}
