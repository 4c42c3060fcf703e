import random
import swapspace { Entry }
import ./helpers { Machine, numbers }

// Returns a table of resident stretches, with an empty entry after each.
fn Machine.table_of(edit self, stretches: [Int]) -> List<Entry> {
  var entries = List<Entry>()
  for size in stretches {
    entries.append(@resident_table(size, first: entries.size))
    entries.push(Entry.empty())
  }

  entries
}

// Evicts such a table and reads it back. Returns the writes and reads that this took on device 0.
fn Machine.round_trip(edit self, edit entries: [Entry], regroup: Bool = false) -> (Int, Int) {
  before = @traffic(0)
  @space.evict(edit @ram, edit entries, regroup)
  for at in 0..entries.size {
    if entries[at].bits != 0 { expect @read(edit entries, at) == at }
  }

  (@traffic(0).writes - before.writes, @traffic(0).reads - before.reads)
}

// Returns a machine whose one device has 64 slots, and is empty after holding 20 neighbors.
fn emptied_machine() -> Machine {
  var machine = Machine.new(100, [(64, 0)])
  var earlier = machine.swapped_table(20)
  machine.discard(edit earlier)
  machine
}

test "a regrouping doesn't part neighbors on a device that it has just emptied" {
  (slots, requests) = each((64, 2), (256, 5))
  var machine = Machine.new(300, [(slots, 0)])
  var pages = machine.table_of([24, slots - 24])
  expect machine.round_trip(edit pages) == (requests, requests)
  machine.make_private(edit pages[1])
  _ = machine.round_trip(edit pages)
  expect machine.round_trip(edit pages, regroup: true) == (requests, requests)
}

test "an ordinary eviction doesn't part neighbors on a device that was emptied earlier" {
  var machine = emptied_machine()
  var pages = machine.table_of([8, 40])
  expect machine.round_trip(edit pages) == (2, 2)
}

test "a retirement doesn't part neighbors on a device that was emptied earlier" {
  var machine = emptied_machine()
  fast = machine.space.add_device(64, speed: 1)
  var a = machine.swapped_table(8), b = machine.swapped_table(40, first: 100)
  machine.retire(fast)
  expect machine.step(fast, budget: 40) == 40 and machine.step(fast, budget: 40) == 0
  expect machine.read_all(edit a) == numbers(0, 8) and machine.traffic(0).reads == 1
  expect machine.read_all(edit b) == numbers(100, 140) and machine.traffic(0).reads == 2
}

test "an empty device takes a table as a new one does, whatever it held before" (seed: u32) {
  var rng = random.new(seed), stretches = List<Int>()
  slots = 1 + rng.below(300)
  var used = Machine.new(600, [(slots, 0)]), earlier = List<Entry>()
  for _ in 0..1 + rng.below(12) {
    earlier.append(used.swapped_table(min(1 + rng.below(70), used.space.room())))
    used.discard(edit earlier[rng.below(earlier.size)..].first_items(rng.below(70)))
  }

  rng.shuffle(edit earlier)
  used.discard(edit earlier)
  while stretches.sum() < slots {
    stretches.push(min(1 + rng.below(90), slots - stretches.sum()))
  }

  var new = Machine.new(600, [(slots, 0)])
  var on_new = new.table_of(stretches), on_used = used.table_of(stretches)
  requests = new.round_trip(edit on_new)
  expect used.round_trip(edit on_used) == requests

  // A regrouping empties the device too.
  for edit entry in on_used {
    if entry.is_clean() and rng.below(20) == 0 { used.make_private(edit entry) }
  }

  _ = used.round_trip(edit on_used)
  expect used.round_trip(edit on_used, regroup: true) == requests
}
