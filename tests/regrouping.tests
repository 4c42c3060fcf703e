import random
import swapspace { Entry, Memory }
import ./helpers { Machine, devices_of, numbers }

// Returns a table of neighbors that were evicted and read back.
fn clean_table(edit machine: Machine, pages: Size) -> List<Entry> {
  var entries = machine.swapped_table(pages)
  _ = machine.read_all(edit entries)
  entries
}

// Changes every fourth page of a table, and returns what each page then holds.
fn change_some(edit machine: Machine, edit entries: [Entry]) -> List<Int> {
  for at in 0..entries.size by 4 { machine.write(edit entries, at, 1000 + at) }
  machine.read_all(edit entries)
}

test "a table that was partly written is put side by side, with its latest bytes and flags" {
  var machine = Machine.new(300, [(1024, 0)])
  var pages = clean_table(edit machine, 256)
  latest = change_some(edit machine, edit pages)
  for at, edit page in pages { page.set_flags(u16(1023 - at)) }
  before = machine.traffic(0)
  expect machine.regroup(edit pages) == 256
  expect machine.traffic(0).pages_written == before.pages_written + 256
  expect machine.traffic(0).writes == before.writes + 4
  expect machine.space.info(0).used_slots == 256 and machine.ram.free_frames() == 300

  expect machine.read_all(edit pages) == latest and machine.traffic(0).reads == before.reads + 4
  for at, page in pages { expect page.flags() == 1023 - at }
}

test "an eviction that doesn't regroup only writes the pages that were changed" {
  var machine = Machine.new(300, [(1024, 0)])
  var pages = clean_table(edit machine, 256)
  _ = change_some(edit machine, edit pages)
  expect machine.evict(edit pages) == 256 and machine.traffic(0).pages_written == 256 + 64
  expect machine.space.info(0).used_slots == 256
}

test "regrouped pages go to a faster device" {
  var machine = Machine.new(100, [(64, 0)])
  var pages = clean_table(edit machine, 16)
  fast = machine.space.add_device(64, speed: 1)
  expect machine.regroup(edit pages) == 16 and devices_of(pages) == List.filled(16, 1)
  expect machine.traffic(fast).writes == 1 and machine.space.info(0).used_slots == 0
}

test "a regrouping leaves a swapped entry alone, and ends a stretch of neighbors there" {
  var machine = Machine.new(100, [(1024, 0)])
  var pages = machine.swapped_table(16)
  for at in 0..16 {
    if at != 8 { machine.read_fault(edit pages, at, limit: 1) }
  }

  slot = pages[8].slot()
  expect machine.regroup(edit pages) == 15 and machine.traffic(0).writes == 1 + 2
  expect pages[8].slot() == slot and machine.space.info(0).used_slots == 16
  expect machine.regroup(edit pages) == 0 and machine.traffic(0).writes == 1 + 2
  expect machine.read_all(edit pages) == numbers(0, 16)
}

test "a regrouping leaves an empty entry alone, and ends a stretch of neighbors there" {
  var machine = Machine.new(100, [(1024, 0)])
  var pages = clean_table(edit machine, 4)
  pages.insert(2, Entry.empty())
  expect machine.regroup(edit pages) == 4 and machine.traffic(0).writes == 1 + 2
  expect pages[2].bits == 0 and machine.regroup(edit pages[..0]) == 0
}

test "other sharers keep a regrouped page's slot and frame, and no frame is needed for a copy" {
  var machine = Machine.new(8, [(16, 0)])
  var parent = clean_table(edit machine, 8)
  var child = machine.fork(parent)
  before = child.map(page => page.bits)
  expect machine.ram.free_frames() == 0 and machine.regroup(edit parent) == 8
  expect child.map(page => page.bits) == before and machine.ram.free_frames() == 0
  expect machine.space.sharers(parent[0]) == 1 and machine.space.sharers(child[0]) == 1
  expect machine.space.info(0).used_slots == 16

  for at in 0..8 { machine.write(edit child, at, 99) }
  machine.discard(edit child)
  expect machine.read_all(edit parent) == numbers(0, 8) and machine.traffic(0).reads == 2
}

test "regrouped pages get slots before a retirement has any held back for their other sharers" {
  spare = each(0..=4)
  var machine = Machine.new(4, [(4, 9), (4 + spare, 1)])
  var parent = machine.swapped_table(4)
  var child = machine.fork(parent)
  _ = machine.read_all(edit parent)
  machine.retire(0)
  expect machine.regroup(edit parent) == 4 and devices_of(parent) == [1, 1, 1, 1]
  expect machine.space.borrowed_frames() == 4 - spare and machine.ram.free_frames() == spare
  expect machine.step(0) == 0 and machine.read_all(edit child) == numbers(0, 4)
  machine.discard(edit child)
  expect machine.read_all(edit parent) == numbers(0, 4)
}

test "a regrouping writes a page that's only in memory, which stays there for other sharers" {
  is_shared = each(true, false)
  var machine = Machine.new(4, [(4, 0)])
  var parent = machine.swapped_table(4)
  var child = if is_shared { machine.fork(parent) } else { [] }
  _ = machine.read_all(edit parent)
  machine.empty(0)
  machine.space.remove_device(0)
  expect machine.regroup(edit parent) fails :swap_full

  device = machine.space.add_device(4, speed: 0)
  expect machine.regroup(edit parent) == 4 and machine.space.borrowed_frames() == child.size
  expect machine.read_all(edit child) == numbers(0, child.size)
  machine.discard(edit child)
  expect machine.ram.free_frames() == 4 and machine.space.forwarded_slots() == 0
  expect machine.read_all(edit parent) == numbers(0, 4) and machine.traffic(device).reads == 1
}

test "regrouped neighbors are one batch, which a move keeps whole" {
  var machine = Machine.new(100, [(64, 9)])
  var pages = clean_table(edit machine, 8)
  latest = change_some(edit machine, edit pages)
  machine.regroup(edit pages)

  // A step can't take all 10 pages, so it has to stop where the batch ends.
  _ = machine.swapped_table(2)
  other = machine.space.add_device(64, speed: 1)
  machine.retire(0)
  expect machine.step(0, budget: 9) == 2
  expect machine.read_all(edit pages) == latest and machine.traffic(other).reads == 1
}

test "a table is regrouped on a device that it fills, with no frame free" {
  var machine = Machine.new(8, [(8, 0)])
  var pages = clean_table(edit machine, 8)
  expect machine.ram.free_frames() == 0 and machine.space.room() == 0
  expect machine.regroup(edit pages) == 8 and machine.traffic(0).writes == 1 + 1
  expect machine.read_all(edit pages) == numbers(0, 8) and machine.traffic(0).reads == 1 + 1
}

test "a regrouping that doesn't fit changes nothing" {
  var machine = Machine.new(100, [(8, 0)])
  var pages = clean_table(edit machine, 8)
  pages.push(machine.new_page(8))
  bits = pages.map(page => page.bits)
  info = machine.space.info(0)
  expect machine.regroup(edit pages) fails :swap_full
  expect pages.map(page => page.bits) == bits and pages[..8].all(page => page.is_clean())
  expect machine.space.info(0) == info and info.used_slots == 8
  expect machine.ram.free_frames() == 100 - 9 and machine.read_all(edit pages) == numbers(0, 9)
}

test "a regrouping with one free slot writes a new page along with its clean neighbors" {
  var machine = Machine.new(100, [(9, 0)])
  var pages = clean_table(edit machine, 8)
  pages.push(machine.new_page(8))
  expect machine.regroup(edit pages) == 9 and machine.traffic(0).writes == 1 + 1
  expect machine.read_all(edit pages) == numbers(0, 9) and machine.traffic(0).reads == 1 + 1
}

test "a regrouping gives up every place before it places any page" {
  var machine = Machine.new(128, [(128, 0)])
  var pages = machine.swapped_table(128)

  // Each half of the table now has slots in both clusters.
  for at in 0..64 by 2 { pages.swap(at, at + 64) }
  values = machine.read_all(edit pages)
  before = machine.traffic(0)
  expect machine.regroup(edit pages) == 128 and machine.traffic(0).writes == before.writes + 2
  expect machine.read_all(edit pages) == values and machine.traffic(0).reads == before.reads + 2
}

test "a regrouping doesn't free a slot that another sharer keeps" {
  var machine = Machine.new(100, [(8, 0)])
  var pages = clean_table(edit machine, 8)
  var other = machine.fork(pages[3..4])
  if each(true, false) { machine.evict(edit other) }
  expect machine.regroup(edit pages) fails :swap_full
  machine.discard(edit other)
  expect machine.regroup(edit pages) == 8
}

test "entries of one page each get a slot, and free their old one if they're all regrouped" {
  var machine = Machine.new(1, [(3, 0)])
  var pages = clean_table(edit machine, 1)
  for _ in 0..3 { pages.append(machine.fork(pages[..1])) }
  expect machine.regroup(edit pages) fails :swap_full
  expect machine.regroup(edit pages[..3]) fails :swap_full
  machine.discard(edit pages[3..])
  expect machine.regroup(edit pages) == 3 and machine.ram.free_frames() == 1
  for at in 0..3 {
    expect machine.space.sharers(pages[at]) == 1 and machine.load(edit pages, at) == 0
    machine.discard(edit pages[at..at + 1])
  }
}

test "a slot on a retiring device makes no room for a regrouping" {
  var machine = Machine.new(100, [(8, 9), (7, 1)])
  var pages = clean_table(edit machine, 8)
  machine.retire(0)
  expect machine.regroup(edit pages) fails :swap_full
  expect machine.regroup(edit pages[1..]) == 7 and machine.space.info(0).pages == 1
}

test "a regrouping can have the slots that it frees, and none that a retirement holds back" {
  held_back = each(0..=4)
  var machine = Machine.new(100, [(4, 9), (8 + held_back, 1)])
  var leaving = machine.swapped_table(4, first: 50), pages = clean_table(edit machine, 8)
  machine.retire(0)
  pages.push(machine.new_page(8))
  expect machine.regroup(edit pages) fails :swap_full
  expect machine.regroup(edit pages[..8]) == 8 and machine.space.borrowed_frames() == 4 - held_back
  expect machine.step(0) == 0 and machine.load_all(edit leaving) == numbers(50, 54)
  expect machine.read_all(edit pages) == numbers(0, 9)
}

test "a table that's been scattered by ten rounds of writes comes back in 4 reads again" (
  seed: u32,
) {
  var machine = Machine.new(256, [(each(256, 1024), 0)]), rng = random.new(seed)
  var pages = clean_table(edit machine, 256), values = numbers(0, 256)
  for _ in 0..10 {
    for _ in 0..26 {
      at = rng.below(256)
      values[at] += 1000
      machine.write(edit pages, at, values[at])
    }

    machine.evict(edit pages)
    expect machine.read_all(edit pages) == values
  }

  reads = machine.traffic(0).reads
  expect machine.regroup(edit pages) == 256
  expect machine.read_all(edit pages) == values and machine.traffic(0).reads == reads + 4
}
