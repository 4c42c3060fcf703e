import swapspace { Entry, Memory }
import ./helpers { Machine, devices_of, numbers }

// Returns a table of neighbors that were evicted and read back.
fn clean_table(edit machine: Machine, pages: Size) -> List<Entry> {
  var entries = machine.swapped_table(pages)
  _ = machine.read_all(edit entries)
  entries
}

// Changes every fourth page of a table, and returns what each page then holds.
fn change_some(edit machine: Machine, edit entries: [Entry]) -> List<Int> {
  for at in 0..entries.size by 4 { machine.write(edit entries, at, 1000 + at) }
  machine.read_all(edit entries)
}

test "a table that was partly written is put side by side, with its latest bytes and flags" {
  var machine = Machine.new(300, [(1024, 0)])
  var pages = clean_table(edit machine, 256)
  latest = change_some(edit machine, edit pages)
  for at, edit page in pages { page.set_flags(u16(1023 - at)) }
  before = machine.traffic(0)
  expect machine.regroup(edit pages) == 256
  expect machine.traffic(0).pages_written == before.pages_written + 256
  expect machine.traffic(0).writes == before.writes + 4
  expect machine.space.info(0).used_slots == 256 and machine.ram.free_frames() == 300

  expect machine.read_all(edit pages) == latest and machine.traffic(0).reads == before.reads + 4
  for at, page in pages { expect page.flags() == 1023 - at }
}

test "without the option, only the pages that were changed are written" {
  var machine = Machine.new(300, [(1024, 0)])
  var pages = clean_table(edit machine, 256)
  _ = change_some(edit machine, edit pages)
  expect machine.evict(edit pages) == 256 and machine.traffic(0).pages_written == 256 + 64
  expect machine.space.info(0).used_slots == 256
}

test "regrouped pages go to a faster device" {
  var machine = Machine.new(100, [(64, 0)])
  var pages = clean_table(edit machine, 16)
  fast = machine.space.add_device(64, speed: 1)
  expect machine.regroup(edit pages) == 16 and devices_of(pages) == List.filled(16, 1)
  expect machine.traffic(fast).writes == 1 and machine.space.info(0).used_slots == 0
}

test "a swapped entry is left alone, and ends a stretch of neighbors" {
  var machine = Machine.new(100, [(1024, 0)])
  var pages = machine.swapped_table(16)
  for at in 0..16 {
    if at != 8 { machine.read_fault(edit pages, at, limit: 1) }
  }

  slot = pages[8].slot()
  expect machine.regroup(edit pages) == 15 and machine.traffic(0).writes == 1 + 2
  expect pages[8].slot() == slot and machine.space.info(0).used_slots == 16
  expect machine.regroup(edit pages) == 0 and machine.traffic(0).writes == 1 + 2
  expect machine.read_all(edit pages) == numbers(0, 16)
}

test "so does an empty one" {
  var machine = Machine.new(100, [(1024, 0)])
  var pages = clean_table(edit machine, 4)
  pages.insert(2, Entry.empty())
  expect machine.regroup(edit pages) == 4 and machine.traffic(0).writes == 1 + 2
  expect pages[2].bits == 0 and machine.regroup(edit pages[..0]) == 0
}

test "other sharers keep a page's slot and frame, and no frame is needed for a copy" {
  var machine = Machine.new(8, [(16, 0)])
  var parent = clean_table(edit machine, 8)
  var child = machine.fork(parent)
  before = child.map(page => page.bits)
  expect machine.ram.free_frames() == 0 and machine.regroup(edit parent) == 8
  expect child.map(page => page.bits) == before and machine.ram.free_frames() == 0
  expect machine.space.sharers(parent[0]) == 1 and machine.space.sharers(child[0]) == 1
  expect machine.space.info(0).used_slots == 16

  for at in 0..8 { machine.write(edit child, at, 99) }
  machine.discard(edit child)
  expect machine.read_all(edit parent) == numbers(0, 8) and machine.traffic(0).reads == 2
}

test "the pages get their slots before a retirement has any held back for their other sharers" {
  spare = each(0..=4)
  var machine = Machine.new(4, [(4, 9), (4 + spare, 1)])
  var parent = machine.swapped_table(4)
  var child = machine.fork(parent)
  _ = machine.read_all(edit parent)
  machine.retire(0)
  expect machine.regroup(edit parent) == 4 and devices_of(parent) == [1, 1, 1, 1]
  expect machine.space.borrowed_frames() == 4 - spare and machine.ram.free_frames() == spare
  expect machine.step(0) == 0 and machine.read_all(edit child) == numbers(0, 4)
  machine.discard(edit child)
  expect machine.read_all(edit parent) == numbers(0, 4)
}

test "a page that's only in memory is written, and stays there if it has other sharers" {
  is_shared = each(true, false)
  var machine = Machine.new(4, [(4, 0)])
  var parent = machine.swapped_table(4)
  var child = if is_shared { machine.fork(parent) } else { [] }
  _ = machine.read_all(edit parent)
  machine.empty(0)
  machine.space.remove_device(0)
  expect machine.regroup(edit parent) fails :swap_full

  device = machine.space.add_device(4, speed: 0)
  expect machine.regroup(edit parent) == 4 and machine.space.borrowed_frames() == child.size
  expect machine.read_all(edit child) == numbers(0, child.size)
  machine.discard(edit child)
  expect machine.ram.free_frames() == 4 and machine.space.forwarded_slots() == 0
  expect machine.read_all(edit parent) == numbers(0, 4) and machine.traffic(device).reads == 1
}

test "regrouped neighbors are one batch, which a move keeps whole" {
  var machine = Machine.new(100, [(64, 9)])
  var pages = clean_table(edit machine, 8)
  latest = change_some(edit machine, edit pages)
  machine.regroup(edit pages)

  // A step can't take all 10 pages, so it has to stop where the batch ends.
  _ = machine.swapped_table(2)
  other = machine.space.add_device(64, speed: 1)
  machine.retire(0)
  expect machine.step(0, budget: 9) == 2
  expect machine.read_all(edit pages) == latest and machine.traffic(other).reads == 1
}
