import swapspace { Memory }
import ./helpers { Machine, devices_of, numbers }

test "clean pages move to another device, and their entries stay in their frames" {
  var machine = Machine.new(100, [(64, 9), (128, 1)])
  var pages = machine.swapped_table(32)
  _ = machine.read_all(edit pages)
  frames = pages.map(page => page.frame())
  machine.empty(0)
  machine.space.remove_device(0)
  machine.relink(edit pages)
  expect pages.all(page => page.is_clean()) and pages.map(page => page.frame()) == frames
  expect machine.space.info(1).pages == 32 and machine.space.forwarded_slots() == 0

  writes = machine.traffic(1).writes
  expect machine.evict(edit pages) == 32 and machine.traffic(1).writes == writes
  expect machine.read_all(edit pages) == numbers(0, 32) and machine.traffic(1).reads == 1
}

test "a sharer that was left behind finds the frame, and no slot is lost" {
  var machine = Machine.new(1, [(1, 9), (1, 5), (1, 1)])
  var parent = machine.swapped_table(1, first: 7)
  var child = machine.fork(parent)
  _ = machine.read(edit parent, 0)
  machine.empty(0)
  machine.empty(1)
  expect machine.space.sharers(child[0]) == 2 and machine.read(edit child, 0) == 7
  expect machine.traffic(2).reads == 0 and machine.space.forwarded_slots() == 0
}

test "a retirement keeps the frames of clean pages that others still share" {
  var machine = Machine.new(8, [(8, 0)])
  var parent = machine.swapped_table(8)
  var child = machine.fork(parent)
  _ = machine.read_all(edit parent)
  expect machine.ram.free_frames() == 0
  machine.retire(0)
  expect machine.make_private(edit parent[3]) fails :out_of_memory
  expect machine.evict(edit parent) == 8 and machine.ram.free_frames() == 0
  while machine.step(0) > 0 {}
  expect machine.read_all(edit child) == numbers(0, 8)
}

test "a page that's made private is copied if a retirement needs it for a sharer" {
  var machine = Machine.new(2, [(1, 0)])
  var parent = machine.swapped_table(1, first: 7)
  var child = machine.fork(parent)
  _ = machine.read(edit parent, 0)
  frame = parent[0].frame()
  machine.retire(0)
  if each(true, false) { machine.step(0) }
  machine.write(edit parent, 0, 8)
  expect parent[0].frame() != frame and machine.space.borrowed_frames() == 1
  expect machine.step(0) == 0 and machine.load(edit child, 0) == 7
  expect machine.load(edit parent, 0) == 8
}

test "a retiring page that's made private keeps its frame if it's unshared or a slot is spare" {
  is_shared = each(true, false)
  var machine = Machine.new(1, if is_shared { [(1, 9), (1, 1)][..] } else { [(1, 9)][..] })
  var parent = machine.swapped_table(1, first: 7)
  if is_shared { _ = machine.fork(parent) }
  _ = machine.read(edit parent, 0)
  machine.retire(0)
  machine.write(edit parent, 0, 8)
  expect machine.space.room() == 0 and machine.step(0) == 0
}

test "a copy can have a reserved frame that's spare, and no other" {
  var machine = Machine.new(2, [(2, 0)])
  var parent = machine.swapped_table(2)
  machine.read_fault(edit parent, 0, limit: 1)
  var child = machine.fork(parent)
  machine.retire(0)
  expect machine.write(edit child, 0, 9) fails :out_of_memory
  _ = machine.space.add_device(1, speed: 0)
  machine.write(edit child, 0, 9)
  expect machine.space.borrowed_frames() == 0 and machine.read(edit parent, 0) == 0
}

test "no slot is held back for a clean page, and an eviction's private pages get theirs first" {
  var machine = Machine.new(4, [(2, 9), (2, 1)])
  var pages = machine.swapped_table(2)
  _ = machine.read_all(edit pages)
  machine.retire(0)
  expect machine.space.room() == 2
  pages.append(machine.resident_table(2, first: 2))
  expect machine.evict(edit pages) == 4 and devices_of(pages) == [0, 0, 1, 1]
  expect machine.space.borrowed_frames() == 2 and machine.step(0) == 0
  expect machine.load_all(edit pages) == numbers(0, 4)
}

test "a step gives clean pages only the slots that the others don't need" {
  spare = each(0..=3)
  var machine = Machine.new(8, [(8, 9), (5 + spare, 1)])
  var pages = machine.swapped_table(8)
  for at in [0, 3, 4] { machine.read_fault(edit pages, at, limit: 1) }
  machine.empty(0)
  expect machine.space.info(1).pages == 5 + spare and machine.space.borrowed_frames() == 0
  expect machine.evict(edit pages) == 3 and machine.space.borrowed_frames() == 3 - spare
  expect machine.load_all(edit pages) == numbers(0, 8)
}

test "a step parks the other pages around those that stay in their frames" {
  var machine = Machine.new(8, [(8, 0)])
  var pages = machine.swapped_table(8)
  for at in [0, 3, 4] { machine.read_fault(edit pages, at, limit: 1) }
  machine.retire(0)
  expect machine.space.borrowed_frames() == 5 and machine.step(0) == 0
  expect machine.load_all(edit pages) == numbers(0, 8) and pages[3].is_clean()
  machine.discard(edit pages)
  expect machine.ram.free_frames() == 8 and machine.space.forwarded_slots() == 0
}

test "a parked page is read in its frame, which stays when it's evicted again" {
  var machine = Machine.new(2, [(2, 0)])
  var parent = machine.swapped_table(2)
  var child = if each(true, false) { machine.fork(parent) } else { [] }
  machine.empty(0)
  expect machine.read_fault(edit parent, 0, limit: 64) == 1 and parent[0].is_clean()
  expect machine.space.borrowed_frames() == 1 and machine.traffic(0).reads == 1
  expect machine.evict(edit parent) == 1 and machine.space.borrowed_frames() == 2
  expect machine.read_all(edit parent) == numbers(0, 2)
  machine.discard(edit child)
  machine.write(edit parent, 0, 9)
  machine.discard(edit parent)
  expect machine.ram.free_frames() == 2 and machine.space.forwarded_slots() == 0
}

test "with no free frame, an unshared page on another device comes back private" {
  var machine = Machine.new(1, [(1, 9), (1, 1)])
  var on_a = machine.swapped_table(1, first: 6), on_b = machine.swapped_table(1, first: 7)
  machine.retire(0)
  expect machine.ram.free_frames() == 0
  expect machine.read(edit on_b, 0) == 7 and on_b[0].is_private()
  expect machine.step(0) == 0 and machine.space.info(1).pages == 1
  machine.discard(edit on_b)
  expect machine.read(edit on_a, 0) == 6
}

test "a shared page on another device can't have a reserved frame" {
  var machine = Machine.new(1, [(1, 9), (1, 1)])
  _ = machine.swapped_table(1)
  var on_b = machine.swapped_table(1)
  _ = machine.fork(on_b)
  machine.retire(0)
  expect machine.read(edit on_b, 0) fails :out_of_memory
  expect machine.step(0) == 0
}

test "a read gives back the frames that were reserved for the pages that it brings" {
  var machine = Machine.new(10, [(4, 0)])
  var pages = machine.swapped_table(4)
  machine.retire(0)
  expect machine.read_fault(edit pages, 0, limit: 3) == 3
  expect machine.space.borrowed_frames() == 1 and machine.ram.free_frames() == 6
}

test "a retirement that has a spare frame doesn't need a clean entry's" {
  var machine = Machine.new(2, [(2, 0)])
  var parent = machine.swapped_table(2)
  _ = machine.fork(parent)
  machine.read_fault(edit parent, 0, limit: 1)
  frame = parent[0].frame()
  machine.retire(0)
  _ = machine.space.add_device(1, speed: 0)
  machine.make_private(edit parent[0])
  expect parent[0].frame() == frame and machine.step(0) == 0
}

test "making a page private gives back the reserved frame that its slot replaces" {
  var machine = Machine.new(2, [(1, 9), (1, 1)])
  var pages = machine.swapped_table(2)
  _ = machine.read(edit pages, 1)
  machine.retire(0)
  expect machine.space.borrowed_frames() == 1
  machine.make_private(edit pages[1])
  expect machine.space.borrowed_frames() == 0 and machine.ram.free_frames() == 1
}

test "a step reads nothing for pages that stay in their frames" {
  var machine = Machine.new(8, [(8, 0)])
  var pages = machine.swapped_table(8)
  _ = machine.read_all(edit pages)
  machine.empty(0)
  expect machine.traffic(0).reads == 1
}

test "evicting clean pages that are on no device frees no frame until they're relinked" {
  var machine = Machine.new(8, [(8, 0)])
  var pages = machine.swapped_table(8)
  if each(true, false) { _ = machine.fork(pages) }
  _ = machine.read_all(edit pages)
  machine.empty(0)
  machine.space.remove_device(0)
  _ = machine.space.add_device(64, speed: 0)
  expect machine.evict(edit pages) == 8 and machine.ram.free_frames() == 0

  machine.relink(edit pages)
  machine.evict(edit pages)
  expect machine.ram.free_frames() == 8 and machine.read_all(edit pages) == numbers(0, 8)
}

test "a fault for reading doesn't reach back to a neighbor that has been parked" {
  var machine = Machine.new(16, [(8, 0)])
  var pages = machine.swapped_table(8)
  machine.retire(0)
  expect machine.step(0, budget: 3) == 5
  expect machine.read_fault(edit pages, 5, limit: 64) == 5
  expect pages[3..].all(page => page.is_clean()) and pages[..3].all(page => page.is_swapped())
  expect machine.space.borrowed_frames() == 3
}

test "with no free frame, either kind of fault takes one reserved frame and brings no neighbors" {
  var machine = Machine.new(4, [(4, 0)])
  var pages = machine.swapped_table(4)
  machine.retire(0)
  expect machine.ram.free_frames() == 0
  expect machine.fault(edit pages, 0, limit: 64) == 1
  expect machine.read_fault(edit pages, 1, limit: 64) == 1
  expect pages[0].is_private() and pages[1].is_clean() and pages[2..].all(page => page.is_swapped())
  expect machine.space.borrowed_frames() == 2
}
