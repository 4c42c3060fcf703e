import swapspace { Memory }
import ./helpers { Machine, devices_of, numbers }

test "relinking points entries at their pages, with no reads, and keeps their flags" {
  var machine = Machine.new(4, [(4, 9), (2, 1)])
  var pages = machine.swapped_table(4)
  for edit page in pages { page.set_flags(5) }
  machine.empty(0)
  expect machine.space.forwarded_slots() == 4
  expect machine.relink(edit pages) == 2 and devices_of(pages) == [1, 1, -1, -1]
  expect machine.space.forwarded_slots() == 0 and machine.space.borrowed_frames() == 0
  expect machine.traffic(1).reads == 0
  expect pages.all(page => page.flags() == 5) and machine.load_all(edit pages) == numbers(0, 4)
}

test "a fork in the middle of a sweep doesn't leave an entry behind" {
  var machine = Machine.new(4, [(4, 9), (4, 1)])
  var parent = machine.swapped_table(4)
  machine.empty(0)
  machine.relink(edit parent[..2])
  child = machine.fork(parent)
  machine.relink(edit parent[2..])
  expect machine.space.forwarded_slots() == 0 and devices_of(child) == [1, 1, 1, 1]
}

test "a shared page stays parked until a device has room for it" {
  var machine = Machine.new(2, [(1, 0)])
  var parent = machine.swapped_table(1, first: 7)
  var child = machine.fork(parent)
  machine.empty(0)
  expect machine.relink(edit parent) == 0 and machine.space.borrowed_frames() == 1

  _ = machine.space.add_device(1, speed: 0)
  machine.relink(edit parent)
  expect devices_of(parent) == [1] and machine.ram.free_frames() == 2
  expect machine.load(edit parent, 0) == 7 and machine.load(edit child, 0) == 7
  expect machine.space.forwarded_slots() == 0 and machine.space.room() == 1
}

test "a parked page doesn't take a slot that another retirement needs" {
  var machine = Machine.new(2, [(1, 0)])
  var parent = machine.swapped_table(1, first: 7)
  var child = machine.fork(parent)
  machine.empty(0)

  second = machine.space.add_device(1, speed: 9)
  spare = machine.space.add_device(1, speed: 0)
  var other = machine.swapped_table(1, first: 8)
  machine.retire(second)
  machine.relink(edit parent)
  expect devices_of(parent) == [0] and machine.space.info(spare).pages == 0
  expect machine.step(second) == 0 and machine.load(edit other, 0) == 8
  machine.discard(edit other)
  expect machine.load(edit parent, 0) == 7 and machine.load(edit child, 0) == 7
}

test "a parked page keeps all of its sharers when it goes back to a device" {
  sharers = each(255, 256, 257, 600)
  var machine = Machine.new(2, [(1, 0)])
  var parent = machine.swapped_table(1, first: 7)
  var children = List.filled_by(sharers - 1, _ => machine.space.share(parent[0]))
  machine.empty(0)
  _ = machine.space.add_device(1, speed: 0)
  machine.relink(edit parent)
  expect devices_of(parent) == [1] and machine.space.sharers(parent[0]) == sharers
  machine.discard(edit children)
  expect machine.space.room() == 0 and machine.load(edit parent, 0) == 7
  expect machine.space.room() == 1
}

test "shared neighbors that were parked still come back in one read" {
  var machine = Machine.new(69, [(64, 0)])
  var parent = machine.swapped_table(64)
  _ = machine.fork(parent)
  machine.empty(0)
  _ = machine.space.add_device(1024, speed: 0)
  _ = machine.swapped_table(5)
  machine.relink(edit parent)
  expect machine.fault(edit parent, 0, limit: 64) == 64
}

test "parked neighbors go back as far as they're shared and there's room, fastest device first" {
  var machine = Machine.new(32, [(9, 0)])
  var parent = machine.swapped_table(9)
  var child = machine.fork(parent)
  machine.discard(edit child[4..5])
  machine.empty(0)
  _ = machine.space.add_device(3, speed: 9)
  _ = machine.space.add_device(3, speed: 1)
  expect machine.relink(edit parent) == 1 and devices_of(parent) == [1, 1, 1, 2, -1, 2, 2, 0, 0]
  expect machine.space.borrowed_frames() == 2 and machine.ram.free_frames() == 29
  expect machine.load_all(edit parent) == numbers(0, 9)
  expect machine.load_all(edit child[5..]) == numbers(5, 9)
}

test "two batches that were parked end to end each come back in one read" {
  var machine = Machine.new(128, [(128, 0)])
  var parent = machine.swapped_table(128)
  machine.discard(edit parent[..30])
  _ = machine.fork(parent[30..])
  machine.empty(0)
  _ = machine.space.add_device(1024, speed: 0)
  machine.relink(edit parent)
  expect machine.fault(edit parent, 30, limit: 64) == 34
  expect machine.fault(edit parent, 64, limit: 64) == 64
}

test "shared pages that just fit in memory are read through a retirement, and then go back" {
  var machine = Machine.new(64, [(256, 0)])
  var parent = machine.swapped_table(64)
  var child = machine.fork(parent)
  machine.retire(0)
  machine.step(0, budget: 32)
  expect machine.read_all(edit parent) == numbers(0, 64)
  expect machine.read_all(edit child) == numbers(0, 64)
  while machine.step(0) > 0 {}
  machine.space.remove_device(0)
  expect machine.evict(edit parent) == 64 and machine.evict(edit child) == 64
  expect machine.ram.free_frames() == 0

  _ = machine.space.add_device(64, speed: 0)
  machine.relink(edit parent)
  machine.relink(edit child)
  expect machine.ram.free_frames() == 64 and machine.space.forwarded_slots() == 0
  expect machine.read_all(edit parent) == numbers(0, 64)
  expect machine.read_all(edit child) == numbers(0, 64)
}

test "a clean entry becomes private if its page is unshared and on no device" {
  var machine = Machine.new(1, [(1, 0)])
  var pages = machine.swapped_table(1, first: 7)
  pages[0].set_flags(5)
  _ = machine.read(edit pages, 0)
  machine.retire(0)
  machine.relink(edit pages)
  expect pages[0].is_clean() and machine.step(0) == 0
  if each(true, false) { _ = machine.space.add_device(1, speed: 0) }
  expect machine.relink(edit pages) == 0 and pages[0].is_private() and pages[0].flags() == 5
  expect machine.load(edit pages, 0) == 7 and machine.space.forwarded_slots() == 0
}

test "a shared batch goes back whole from its clean entries' frames, which they keep" {
  var machine = Machine.new(8, [(8, 0)])
  var parent = machine.swapped_table(8)
  var child = machine.fork(parent)
  machine.read_fault(edit parent, 0, limit: each(1, 5, 8))
  if each(true, false) {
    _ = machine.read_all(edit parent) + machine.read_all(edit child)
  }

  clean = parent.count(page => page.is_clean())
  frames = parent.map(page => page.frame())
  machine.empty(0)
  machine.space.remove_device(0)
  expect machine.relink(edit parent) == 0 and parent.all(page => not page.is_private())

  _ = machine.space.add_device(8, speed: 0)
  machine.relink(edit parent[..1])
  expect machine.traffic(1).writes == 1 and machine.space.info(1).pages == 8
  expect parent.map(page => page.frame()) == frames and machine.ram.free_frames() == 8 - clean
  machine.evict(edit parent)
  machine.evict(edit child)
  expect machine.ram.free_frames() == 8 and machine.traffic(1).writes == 1
  expect machine.read_all(edit child) == numbers(0, 8) and machine.traffic(1).reads == 1
}

test "a freed slot doesn't join a batch through the frame that it once had" {
  var machine = Machine.new(2, [(2, 0)])
  var parent = machine.swapped_table(2)
  _ = machine.fork(parent[..1])
  machine.empty(0)
  _ = machine.space.add_device(4, speed: 0)
  machine.write(edit parent, 1, 9)
  machine.evict(edit parent)
  _ = machine.read(edit parent, 1)
  _ = machine.fork(parent[1..])
  machine.relink(edit parent)
  expect machine.space.info(1).pages == 2 and machine.read_all(edit parent) == [0, 9]
}

test "batches whose clean entries are consecutive go back in one request" {
  var machine = Machine.new(4, [(4, 0)])
  var parent = machine.batched_table(List.filled(4, 1))
  _ = machine.fork(parent)
  _ = machine.read_all(edit parent)
  machine.empty(0)
  _ = machine.space.add_device(4, speed: 0)
  machine.relink(edit parent)
  expect machine.space.info(1).pages == 4 and machine.traffic(1).writes == 1
}
