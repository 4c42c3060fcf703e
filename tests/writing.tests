import swapspace { Memory }
import ./helpers { Machine, numbers }

test "three sharers end up with their own pages, in two frames" {
  var machine = Machine.new(2, [(64, 0)])
  var p = machine.swapped_table(1, first: 'a')
  var q = machine.fork(p), r = machine.fork(p), other = machine.resident_table(1)
  expect machine.read(edit p, 0) == 'a' and machine.read(edit q, 0) == 'a'
  expect machine.traffic(0).reads == 1
  shared = q[0].frame()
  expect machine.make_private(edit p[0]) fails :out_of_memory
  expect p[0].is_clean() and p[0].frame() == shared and machine.space.sharers(p[0]) == 3

  machine.discard(edit other)
  machine.write(edit p, 0, 'b')
  expect p[0].frame() != shared and machine.read(edit q, 0) == 'a'
  machine.write(edit q, 0, 'c')
  expect q[0].is_private() and q[0].frame() == shared and machine.space.sharers(r[0]) == 1
  machine.evict(edit p)
  machine.evict(edit q)
  expect machine.space.info(0).used_slots == 3

  var values = List<Int>(), tables = [p, q, r]
  for edit pages in tables {
    values.push(machine.read(edit pages, 0))
    machine.discard(edit pages)
  }

  expect values == ['b', 'c', 'a']
  expect machine.space.info(0).used_slots == 0 and machine.ram.free_frames() == 2
}

test "an unshared page that's made private keeps its frame and flags, and frees its slot" {
  var machine = Machine.new(1, [(1, 0)])
  var pages = machine.swapped_table(1, first: 7)
  pages[0].set_flags(5)
  expect machine.read(edit pages, 0) == 7 and machine.space.room() == 0
  machine.write(edit pages, 0, 8)
  expect pages[0].flags() == 5 and machine.space.room() == 1
  machine.evict(edit pages)
  expect machine.read(edit pages, 0) == 8
}

test "a fault for writing copies a page that's in memory alone, with no device read" {
  var machine = Machine.new(100, [(100, 0)])
  var parent = machine.swapped_table(16)
  var child = machine.fork(parent)
  machine.read_fault(edit child, 5, limit: 1)
  expect machine.read_fault(edit parent, 0, limit: 64) == 16
  expect machine.traffic(0).reads == 2 and machine.ram.free_frames() == 100 - 16

  expect machine.fault(edit child, 9, limit: 64) == 1 and child[9].is_private()
  expect machine.traffic(0).reads == 2 and machine.ram.free_frames() == 100 - 17
  expect machine.load(edit child, 9) == 9 and machine.space.sharers(parent[9]) == 1
}

test "a fault for writing fails if there's no frame to copy a page that's in memory" {
  var machine = Machine.new(1, [(1, 0)])
  var parent = machine.swapped_table(1)
  var child = machine.fork(parent)
  _ = machine.read(edit parent, 0)
  expect machine.write(edit child, 0, 1) fails :out_of_memory
  expect child[0].is_swapped() and machine.space.sharers(child[0]) == 2
}

test "a fault for writing gives its neighbors private copies, even those that are in memory" {
  var machine = Machine.new(5, [(4, 0)])
  var parent = machine.swapped_table(4)
  var child = machine.fork(parent)
  machine.read_fault(edit child, 2, limit: 1)
  expect machine.fault(edit parent, 0, limit: 64) == 4 and parent.all(page => page.is_private())
  expect machine.load_all(edit parent) == numbers(0, 4) and parent[2].frame() != child[2].frame()
}

test "a fault for writing stops at a resident neighbor, clean or private" {
  var machine = Machine.new(100, [(64, 0)])
  var pages = machine.swapped_table(16)
  machine.read_fault(edit pages, 8, limit: 1)
  if each(false, true) { machine.make_private(edit pages[8]) }
  expect machine.fault(edit pages, 0, limit: 64) == 8
}
