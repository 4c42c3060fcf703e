import swapspace { Memory }
import ./helpers { Machine, numbers }

test "a page's readers share one frame and one device read, and keep their flags and the slot" {
  var machine = Machine.new(1, [(1, 0)])
  var parent = machine.swapped_table(1, first: 7)
  var child = machine.fork(parent)
  parent[0].set_flags(5)
  child[0].set_flags(6)
  expect machine.read(edit parent, 0) == 7 and machine.read(edit child, 0) == 7
  expect parent[0].is_clean() and child[0].is_clean() and parent[0].frame() == child[0].frame()
  expect parent[0].flags() == 5 and child[0].flags() == 6
  expect machine.traffic(0).reads == 1 and machine.space.room() == 0

  expect machine.evict(edit parent) == 1 and machine.ram.free_frames() == 0
  expect machine.evict(edit child) == 1 and machine.ram.free_frames() == 1
  expect parent[0].flags() == 5 and child[0].flags() == 6 and machine.traffic(0).writes == 1
}

test "a read with no frame for it fails, and leaves the entry swapped" {
  var machine = Machine.new(1, [(1, 0)])
  var pages = machine.swapped_table(1)
  _ = machine.resident_table(1)
  expect machine.read(edit pages, 0) fails :out_of_memory
  expect pages[0].is_swapped() and machine.traffic(0).reads == 0
}

test "clean entries are shared, counted and discarded" {
  var machine = Machine.new(2, [(2, 0)])
  var parent = machine.swapped_table(2)
  var away = machine.fork(parent)
  expect machine.read_all(edit parent) == numbers(0, 2)
  parent[1].set_flags(9)
  var children = List.filled_by(300, _ => machine.fork(parent))
  expect children.all(child => child[1].is_clean() and child[1].frame() == parent[1].frame())
  expect children[0][1].flags() == 9
  expect machine.space.sharers(parent[0]) == 302 and machine.space.sharers(away[0]) == 302

  for edit child in children { machine.discard(edit child) }
  expect machine.space.sharers(parent[0]) == 2 and machine.ram.free_frames() == 0
  machine.discard(edit away[..1])
  machine.discard(edit parent)
  expect machine.ram.free_frames() == 2 and machine.space.room() == 1
  expect machine.read(edit away, 1) == 1
}

test "one eviction writes its private pages and drops its clean ones" {
  var machine = Machine.new(3, [(3, 0)])
  var pages = machine.resident_table(3)
  machine.evict(edit pages[1..2])
  expect machine.read(edit pages, 1) == 1
  expect machine.evict(edit pages) == 3 and machine.traffic(0).pages_written == 3
  expect machine.ram.free_frames() == 3 and machine.read_all(edit pages) == numbers(0, 3)
}
