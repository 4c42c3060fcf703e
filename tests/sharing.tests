import swapspace { Memory }
import ./helpers { Machine, numbers }

test "a slot isn't reused until its last sharer has let go" {
  var machine = Machine.new(4, [(1, 0)])
  var parent = machine.swapped_table(1, first: 7)
  var child = machine.fork(parent), grandchild = machine.fork(child)
  var other = machine.resident_table(1)
  expect machine.space.sharers(parent[0]) == 3

  expect machine.load(edit parent, 0) == 7
  machine.discard(edit child)
  expect machine.evict(edit other) fails :swap_full
  expect machine.load(edit grandchild, 0) == 7
  expect machine.evict(edit other) succeeds
}

test "each sharer gets its own frame" {
  var machine = Machine.new(2, [(1, 0)])
  var parent = machine.swapped_table(1)
  var child = machine.fork(parent)
  expect machine.load_all(edit parent) == machine.load_all(edit child)
  expect parent[0].frame() != child[0].frame()
}

test "a thousand processes can share pages" {
  var machine = Machine.new(3, [(3, 0)])
  var parent = machine.swapped_table(3)
  var children = List.filled_by(1000, _ => machine.fork(parent))
  expect machine.space.sharers(parent[1]) == 1001
  for edit child in children { machine.discard(edit child) }
  expect machine.space.room() == 0 and machine.load_all(edit parent) == numbers(0, 3)
  expect machine.space.room() == 3
}

test "discarding frees frames and slots, and doing it twice is harmless" {
  var machine = Machine.new(100, [(100, 0)])
  var pages = machine.resident_table(100)
  machine.evict(edit pages[10..90])
  for _ in 0..2 { machine.discard(edit pages) }
  expect pages.all(page => page.bits == 0)
  expect machine.ram.free_frames() == 100 and machine.space.room() == 100
  expect machine.traffic(0).reads == 0
}
