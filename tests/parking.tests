import swapspace { Memory }
import ./helpers { Machine, devices_of, numbers }

test "memory takes just the pages that the other devices can't" {
  var machine = Machine.new(10, [(10, 9), (6, 1)])
  var pages = machine.swapped_table(10)
  machine.retire(0)
  expect machine.space.borrowed_frames() == 4 and machine.ram.free_frames() == 6
  expect machine.step(0) == 0 and machine.space.info(1).pages == 6
  expect machine.load_all(edit pages) == numbers(0, 10)
  expect machine.space.borrowed_frames() == 0
}

test "retirement is accepted when the pages fit exactly, and refused with one frame less" {
  var machine = Machine.new(10, [(10, 9), (6, 1)])
  _ = machine.swapped_table(10)
  var resident = machine.resident_table(7)
  expect machine.retire(0) fails :pages_wont_fit
  expect machine.ram.free_frames() == 3 and not machine.space.info(0).is_retiring
  machine.discard(edit resident[..1])
  machine.empty(0)
  expect machine.ram.free_frames() == 0
}

test "a program keeps running when a retirement has borrowed every free frame" {
  var machine = Machine.new(4, [(4, 0)])
  var pages = machine.swapped_table(4)
  machine.retire(0)
  expect machine.ram.free_frames() == 0 and machine.step(0, budget: 2) == 2
  expect machine.load_all(edit pages) == numbers(0, 4)
  expect machine.step(0) == 0 and machine.space.borrowed_frames() == 0
}

test "a copy of a shared page never takes a frame that a retirement needs" {
  var machine = Machine.new(1, [(1, 0)])
  var parent = machine.swapped_table(1, first: 7)
  var child = machine.fork(parent)
  machine.retire(0)
  expect machine.load(edit child, 0) fails :out_of_memory
  expect machine.step(0) == 0
  expect machine.load(edit child, 0) fails :out_of_memory
  machine.discard(edit parent)
  expect machine.load(edit child, 0) == 7
}

test "frames are given back when pages are discarded or a device is added" {
  var machine = Machine.new(10, [(10, 0)])
  var pages = machine.swapped_table(10)
  machine.retire(0)
  machine.step(0, budget: 2)
  machine.discard(edit pages[1..3])
  expect machine.ram.free_frames() == 2
  _ = machine.space.add_device(5, speed: 0)
  machine.step(0, budget: 1)
  expect machine.ram.free_frames() == 3
  machine.step(0, budget: 5)
  expect machine.ram.free_frames() == 7
}

test "a shared page and its neighbors can have the frames that a new device made spare" {
  var machine = Machine.new(200, [(200, 0)])
  var parent = machine.swapped_table(200)
  _ = machine.fork(parent)
  machine.retire(0)
  _ = machine.space.add_device(200, speed: 0)
  expect machine.fault(edit parent, 0, limit: 64) == 64
}

test "a fault gives back the frames that were reserved for the pages that it brings" {
  var machine = Machine.new(10, [(4, 0)])
  var pages = machine.swapped_table(4)
  machine.retire(0)
  expect machine.fault(edit pages, 0, limit: 3) == 3
  expect machine.space.borrowed_frames() == 1 and machine.ram.free_frames() == 6
}

test "a read doesn't reach back to a neighbor that has been parked" {
  var machine = Machine.new(16, [(8, 0)])
  var pages = machine.swapped_table(8)
  machine.retire(0)
  machine.step(0, budget: 3)
  expect machine.fault(edit pages, 5, limit: 64) == 5
  expect devices_of(pages[..4]) == [0, 0, 0, -1]
  expect machine.load_all(edit pages) == numbers(0, 8) and machine.ram.free_frames() == 8
}

test "a step stays small when a new device has made every reserved frame spare" {
  var machine = Machine.new(1000, [(1000, 0)])
  _ = machine.swapped_table(1000)
  machine.retire(0)
  _ = machine.space.add_device(1000, speed: 0)
  expect machine.step(0, budget: 1) == 999 and machine.ram.free_frames() == 1
  while machine.step(0) > 0 {}
  expect machine.ram.free_frames() == 1000
}

test "of two retirements, the one that steps first gets the free slots, and the other the frames" {
  var machine = Machine.new(16, [(8, 9), (8, 5), (10, 1)])
  var pages = machine.swapped_table(16)
  machine.retire(0)
  expect machine.space.borrowed_frames() == 0
  machine.retire(1)
  expect machine.space.borrowed_frames() == 6
  expect machine.step(1) == 0 and machine.space.info(2).pages == 8
  expect machine.step(0) == 0 and machine.space.info(2).pages == 10
  expect machine.relink(edit pages) == 6
  expect numbers(0, 16).filter(at => pages[at].is_private()) == numbers(2, 8)
}

test "the last sharer of a parked page gets its frame, and frees the removed device's number" {
  var machine = Machine.new(4, [(1, 0)])
  var parent = machine.swapped_table(1, first: 7)
  var child = machine.fork(parent)
  machine.empty(0)
  machine.space.remove_device(0)
  machine.fault(edit parent, 0, limit: 64)
  expect machine.ram.free_frames() == 2 and machine.space.borrowed_frames() == 1
  machine.fault(edit child, 0, limit: 64)
  expect machine.ram.free_frames() == 2 and machine.space.borrowed_frames() == 0
  expect machine.load(edit parent, 0) == 7 and machine.load(edit child, 0) == 7
  expect machine.space.add_device(1, speed: 0) == 0
}
