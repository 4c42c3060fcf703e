import sim
import swapspace { DeviceInfo, Traffic, max_devices }
import ./helpers { Machine, devices_of, numbers }

test "a device is emptied within each step's budget, and its pages are still found" {
  var machine = Machine.new(100, [(100, 9), (100, 1)])
  var pages = machine.swapped_table(100)
  machine.retire(0)
  expect machine.step(0, budget: 30) == 70 and machine.step(0, budget: 30) == 40

  // One of these has been moved, and the other hasn't.
  expect machine.load(edit pages, 5) == 5 and machine.load(edit pages, 95) == 95
  while machine.step(0, budget: 30) > 0 {}
  reads = machine.traffic(0).reads
  expect machine.load_all(edit pages) == numbers(0, 100)
  expect machine.traffic(0).reads == reads and machine.space.info(0).used_slots == 0
}

test "a retiring device takes no pages, and its own go to the fastest of the rest" {
  var machine = Machine.new(8, [(8, 9), (8, 1), (3, 5)])
  _ = machine.swapped_table(4)
  machine.retire(0)
  expect devices_of(machine.swapped_table(1)) == [2]
  expect machine.step(0) == 0
  expect machine.space.info(2).pages == 3 and machine.space.info(1).pages == 2
}

test "retirement is refused when the pages are one too many, and then nothing changes" {
  var machine = Machine.new(4, [(8, 9), (3, 1)])
  var pages = machine.swapped_table(4)
  _ = machine.resident_table(4)
  expect machine.retire(0) fails :pages_wont_fit
  expect not machine.space.info(0).is_retiring and machine.space.room() == 7
  machine.discard(edit pages[..1])
  expect machine.retire(0) succeeds
}

test "the room that a retirement needs goes to neither an eviction nor another retirement" {
  var machine = Machine.new(4, [(3, 9), (2, 5), (2, 1)])
  _ = machine.swapped_table(3)
  var resident = machine.resident_table(4)
  machine.retire(0)
  expect machine.space.room() == 1
  expect machine.evict(edit resident[..2]) fails :swap_full
  expect machine.retire(2) fails :pages_wont_fit
}

test "a shared page is moved once, and keeps its sharers" {
  var machine = Machine.new(1, [(1, 9), (1, 1)])
  var parent = machine.swapped_table(1, first: 7)
  var children = List.filled_by(300, _ => machine.fork(parent))
  machine.empty(0)
  children.push(machine.fork(parent))
  expect devices_of(children[300]) == [1] and machine.space.sharers(parent[0]) == 302
  expect machine.traffic(1).pages_written == 1
  for edit child in children { machine.discard(edit child) }
  expect machine.space.room() == 0 and machine.load(edit parent, 0) == 7
  expect machine.space.room() == 1
}

test "neighbors that have been moved twice still come back in one read" {
  var machine = Machine.new(40, [(128, 9), (128, 5), (128, 1)])
  _ = machine.swapped_table(40)
  var pages = machine.swapped_table(40)
  machine.empty(0)
  machine.empty(1)
  expect machine.fault(edit pages, 20, limit: 64) == 40
  expect machine.load_all(edit pages) == numbers(0, 40)
  expect machine.traffic(2).reads == 1
}

test "a step does little work even where there are no pages" {
  var machine = Machine.new(641, [(1000, 9), (1, 1)])
  var pages = machine.swapped_table(641)
  machine.discard(edit pages[..640])
  machine.retire(0)
  expect machine.step(0, budget: 10) == 1 and machine.step(0, budget: 10) == 0
}

test "retirement's calls are refused out of order" {
  var machine = Machine.new(1, [(1, 0)])
  expect machine.retire(1) fails :no_such_device
  expect machine.step(1) fails :no_such_device
  expect machine.step(0) fails :not_retiring
  machine.empty(0)
  expect machine.retire(0) fails :already_retiring
  expect machine.step(0) == 0
}

test "a device can be removed once it's empty, and not before" {
  var machine = Machine.new(4, [(4, 9), (2, 1)])
  var pages = machine.swapped_table(4)
  expect machine.space.remove_device(0) fails :not_retiring
  machine.retire(0)
  machine.step(0, budget: 1)
  expect machine.space.remove_device(0) fails :not_empty
  expect machine.step(0) == 0
  machine.space.remove_device(0)
  expect machine.space.info(0) fails :no_such_device
  expect machine.load_all(edit pages) == numbers(0, 4)
}

test "a removed device's number isn't reused while an entry names it" {
  var machine = Machine.new(1, [(1, 9), (1, 1)])
  var pages = machine.swapped_table(1, first: 7)
  machine.empty(0)
  machine.space.remove_device(0)
  expect machine.space.add_device(1, speed: 9) == 2
  expect machine.load(edit pages, 0) == 7
  expect machine.space.add_device(1, speed: 9) == 0
}

test "a page that's moved to the last device isn't mistaken for a parked one" {
  var machine = Machine.new(2, List.filled_by(max_devices, number => (1, number)))
  var first = machine.swapped_table(1, first: 6), second = machine.swapped_table(1, first: 7)
  expect devices_of(first) == [254] and devices_of(second) == [253]
  machine.discard(edit first)
  machine.empty(253)
  machine.relink(edit second)
  expect devices_of(second) == [254] and machine.load(edit second, 0) == 7
}

test "a page is found after moving through every device, and then their numbers are free" {
  var machine = Machine.new(1, [(1, 0)])
  var pages = machine.swapped_table(1, first: 7)
  for number in 0..max_devices - 1 {
    _ = machine.space.add_device(1, speed: 0)
    machine.empty(u8(number))
    machine.space.remove_device(u8(number))
  }

  expect machine.space.add_device(1, speed: 0) fails :too_many_devices
  expect machine.load(edit pages, 0) == 7 and machine.space.forwarded_slots() == 0
  expect machine.space.add_device(1, speed: 0) == 0
}

test "a device's report is right in the middle of its retirement" {
  var machine = Machine.new(5, [(8, 9), (8, 1)])
  _ = machine.swapped_table(5)
  machine.retire(0)
  machine.step(0, budget: 2)
  traffic = Traffic { reads: 1, pages_read: 2, writes: 1, pages_written: 5 }
  expect machine.space.info(0)
    == DeviceInfo { speed: 9, is_retiring: true, slots: 8, used_slots: 5, pages: 3, traffic }
}

test "no step copies the forwarding addresses" {
  var machine = Machine.new(6400, [(6400, 9), (6400, 1)])
  _ = machine.swapped_table(6400)
  machine.retire(0)

  // Each step allocates the 256 bytes of a cluster on the other disk. The addresses take 32,000.
  for _ in 0..100 {
    expect sim.bytes_allocated(() => { _ = machine.step(0) }) < 1000
  }
}
