import ./helpers { Machine, devices_of, numbers }

test "neighbors that left together come back in one read, from any of them" {
  var machine = Machine.new(64, [(256, 0)])
  _ = machine.swapped_table(5)
  var pages = machine.swapped_table(64)
  expect machine.space.fault(edit machine.ram, edit pages, each(0, 30, 63)) == 64
  expect machine.load_all(edit pages) == numbers(0, 64)
  expect machine.traffic(0).reads == 1
}

test "neighbors that have been moved and not relinked come back in one read" {
  var machine = Machine.new(64, [(64, 9), (64, 1)])
  var pages = machine.swapped_table(64)
  machine.empty(0)
  expect machine.fault(edit pages, each(0, 30, 63), limit: 64) == 64
  expect machine.load_all(edit pages) == numbers(0, 64)
}

test "neighbors that left one after another come back in one read" {
  var machine = Machine.new(16, [(256, 0)])
  var pages = machine.batched_table(List.filled(16, 1))
  expect machine.space.fault(edit machine.ram, edit pages, 0) == 16
}

test "a fault's limit goes to later pages first" {
  var machine = Machine.new(6, [(8, 0)])
  var pages = machine.swapped_table(6)
  expect machine.fault(edit pages, 3, limit: 4) == 4
  expect devices_of(pages) == [0, 0, -1, -1, -1, -1]
}

test "the last free frames go to the page that's needed, and then to its neighbors" {
  var machine = Machine.new(6, [(8, 0)])
  var pages = machine.swapped_table(6)
  _ = machine.resident_table(4)
  expect machine.fault(edit pages, 2, limit: 64) == 2
  expect devices_of(pages) == [0, 0, -1, -1, 0, 0]
}

test "a read stops at another device's slot, though its offset is the next one" {
  var machine = Machine.new(4, [(1, 1), (4, 0)])
  var pages = machine.swapped_table(3)
  pages.swap(1, 2)
  expect machine.fault(edit pages, 0, limit: 64) == 1
  expect machine.load_all(edit pages) == [0, 2, 1]
}

test "a read stays in its cluster" {
  var machine = Machine.new(192, [(192, 0)])
  var pages = machine.swapped_table(192)
  expect machine.fault(edit pages, 100, limit: 1000) == 64
  expect machine.load_all(edit pages) == numbers(0, 192)
}

type Batch = Int where 1 <= it <= 64

// How pages get to the next device, which already has some others.
data Trip { is_through_memory: Bool, others: Batch }

test "neighbors come back in one read, wherever they've been" (size: Batch, trips: [Trip; 3]) {
  var machine = Machine.new(320, [(320, 0)])
  var parent = machine.swapped_table(size)
  var child = machine.fork(parent), others = machine.swapped_table(0), device: u8 = 0
  for trip in trips[..each(1..4)] {
    machine.discard(edit others)
    machine.retire(device)
    while trip.is_through_memory and machine.step(device) > 0 {}
    next = machine.space.add_device(320, speed: 0)
    others = machine.swapped_table(trip.others)
    while machine.step(device) > 0 {}
    machine.relink(edit parent)
    device = next
  }

  expect machine.fault(edit parent, 0, limit: 64) == size
  expect machine.fault(edit child, size - 1, limit: 64) == size
  expect machine.load_all(edit parent) == numbers(0, size)
  expect machine.load_all(edit child) == numbers(0, size)
}
