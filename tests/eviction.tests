import swapspace { Entry, Memory, Slot, SwapSpace, max_devices }
import ./helpers { Machine, devices_of, numbers }

test "a page comes back with its bytes and its flags, and its slot is freed" {
  var machine = Machine.new(4, [(8, 0)])
  var pages = machine.resident_table(4, first: 10)
  pages[2].set_flags(0x155)
  machine.evict(edit pages)
  expect machine.ram.free_frames() == 4 and machine.space.room() == 4
  expect pages[2].slot() == Slot { device: 0, offset: 2 } and pages[2].flags() == 0x155
  expect machine.load_all(edit pages) == numbers(10, 14)
  expect pages[2].flags() == 0x155 and machine.space.room() == 8
}

test "a slower device only gets what the faster ones can't hold" {
  var machine = Machine.new(8, [(9, -5), (2, 100), (3, 10)])
  var pages = machine.swapped_table(7)
  expect devices_of(pages) == [1, 1, 2, 2, 2, 0, 0]

  // One free slot on the fastest device is used, even though that splits a pair.
  _ = machine.load(edit pages, 0)
  expect devices_of(machine.swapped_table(2)) == [1, 0]
}

test "of two devices with one speed, the one that keeps neighbors together is chosen" {
  var machine = Machine.new(8, [(3, 1), (8, 1)])
  expect devices_of(machine.swapped_table(4)) == [1, 1, 1, 1]
  expect devices_of(machine.swapped_table(2)) == [0, 0]
}

test "an eviction passes over entries that aren't resident" {
  var machine = Machine.new(8, [(8, 0)])
  var pages = machine.resident_table(4)
  pages.insert(2, Entry.empty())
  machine.evict(edit pages[..1])
  expect machine.space.evict(edit machine.ram, edit pages) == 3
  expect devices_of(pages) == [0, 0, -1, 0, 0] and machine.space.room() == 4
}

test "an eviction takes one write for each 64 neighbors" {
  var machine = Machine.new(200, [(1000, 0)])
  _ = machine.swapped_table(200)
  expect machine.traffic(0).writes == 4
}

test "an eviction that doesn't fit changes nothing" {
  var machine = Machine.new(4, [(2, 0), (1, 1)])
  var pages = machine.resident_table(4)
  expect machine.evict(edit pages) fails :swap_full
  expect pages.all(page => page.is_resident()) and machine.space.room() == 3
}

test "with no device, an eviction is only refused if it has a page to write" {
  var machine = Machine.new(4, []), pages = Entry.empty_table(4)
  expect machine.space.room() == 0
  expect machine.evict(edit pages) == 0 and machine.regroup(edit pages) == 0
  expect machine.relink(edit pages) == 0

  pages[1] = machine.new_page(7)
  expect machine.evict(edit pages) fails :swap_full
  expect machine.regroup(edit pages) fails :swap_full
  expect pages[1].is_private()
}

test "a fault with no free frame leaves the page where it is" {
  var machine = Machine.new(1, [(2, 0)])
  var first = machine.swapped_table(1, first: 7), second = machine.resident_table(1)
  expect machine.load(edit first, 0) fails :out_of_memory
  machine.evict(edit second)
  expect machine.load(edit first, 0) == 7
}

test "devices are refused once their numbers run out" {
  var space = SwapSpace.new()
  expect space.info(0) fails :no_such_device
  for number in 0..max_devices { expect space.add_device(1, speed: 0) == number }
  expect space.add_device(1, speed: 0) fails :too_many_devices
}
