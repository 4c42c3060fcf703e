import swapspace { Entry }
import ./helpers { Machine, devices_of, numbers }

fn Machine.add_fast(edit self) -> u8 { @space.add_device(64, speed: 9) }

// Brings back some pages that hold `first`, `first + 1` and so on, and counts the faults.
fn Machine.faults_for(edit self, edit entries: [Entry], first: Int = 0) -> Int {
  var faults = 0
  while entries.find_where(entry => entry.is_swapped()) is some(at) {
    @fault(edit entries, at, limit: 64)
    faults += 1
  }

  expect @load_all(edit entries) == numbers(first, first + entries.size)
  faults
}

test "two batches that lie side by side each get a gap, whatever had their slots before" {
  var machine = Machine.new(256, [])
  machine.add_worn()
  fast = machine.add_fast()
  var earlier = machine.batched_table(List.filled(each(0, 64), 1))
  machine.discard(edit earlier)

  var a = machine.swapped_table(32), b = machine.swapped_table(32, first: 100)
  machine.empty(fast)
  expect machine.faults_for(edit a) == 1
  expect machine.faults_for(edit b, first: 100) == 1
}

test "a step stops short of its budget to keep a batch whole" {
  var machine = Machine.new(256, [(64, 9), (128, 1)])
  var a = machine.swapped_table(32), b = machine.swapped_table(32, first: 100)
  machine.retire(0)
  expect machine.step(0, budget: 40) == 32
  _ = machine.swapped_table(1)
  expect machine.step(0, budget: 40) == 0
  expect machine.faults_for(edit a) == 1
  expect machine.faults_for(edit b, first: 100) == 1
}

test "two parked batches of one table each get a gap when it's relinked" {
  var machine = Machine.new(256, [(64, 9)])
  var parent = machine.batched_table([32, 32])
  _ = machine.fork(parent)
  machine.empty(0)
  machine.space.remove_device(0)
  machine.add_worn()
  machine.relink(edit parent)
  expect machine.faults_for(edit parent[..32]) == 1
  expect machine.faults_for(edit parent[32..], first: 32) == 1
}

test "pages that fill a hole in a batch are one batch, and each side of the hole is another" {
  var machine = Machine.new(256, [])
  machine.add_worn(slots: 192, gap: 30)
  fast = machine.add_fast()
  var a = machine.swapped_table(64)
  machine.discard(edit a[20..44])
  var b = machine.swapped_table(24, first: 100)
  machine.empty(fast)
  expect machine.faults_for(edit a[..20]) == 1
  expect machine.faults_for(edit b, first: 100) == 1
  expect machine.faults_for(edit a[44..], first: 44) == 1
}

test "batches that lie side by side move in one request if one gap holds them" {
  var machine = Machine.new(256, [(64, 9), (128, 1)])
  var pages = machine.batched_table(List.filled(64, 1))
  machine.empty(0)
  expect machine.traffic(0).reads == 1 and machine.traffic(1).writes == 1
  expect machine.faults_for(edit pages) == 1
}

test "a batch is parted to fill a faster device" {
  var machine = Machine.new(256, [(64, 9), (8, 5), (128, 1)])
  var pages = machine.swapped_table(32)
  machine.empty(0)
  machine.relink(edit pages)
  expect devices_of(pages) == List.filled(8, 1) + List.filled(24, 2)
}

test "a parked batch stays whole when the first table to be relinked lacks one of its pages" {
  var machine = Machine.new(256, [(64, 9)])
  var tables = machine.swapped_table(32)
  for _ in 0..2 { tables.append(machine.fork(tables[..32])) }
  machine.discard(edit tables[each(0, 10, 31)..][..1])
  machine.empty(0)
  machine.add_worn()
  machine.relink(edit tables)
  expect machine.faults_for(edit tables[64..]) == 1
}

test "a parked batch stays whole when its table is relinked a piece at a time" {
  var machine = Machine.new(256, [(64, 9)])
  var parent = machine.swapped_table(32)
  _ = machine.fork(parent)
  machine.empty(0)
  machine.add_worn()
  machine.relink(edit parent[..16])
  _ = machine.swapped_table(1)
  machine.relink(edit parent[16..])
  expect machine.faults_for(edit parent) == 1
}

test "a parked batch doesn't lose its room to one that comes later in the table" {
  var machine = Machine.new(256, [(64, 9)])
  var parent = machine.batched_table([2, 2, 2])
  var child = [0, 4, 2, 1, 5, 3].map(at => machine.space.share(parent[at]))
  machine.empty(0)
  _ = machine.space.add_device(5, speed: 1)
  machine.relink(edit child)
  expect machine.faults_for(edit parent[4..], first: 4) == 1
}

test "a batch that was parked in pieces is one batch for each" {
  var machine = Machine.new(256, [(64, 9)])
  var parent = machine.swapped_table(64)
  _ = machine.fork(parent)
  machine.retire(0)
  while machine.step(0, budget: 32) > 0 {}
  machine.add_worn()
  machine.relink(edit parent)
  expect machine.faults_for(edit parent[..32]) == 1
  expect machine.faults_for(edit parent[32..], first: 32) == 1
}

test "parked batches that lie side by side go back in one request if one gap holds them" {
  var machine = Machine.new(256, [(64, 9)])
  var parent = machine.batched_table(List.filled(64, 1))
  _ = machine.fork(parent)
  machine.empty(0)
  device = machine.space.add_device(128, speed: 1)
  machine.relink(edit parent)
  expect machine.traffic(device).writes == 1 and machine.faults_for(edit parent) == 1
}

test "a parked batch that fits no gap goes back in large pieces, whatever the table's order" {
  var machine = Machine.new(256, [(64, 9)])
  var parent = machine.swapped_table(64)
  var child = machine.fork(parent)
  if each(false, true) { child.reverse() }
  machine.empty(0)
  worn = machine.add_worn()
  writes = machine.traffic(worn).writes
  machine.relink(edit child)
  expect machine.traffic(worn).writes == writes + 2
  expect machine.faults_for(edit parent) == 2
}

test "of several devices with one speed, a batch moves to the first that keeps it whole" {
  var machine = Machine.new(64, [(64, 9), (4, 1), (16, 1), (16, 1)])
  _ = machine.swapped_table(8)
  machine.retire(0)
  expect machine.step(0) == 0
  expect machine.space.info(2).pages == 8 and machine.traffic(2).writes == 1
}
