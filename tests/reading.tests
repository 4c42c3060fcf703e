import swapspace { Memory }
import ./helpers { Machine, numbers }

test "a page's readers share one frame and one device read, and keep their flags and the slot" {
  var machine = Machine.new(1, [(1, 0)])
  var parent = machine.swapped_table(1, first: 7)
  var child = machine.fork(parent)
  parent[0].set_flags(5)
  child[0].set_flags(6)
  expect machine.read(edit parent, 0) == 7 and machine.read(edit child, 0) == 7
  expect parent[0].is_clean() and child[0].is_clean() and parent[0].frame() == child[0].frame()
  expect parent[0].flags() == 5 and child[0].flags() == 6
  expect machine.traffic(0).reads == 1 and machine.space.room() == 0

  expect machine.evict(edit parent) == 1 and machine.ram.free_frames() == 0
  expect machine.evict(edit child) == 1 and machine.ram.free_frames() == 1
  expect parent[0].flags() == 5 and child[0].flags() == 6 and machine.traffic(0).writes == 1
}

test "a read with no frame for it fails, and leaves the entry swapped" {
  var machine = Machine.new(1, [(1, 0)])
  var pages = machine.swapped_table(1)
  _ = machine.resident_table(1)
  expect machine.read(edit pages, 0) fails :out_of_memory
  expect pages[0].is_swapped() and machine.traffic(0).reads == 0
}

test "clean entries are shared, counted and discarded" {
  var machine = Machine.new(2, [(2, 0)])
  var parent = machine.swapped_table(2)
  var away = machine.fork(parent)
  expect machine.read_all(edit parent) == numbers(0, 2)
  parent[1].set_flags(9)
  var children = List.filled_by(300, _ => machine.fork(parent))
  expect children.all(child => child[1].is_clean() and child[1].frame() == parent[1].frame())
  expect children[0][1].flags() == 9
  expect machine.space.sharers(parent[0]) == 302 and machine.space.sharers(away[0]) == 302

  for edit child in children { machine.discard(edit child) }
  expect machine.space.sharers(parent[0]) == 2 and machine.ram.free_frames() == 0
  machine.discard(edit away[..1])
  machine.discard(edit parent)
  expect machine.ram.free_frames() == 2 and machine.space.room() == 1
  expect machine.read(edit away, 1) == 1
}

test "one eviction writes its private pages and drops its clean ones" {
  var machine = Machine.new(3, [(3, 0)])
  var pages = machine.resident_table(3)
  machine.evict(edit pages[1..2])
  expect machine.read(edit pages, 1) == 1
  expect machine.evict(edit pages) == 3 and machine.traffic(0).pages_written == 3
  expect machine.ram.free_frames() == 3 and machine.read_all(edit pages) == numbers(0, 3)
}

test "eight tables read 256 shared pages in 256 frames, and evicting them writes nothing" {
  var machine = Machine.new(1000, [(1000, 0)])
  first = machine.swapped_table(256)
  var tables = List.filled_by(7, _ => machine.fork(first))
  tables.push(first)
  for edit pages in tables { expect machine.read_all(edit pages) == numbers(0, 256) }
  expect machine.ram.free_frames() == 1000 - 256 and machine.traffic(0).reads == 4
  expect tables.all(pages => pages.all(page => machine.space.sharers(page) == 8))

  for edit pages in tables[..7] { expect machine.evict(edit pages) == 256 }
  expect machine.ram.free_frames() == 1000 - 256
  machine.evict(edit tables[7])
  expect machine.ram.free_frames() == 1000
  expect machine.traffic(0).pages_written == 256 and machine.space.info(0).used_slots == 256
}

test "clean pages are evicted from a full device, but not along with a private one" {
  var machine = Machine.new(9, [(8, 0)])
  var pages = machine.swapped_table(8)
  expect machine.read_all(edit pages) == numbers(0, 8) and machine.space.room() == 0
  pages.insert(each(0, 4, 8), machine.new_page(99))
  before = pages.map(page => page.bits)
  expect machine.evict(edit pages) fails :swap_full
  expect pages.map(page => page.bits) == before and machine.ram.free_frames() == 0

  pages.retain(page => page.is_clean())
  expect machine.evict(edit pages) == 8 and machine.traffic(0).writes == 1
  expect machine.read_all(edit pages) == numbers(0, 8) and machine.traffic(0).reads == 2
}

test "a neighbor that's in memory needs no frame, and doesn't end the read" {
  var machine = Machine.new(16, [(16, 0)])
  var parent = machine.swapped_table(16)
  var child = machine.fork(parent)
  expect machine.read_fault(edit child, 5, limit: 1) == 1
  expect machine.read_fault(edit parent, each(0, 9, 15), limit: 64) == 16
  expect parent[5].frame() == child[5].frame() and parent.all(page => page.is_clean())
  expect machine.read_all(edit parent) == numbers(0, 16) and machine.traffic(0).reads == 2

  // A page that's in memory brings no neighbors.
  expect machine.read_fault(edit child, 0, limit: 64) == 1 and child[1].is_swapped()
}

test "a neighbor whose entry is clean already doesn't end the read, and isn't counted" {
  var machine = Machine.new(16, [(16, 0)])
  var pages = machine.swapped_table(16)
  machine.read_fault(edit pages, 5, limit: 2)
  expect machine.read_fault(edit pages, each(0, 15), limit: 64) == 14
  expect machine.read_all(edit pages) == numbers(0, 16) and machine.traffic(0).reads == 2
}

test "a read ends at a clean entry for another page, and at a private one" {
  var machine = Machine.new(8, [(8, 0)])
  var pages = machine.swapped_table(5), other = machine.swapped_table(1, first: 9)
  _ = machine.read(edit other, 0)
  if each(true, false) {
    swap(edit pages[2], edit other[0])
  } else {
    _ = machine.load(edit pages, 2)
  }

  expect machine.read_fault(edit pages, 0, limit: 64) == 2
}

test "a read's limit and frames go to later pages first, and not to a clean end" {
  var machine = Machine.new(8, [(8, 0)])
  var pages = machine.swapped_table(8)
  machine.read_fault(edit pages, 6, limit: 2)
  is_short_of_frames = each(true, false)
  if is_short_of_frames { _ = machine.resident_table(3) }
  expect machine.read_fault(edit pages, 4, limit: if is_short_of_frames { 64 } else { 3 }) == 3
  expect pages.map(page => page.is_clean()) == numbers(0, 8).map(at => at >= 3)
}
