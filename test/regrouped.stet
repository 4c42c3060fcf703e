// Scatters a million pages over a device that they fill, and regroups them with no frame free. It
// checks their bytes, and counts the reads that bring them back.
import random
import swapspace { Entry, Memory, Ram, SwapSpace }
import ./numbered_pages { check_page, numbered_page }

const pages = 1 << 20
const page_size = 4

// Reads a table in order, and checks that each page holds its number. Returns the reads it took.
fn read_back(edit space: SwapSpace, edit ram: Ram, edit entries: [Entry]) -> Int {
  before = space.info(0).traffic.reads
  for at in 0..pages {
    if entries[at].is_swapped() { space.read_fault(edit ram, edit entries, at) }
    check_page(ram, entries[at], at)
  }

  space.info(0).traffic.reads - before
}

fn regroup(edit space: SwapSpace, edit ram: Ram, edit entries: [Entry]) {
  if ram.free_frames() > 0 { panic("no frame should be free") }
  if space.evict(edit ram, edit entries, regroup: true) != entries.size { panic("a page stayed") }
  if ram.free_frames() != pages { panic("a frame was never released") }
  if space.room() > 0 { panic("the pages should fill the devices") }
}

fn main() {
  var ram = Ram.new(pages, page_size), space = SwapSpace.new(page_size)
  var order = List.filled_by(pages, at => at), rng = random.new(1)
  var entries = Entry.empty_table(pages)
  _ = space.add_device(pages, speed: 0)
  rng.shuffle(edit order)
  for at in order {
    entries[at] = numbered_page(edit ram, at)
    space.evict(edit ram, edit entries[at..at + 1])
  }

  if read_back(edit space, edit ram, edit entries) < pages / 2 { panic("they aren't scattered") }
  for at in order[..pages / 10] { space.make_private(edit ram, edit entries[at]) }
  regroup(edit space, edit ram, edit entries)
  if read_back(edit space, edit ram, edit entries) != pages / 64 { panic("neighbors were parted") }

  // Now each frame has two clean entries, and only both of them together free its slot.
  entries.append(entries.map(entry => space.share(entry)))
  _ = space.add_device(pages, speed: 0)
  regroup(edit space, edit ram, edit entries)
}
