// Reads a million shared pages from a device of 16 million slots, and takes them through a
// retirement. It checks their bytes, and the memory that the bookkeeping takes for each frame.
import random
import swapspace { Entry, Memory, Ram, SwapSpace }
import ./measure { check_bookkeeping, resident_bytes, skip_if_unmeasurable }
import ./numbered_pages { check_page, numbered_page }

const slots = 1 << 24
const pages = 1 << 20
const page_size = 4

fn check_pages(ram: Ram, entries: [Entry]) {
  for at, entry in entries { check_page(ram, entry, at) }
}

fn main() {
  if skip_if_unmeasurable() { return }

  var ram = Ram.new(pages, page_size), space = SwapSpace.new(page_size)
  var order = List.filled_by(pages, at => at), rng = random.new(1)
  rng.shuffle(edit order)

  // Frames and slots are both scattered, which takes the most memory.
  var parent = Entry.empty_table(pages)
  for at in order { parent[at] = numbered_page(edit ram, at) }

  fast = space.add_device(slots, speed: 2)
  space.evict(edit ram, edit parent)
  var child = parent.map(entry => space.share(entry))
  rng.shuffle(edit order)

  start = resident_bytes()
  for at in order { space.read_fault(edit ram, edit parent, at, limit: 1) }
  for at in 0..pages { space.read_fault(edit ram, edit child, at) }
  check_bookkeeping("read", resident_bytes() - start, pages, most: 48.0, unit: "frame")
  if space.info(fast).traffic.pages_read != pages { panic("a page was read twice") }
  check_pages(ram, child)

  // No frame is free, and only half of the pages fit on the other device.
  slow = space.add_device(pages / 2, speed: 1)
  space.retire(edit ram, fast)
  while space.retire_step(edit ram, fast) > 0 {}
  space.remove_device(fast)
  space.evict(edit ram, edit child)
  space.evict(edit ram, edit parent)
  if ram.free_frames() != pages / 2 { panic("the pages that moved should give up their frames") }

  for at in 0..pages {
    if parent[at].is_swapped() { space.read_fault(edit ram, edit parent, at) }
  }

  if space.info(slow).traffic.reads != pages / 2 / 64 { panic("neighbors were parted") }
  space.discard(edit ram, edit child)
  for at in order { space.make_private(edit ram, edit parent[at]) }
  check_pages(ram, parent)
  if space.room() != pages / 2 or space.forwarded_slots() != 0 { panic("a slot was never freed") }
}
