// Takes 16 million pages through eviction, sharing and a retirement, and checks their bytes and the
// memory that the bookkeeping really takes. With 4 KiB pages, that would be 64 GiB of swap.
import swapspace { Entry, Memory, Ram, SwapSpace }
import ./measure { check_bookkeeping, resident_bytes, skip_if_unmeasurable }
import ./numbered_pages { check_page, numbered_page }

const pages = 1 << 24
const page_size = 4
const batch = 64

// The simulated disk keeps each cluster's pages in one allocation.
const disk_bytes = pages * page_size

fn main() {
  if skip_if_unmeasurable() { return }

  // The kernel's own memory is all touched before anything is measured.
  var ram = Ram.new(batch, page_size), space = SwapSpace.new(page_size)
  var parent = List.filled_by(pages, _ => Entry.resident(0))
  var child = List.filled_by(pages, _ => Entry.resident(0))
  start = resident_bytes()

  fast = space.add_device(pages, speed: 2)
  for at in 0..pages {
    parent[at] = numbered_page(edit ram, at)
    if (at + 1) % batch == 0 { space.evict(edit ram, edit parent[at + 1 - batch..at + 1]) }
  }

  for at, entry in parent { child[at] = space.share(entry) }
  check_bookkeeping("full and shared", resident_bytes() - start - disk_bytes, pages, most: 3.0)

  slow = space.add_device(pages, speed: 1)
  space.retire(edit ram, fast)
  var steps = 1
  while space.retire_step(edit ram, fast) > 0 { steps += 1 }
  if steps != pages / batch { panic("each step should move one cluster") }

  // This counts both devices' records, but only one device's slots.
  check_bookkeeping("retired", resident_bytes() - start - disk_bytes, pages, most: 10.0)
  space.remove_device(fast)

  space.discard(edit ram, edit child)
  for at in 0..pages {
    if parent[at].is_swapped() { space.fault(edit ram, edit parent, at) }
    check_page(ram, parent[at], at)
    space.discard(edit ram, edit parent[at..at + 1])
  }

  // Nothing names the first device now, so its records should be gone. The allocator may keep what
  // they took, so another device is made to use that up, and there should be records for just two.
  var other = SwapSpace.new(page_size)
  _ = other.add_device(pages, speed: 0)
  check_bookkeeping("replaced", resident_bytes() - start - disk_bytes, pages, most: 4.2)

  // This keeps them all alive until they've been measured, or freeing them would hide a leak.
  if parent.any(entry => entry.bits != 0) or child.any(entry => entry.bits != 0) {
    panic("an entry wasn't emptied")
  }

  if other.room() != pages { panic("a new device isn't empty") }
  if space.info(slow).traffic.reads != pages / batch { panic("neighbors were parted") }
  if space.room() != pages or space.forwarded_slots() != 0 { panic("a slot was never freed") }
}
