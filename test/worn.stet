// Moves 8 million shared pages, in batches of 16, onto devices whose gaps are all 40 slots: first
// directly, and then through memory. Each batch still has to come back in one read.
import swapspace { Entry, Memory, Ram, SwapSpace }
import ./numbered_pages { check_page, numbered_page }

const pages = 1 << 23
const page_size = 4
const cluster_size = 64
const batch = 16
const gap = 40

// Adds a device that has just enough gaps for the batches. No other may have room.
fn add_worn(edit space: SwapSpace, edit ram: Ram) -> u8 {
  slots = pages / batch / (gap / batch) * cluster_size
  device = space.add_device(slots, speed: 0)
  var others = Entry.empty_table(slots)
  for at in 0..slots by cluster_size {
    for edit entry in others[at..at + cluster_size] { entry = Entry.resident(ram.allocate()) }
    space.evict(edit ram, edit others[at..at + cluster_size])
  }

  for at in 0..slots by cluster_size { space.discard(edit ram, edit others[at..at + gap]) }
  device
}

fn empty(edit space: SwapSpace, edit ram: Ram, device: u8) {
  space.retire(edit ram, device)
  while space.retire_step(edit ram, device, budget: 50) > 0 {}
  space.remove_device(device)
}

fn main() {
  var ram = Ram.new(2 * pages, page_size), space = SwapSpace.new(page_size)
  first = space.add_device(pages, speed: 0)
  var parent = List.filled_by(pages, at => numbered_page(edit ram, at))
  for at in 0..pages by batch { space.evict(edit ram, edit parent[at..at + batch]) }
  var child = parent.map(entry => space.share(entry))

  second = add_worn(edit space, edit ram)
  empty(edit space, edit ram, first)
  empty(edit space, edit ram, second)
  third = add_worn(edit space, edit ram)
  space.relink(edit ram, edit parent)

  for at in 0..pages {
    if child[at].is_swapped() and space.fault(edit ram, edit child, at, limit: batch) != batch {
      panic("a batch was parted")
    }

    check_page(ram, child[at], at)
  }

  if space.info(third).traffic.reads != pages / batch { panic("a batch didn't take one read") }
}
