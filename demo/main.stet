// A tiny kernel. A process is swapped out and forks, and then the fast device is pulled out while
// both processes keep reading their pages.
import swapspace { Entry, Memory, Ram, SwapSpace }

const page_size = 4096

// Reads a page's first byte as a program would, with a fault if the page is away.
fn load(edit space: SwapSpace, edit ram: Ram, edit pages: [Entry], at: Size) -> Char {
  if pages[at].is_swapped() { space.fault(edit ram, edit pages, at, limit: 4) }
  Char(ram.page(pages[at].frame() else panic("the page isn't mapped"))[0])
}

// Shows a dot for a page that's in memory, and otherwise the device that its entry names.
fn picture(pages: [Entry]) -> Text {
  pages.map(page => if page.slot() is some(slot) { "{slot.device}" } else { "." }).join("")
}

fn show(event: Str, parent: [Entry], child: [Entry]) {
  Console.print("{event.pad_end(44)}{picture(parent)}  {picture(child)}".trim_end())
}

fn main() {
  var ram = Ram.new(frames: 16, page_size), space = SwapSpace.new(page_size)
  ssd = space.add_device(slots: 12, speed: 100)
  disk = space.add_device(slots: 10, speed: 1)

  var parent = Entry.empty_table(16)
  for at, letter in "abcdefghijklmnop".bytes {
    frame = ram.allocate()
    ram.fill(frame, [letter; page_size])
    parent[at] = Entry.resident(frame)
  }

  show("The SSD is device {ssd}, and the disk is {disk}", parent, [])
  space.evict(edit ram, edit parent)
  show("The parent is evicted, to the SSD first", parent, [])
  var child = parent.map(entry => space.share(entry))
  show("It forks, so each slot has {space.sharers(child[0])} sharers", parent, child)
  letter = load(edit space, edit ram, edit child, 8)
  show("The child reads {letter}, and gets its neighbors", parent, child)

  space.retire(edit ram, ssd)
  show("The SSD retires, and borrows {space.borrowed_frames()} frames", parent, child)
  left = space.retire_step(edit ram, ssd, budget: 4)
  show("A step leaves {left} pages on it", parent, child)
  moved = load(edit space, edit ram, edit parent, 0)
  show("The parent reads {moved}, which has moved", parent, child)
  while space.retire_step(edit ram, ssd, budget: 4) > 0 {}
  space.remove_device(ssd)
  show("Two more steps, and the SSD is removed", parent, child)

  space.discard(edit ram, edit child)
  space.relink(edit ram, edit parent)
  show("The child exits, and the parent is relinked", parent, [])
  var letters = ""
  for at in 0..parent.size {
    letters.push_char(load(edit space, edit ram, edit parent, at))
  }

  show("The parent reads {letters}", parent, [])
}
