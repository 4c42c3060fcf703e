// Takes 16 million pages through eviction, sharing and a retirement, and checks their bytes and the
// memory that the bookkeeping really takes. With 4 KiB pages, that would be 64 GiB of swap.
import io
import swapspace { Entry, Memory, Ram, SwapSpace }

const pages = 1 << 24
const page_size = 4
const batch = 64

// The simulated disk keeps each cluster's pages in one allocation.
const disk_bytes = pages * page_size

fn resident_bytes() -> Int {
  status = io.read("/proc/self/status").utf8_lossy()
  line = status.lines().first_where(line => line.starts_with("VmRSS:")) else panic("no VmRSS")
  1024 * (line.words().get(1)?.to_int() else panic("VmRSS isn't a number"))
}

fn check_bookkeeping(stage: Str, bytes: Int, most: F64) {
  each_slot = F64(bytes) / F64(pages)
  Console.print("{stage}: {each_slot.to_fixed(2)} bytes a slot")
  if each_slot > most { panic("the bookkeeping is too large") }
}

fn main() {
  if not io.exists("/proc/self/status") {
    io.save("{Env.get("SKIP_FILE") else panic("no SKIP_FILE")}", "it measures memory through /proc")
    return
  }

  // The kernel's own memory is all touched before anything is measured.
  var ram = Ram.new(batch, page_size), space = SwapSpace.new(page_size)
  var parent = List.filled_by(pages, _ => Entry.resident(0))
  var child = List.filled_by(pages, _ => Entry.resident(0))
  start = resident_bytes()

  fast = space.add_device(pages, speed: 2)
  for at in 0..pages {
    frame = ram.allocate()
    ram.fill(frame, u32(at).le_bytes())
    parent[at] = Entry.resident(frame)
    if (at + 1) % batch == 0 { space.evict(edit ram, edit parent[at + 1 - batch..at + 1]) }
  }

  for at, entry in parent { child[at] = space.share(entry) }
  check_bookkeeping("full and shared", resident_bytes() - start - disk_bytes, most: 3.0)

  slow = space.add_device(pages, speed: 1)
  space.retire(edit ram, fast)
  var steps = 1
  while space.retire_step(edit ram, fast) > 0 { steps += 1 }
  if steps != pages / batch { panic("each step should move one cluster") }

  // This counts both devices' records, but only one device's slots.
  check_bookkeeping("retired", resident_bytes() - start - disk_bytes, most: 10.0)
  space.remove_device(fast)

  space.discard(edit ram, edit child)
  for at in 0..pages {
    if parent[at].is_swapped() { space.fault(edit ram, edit parent, at) }
    frame = parent[at].frame() else panic("the page didn't come back")
    if ram.page(frame).load_le32(0) != at { panic("a page came back with other bytes") }
    space.discard(edit ram, edit parent[at..at + 1])
  }

  if space.info(slow).traffic.reads != pages / batch { panic("neighbors were parted") }
  if space.room() != pages or space.forwarded_slots() != 0 { panic("a slot was never freed") }
}
