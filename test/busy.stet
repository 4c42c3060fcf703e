// Measures the worst case for the counts of sharers, in which every cluster has a page with over
// 255 of them.
import swapspace { Entry, Memory, Ram, SwapSpace }
import ./measure { check_bookkeeping, resident_bytes, skip_if_unmeasurable }

const page_size = 4
const cluster_size = 64
const clusters = 200_000
const pages = clusters * cluster_size

fn main() {
  if skip_if_unmeasurable() { return }

  var ram = Ram.new(cluster_size, page_size), space = SwapSpace.new(page_size)
  var entries = Entry.empty_table(pages)
  _ = space.add_device(pages, speed: 0)
  for cluster in 0..clusters {
    edit neighbors = entries.chunk(cluster, cluster_size)
    for edit entry in neighbors { entry = Entry.resident(ram.allocate()) }
    space.evict(edit ram, edit neighbors)
  }

  // These entries are dropped, so they stay counted and take no memory of their own.
  start = resident_bytes()
  for at in 0..pages by cluster_size {
    for _ in 0..255 { _ = space.share(entries[at]) }
  }

  check_bookkeeping("for busy clusters", resident_bytes() - start, pages, most: 6.0)
  for at, entry in entries {
    expected = if at % cluster_size == 0 { 256 } else { 1 }
    if space.sharers(entry) != expected { panic("a count of sharers is wrong") }
  }
}
