// bench [PAGES [PAGE_SIZE]]
//
// Times each call on many pages. The default pages are tiny, so that the times are mostly those of
// the bookkeeping and not of copying.
import random
import swapspace { Entry, Memory, Ram, SwapSpace }

const batch = 64

fn report(name: Str, pages: Int, start: MonotonicTime) {
  nanoseconds = (Clock.monotonic() - start).float_seconds() * 1e9 / F64(pages)
  Console.print("{name.pad_end(34)}{nanoseconds.to_fixed(1).pad_start(8)} ns a page")
}

fn fill(edit space: SwapSpace, edit ram: Ram, edit entries: [Entry]) {
  for at in 0..entries.size by batch {
    edit neighbors = entries[at..].first_items(batch)
    for edit entry in neighbors { entry = Entry.resident(ram.allocate()) }
    space.evict(edit ram, edit neighbors)
  }
}

// Faults on random pages, and evicts whatever came back. Returns how many pages that was.
fn churn(edit space: SwapSpace, edit ram: Ram, edit entries: [Entry], limit: Size) -> Int {
  var rng = random.new(limit), pages = 0
  while pages < entries.size {
    at = rng.below(entries.size)
    pages += space.fault(edit ram, edit entries, at, limit)
    space.evict(edit ram, edit entries[max(at - limit + 1, 0)..min(at + limit, entries.size)])
  }

  pages
}

// Reads every page, one at a time in a random order or else with its neighbors, and evicts them
// all.
fn time_reads(pages: Size, page_size: Size, is_random: Bool, regroup: Bool) {
  var ram = Ram.new(u32(pages), page_size), space = SwapSpace.new(page_size)
  var entries = Entry.empty_table(pages), order = List.filled_by(pages, at => at)
  var rng = random.new(1)
  _ = space.add_device(pages, speed: 0)
  fill(edit space, edit ram, edit entries)
  if is_random { rng.shuffle(edit order) }

  var start = Clock.monotonic()
  for at in order {
    if not entries[at].is_swapped() { continue }
    space.read_fault(edit ram, edit entries, at, limit: if is_random { 1 } else { batch })
  }

  report(if is_random { "read at random, 1" } else { "read in order, 64 at a time" }, pages, start)
  start = Clock.monotonic()
  space.evict(edit ram, edit entries, regroup)
  report(
    if regroup { "regroup those clean pages" } else { "evict those clean pages" },
    pages,
    start,
  )
}

// Returns how long the slowest step took.
fn empty(edit space: SwapSpace, edit ram: Ram, device: u8) -> Duration {
  var slowest = 0s
  space.retire(edit ram, device)
  loop {
    start = Clock.monotonic()
    left = space.retire_step(edit ram, device)
    slowest = max(slowest, Clock.monotonic() - start)
    if left == 0 { return slowest }
  }
}

fn argument(position: Int, usual: Int) -> Int {
  args = Env.args()
  text = args.get(position) else return usual
  text.to_int() else 0
}

fn main() -> u8 {
  pages = argument(0, 1 << 24)
  page_size = argument(1, 8)
  if not (1 <= pages <= 1 << 31 and 1 <= page_size <= 1 << 30) {
    Log.line("usage: bench [PAGES [PAGE_SIZE]]")
    return 2
  }

  var ram = Ram.new(batch, page_size), space = SwapSpace.new(page_size)
  fast = space.add_device(pages + pages / 4, speed: 2)
  _ = space.add_device(pages + pages / 4, speed: 1)
  var entries = Entry.empty_table(pages), child = Entry.empty_table(pages)

  var start = Clock.monotonic()
  fill(edit space, edit ram, edit entries)
  report("evict, 64 at a time", pages, start)

  start = Clock.monotonic()
  for at, entry in entries { child[at] = space.share(entry) }
  report("share", pages, start)

  start = Clock.monotonic()
  space.discard(edit ram, edit child)
  report("discard", pages, start)

  start = Clock.monotonic()
  slowest = empty(edit space, edit ram, fast)
  report("move off a retiring device", pages, start)

  start = Clock.monotonic()
  space.relink(edit ram, edit entries)
  report("relink", pages, start)

  start = Clock.monotonic()
  report("random fault and evict, up to 16", churn(edit space, edit ram, edit entries, 16), start)

  start = Clock.monotonic()
  report("random fault and evict, 1", churn(edit space, edit ram, edit entries, 1), start)
  for regroup in [false, true] {
    for is_random in [false, true] {
      time_reads(pages.ceil_div(16), page_size, is_random, regroup)
    }
  }

  Console.print("The slowest step of the retirement took {slowest}.")
  0
}
