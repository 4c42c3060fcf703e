import swapspace { Entry, Memory, Ram, SwapSpace, Traffic }

// A small kernel. Each of its pages holds one number.
pub data Machine { ram: Ram, space: SwapSpace }

// Each device is given as its size and its speed.
pub fn Machine.new(frames: u32, devices: [(Int, Int)]) -> Machine {
  var space = SwapSpace.new(page_size: 4)
  for (slots, speed) in devices { _ = space.add_device(slots, speed) }
  Machine { ram: Ram.new(frames, page_size: 4), space }
}

pub fn Machine.new_page(edit self, value: Int) -> Entry {
  frame = @ram.allocate()
  @ram.fill(frame, u32(value).le_bytes())
  Entry.resident(frame)
}

// Returns a table of resident pages that hold `first`, `first + 1` and so on.
pub fn Machine.resident_table(edit self, pages: Size, first: Int = 0) -> List<Entry> {
  List.filled_by(pages, i => @new_page(first + i))
}

pub fn Machine.evict(edit self, edit entries: [Entry]) -> ignorable Size {
  @space.evict(edit @ram, edit entries)
}

pub fn Machine.regroup(edit self, edit entries: [Entry]) -> ignorable Size {
  @space.evict(edit @ram, edit entries, regroup: true)
}

pub fn Machine.swapped_table(edit self, pages: Size, first: Int = 0) -> List<Entry> {
  var entries = @resident_table(pages, first)
  @evict(edit entries)
  entries
}

// Returns a table whose pages were evicted in batches of these sizes.
pub fn Machine.batched_table(edit self, batches: [Int]) -> List<Entry> {
  var entries = List<Entry>()
  for size in batches { entries.append(@swapped_table(size, first: entries.size)) }
  entries
}

// Adds a slow device on which only the first `gap` of each `stride` slots are free. No other may
// have room.
pub fn Machine.add_worn(
  edit self,
  slots: Size = 128,
  gap: Size = 40,
  stride: Size = 64,
) -> ignorable u8 {
  device = @space.add_device(slots, speed: 1)
  var others = @swapped_table(slots)
  for first in 0..slots by stride { @discard(edit others[first..first + gap]) }
  device
}

pub fn Machine.fault(edit self, edit entries: [Entry], at: Size, limit: Size) -> ignorable Size {
  @space.fault(edit @ram, edit entries, at, limit)
}

// Reads a page as a program would, with a fault for just that page if it's away.
pub fn Machine.load(edit self, edit entries: [Entry], at: Size) -> Int {
  if entries[at].is_swapped() { @fault(edit entries, at, limit: 1) }
  @ram.page(entries[at].frame() else panic("the page isn't mapped")).load_le32(0)
}

pub fn Machine.load_all(edit self, edit entries: [Entry]) -> List<Int> {
  List.filled_by(entries.size, at => @load(edit entries, at))
}

pub fn Machine.read_fault(
  edit self,
  edit entries: [Entry],
  at: Size,
  limit: Size,
) -> ignorable Size {
  @space.read_fault(edit @ram, edit entries, at, limit)
}

// Reads a page as a program would under a kernel that faults for reading.
pub fn Machine.read(edit self, edit entries: [Entry], at: Size) -> Int {
  if entries[at].is_swapped() { @read_fault(edit entries, at, limit: 64) }
  @load(edit entries, at)
}

pub fn Machine.read_all(edit self, edit entries: [Entry]) -> List<Int> {
  List.filled_by(entries.size, at => @read(edit entries, at))
}

pub fn Machine.make_private(edit self, edit entry: Entry) {
  @space.make_private(edit @ram, edit entry)
}

// Writes a page as a program would.
pub fn Machine.write(edit self, edit entries: [Entry], at: Size, value: Int) {
  if entries[at].is_swapped() { @fault(edit entries, at, limit: 1) }
  if entries[at].is_clean() { @make_private(edit entries[at]) }
  @ram.fill(entries[at].frame() else panic("the page isn't mapped"), u32(value).le_bytes())
}

pub fn Machine.traffic(self, device: u8) -> Traffic { @space.info(device).traffic }

// Returns a child's copy of a table whose entries are all swapped or clean.
pub fn Machine.fork(edit self, entries: [Entry]) -> List<Entry> {
  entries.map(entry => @space.share(entry))
}

pub fn Machine.discard(edit self, edit entries: [Entry]) { @space.discard(edit @ram, edit entries) }

pub fn Machine.retire(edit self, device: u8) { @space.retire(edit @ram, device) }

pub fn Machine.step(edit self, device: u8, budget: Size = 64) -> ignorable Size {
  @space.retire_step(edit @ram, device, budget)
}

// Retires a device, and takes steps until it's empty.
pub fn Machine.empty(edit self, device: u8) {
  @retire(device)
  while @step(device) > 0 {}
}

pub fn Machine.relink(edit self, edit entries: [Entry]) -> ignorable Size {
  @space.relink(edit @ram, edit entries)
}

pub fn numbers(first: Int, end: Int) -> List<Int> { List.filled_by(end - first, i => first + i) }

// Returns the device that each entry names, or -1 if it names none.
pub fn devices_of(entries: [Entry]) -> List<Int> {
  entries.map(entry => if entry.slot() is some(slot) { Int(slot.device) } else { -1 })
}
