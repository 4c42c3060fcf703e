// Runs random work on a SwapSpace, and compares it with a plain account of which page each entry
// should lead to. It uses only what the package offers its users.
import random
import swapspace { Entry, Memory, Slot }
import ./helpers { Machine }

const processes = 4
const table_size = 80

// A page gets a new identity each time that it's evicted, and its sharers have the same one.
type Page = unmapped | resident(Int) | away(Int)

data World {
  machine: Machine,
  frames: Int,
  devices: List<u8>,
  entries: List<Entry>,
  pages: List<Page>,
  // What each identity's page holds.
  values: List<Int>,
  rng: random.Rng,
}

fn World.new(seed: u32) -> World {
  var rng = random.new(seed)
  frames = 20 + rng.below(100)
  var world = World {
    machine: Machine.new(u32(frames), []),
    frames,
    devices: [],
    entries: Entry.empty_table(processes * table_size),
    pages: List.filled(processes * table_size, Page.unmapped),
    values: [],
    rng,
  }

  for _ in 0..3 { world.add_device() }
  world
}

fn World.add_device(edit self) {
  @devices.push(@machine.space.add_device(1 + @rng.below(140), speed: @rng.below(3)))
}

fn World.act(edit self) {
  start = @rng.below(@entries.size)
  end = min(start + 1 + @rng.below(if @rng.below(2) == 0 { 6 } else { 90 }), @entries.size)
  match @rng.below(11) {
    0..=2 => @map(start, end)
    3..=5 => @evict(start, end)
    6..=7 => @fault(start)
    8..=9 => @share(start, end)
    else => @discard(start, end)
  }
}

fn World.map(edit self, start: Int, end: Int) {
  for at in start..end {
    if @pages[at] is not :unmapped or @machine.ram.free_frames() == 0 { continue }
    value = @rng.below(1 << 32)
    @entries[at] = @machine.new_page(value)
    @entries[at].set_flags(u16(value % 1024))
    @pages[at] = :resident(value)
  }
}

fn World.evict(edit self, start: Int, end: Int) {
  if @pages[start..end].count(page => page is :resident(_)) > @room() {
    expect @machine.evict(edit @entries[start..end]) fails :swap_full
    return
  }

  @machine.evict(edit @entries[start..end])
  for at in start..end {
    :resident(value) = @pages[at] else continue
    @pages[at] = :away(@values.size)
    @values.push(value)
  }
}

fn World.fault(edit self, from: Int) {
  at = from + (@pages[from..].find_where(page => page is :away(_)) else return)
  limit = 1 + @rng.below(20)
  if @machine.ram.free_frames() == 0 {
    expect @machine.fault(edit @entries, at, limit) fails :out_of_memory
    return
  }

  reads = @reads()
  reported = @machine.fault(edit @entries, at, limit)
  expect @entries[at].is_resident() and @reads() <= reads + 1
  expect reported == @note_arrivals() and reported <= limit
}

// Marks the pages that have come back as resident, and counts them.
fn World.note_arrivals(edit self) -> Int {
  var arrivals = 0
  for at, entry in @entries {
    if entry.is_resident() and @pages[at] is :away(identity) {
      @pages[at] = :resident(@values[identity])
      arrivals += 1
    }
  }

  arrivals
}

fn World.share(edit self, start: Int, end: Int) {
  distance = table_size * (1 + @rng.below(processes - 1))
  for at in start..end {
    other = (at + distance) % @entries.size
    if @pages[at] is :away(_) and @pages[other] is :unmapped {
      @entries[other] = @machine.space.share(@entries[at])
      @pages[other] = @pages[at]
    }
  }
}

fn World.discard(edit self, start: Int, end: Int) {
  @machine.discard(edit @entries[start..end])
  @pages[start..end].fill(:unmapped)
}

fn World.reads(self) -> Int {
  @devices.sum(device => @machine.space.info(device).traffic.reads)
}

// Returns how many entries each page that's away has.
fn World.sharers(self) -> Map<Int, Int> {
  var sharers = Map<Int, Int>()
  for page in @pages {
    if page is :away(identity) { sharers.increment(identity) }
  }

  sharers
}

fn World.room(self) -> Int {
  @devices.sum(device => @machine.space.info(device).slots) - @sharers().size
}

fn World.check_entries(self) {
  sharers = @sharers()
  var owners = Map<Slot, Int>()
  for at, entry in @entries {
    match @pages[at] {
      :unmapped => expect entry.bits == 0
      :resident(value) => {
        expect entry.frame() is some(frame) and @machine.ram.page(frame).load_le32(0) == value
        expect entry.flags() == value % 1024
      }
      :away(identity) => {
        expect entry.slot() is some(slot) and owners.get_or_insert(slot, identity) == identity
        expect @machine.space.sharers(entry) == sharers[identity]
      }
    }
  }
}

fn World.check_totals(self) {
  resident = @pages.count(page => page is :resident(_))
  expect @machine.ram.free_frames() == @frames - resident
  expect @machine.space.room() == @room()
}

// Takes a step, after which a device may only have been written if every faster one is full.
fn World.step(edit self) {
  before = Map.of(@devices, device => (device, @machine.space.info(device)))
  @act()
  after = Map.of(@devices, device => (device, @machine.space.info(device)))
  for device, info in after {
    if info.traffic.writes == (before.get(device)?.traffic.writes else 0) { continue }
    expect after.all((_, other) => other.speed <= info.speed or other.used_slots == other.slots)
  }

  @check_entries()
  @check_totals()
}

// Reads back every page that's away, and then nothing should be left in use.
fn World.finish(edit self) {
  for at in 0..@pages.size {
    if @pages[at] is :resident(_) { @discard(at, at + 1) }
  }

  for at in 0..@pages.size {
    :away(identity) = @pages[at] else continue
    expect @machine.load(edit @entries, at) == @values[identity]
    @discard(at, at + 1)
  }

  @check_totals()
  expect @devices.all(device => @machine.space.info(device).used_slots == 0)
}

test "random work agrees with a plain account of the pages" (seed: u32) {
  set_time_limit(120s)
  var world = World.new(seed)
  for _ in 0..150 { world.step() }
  world.finish()
}
