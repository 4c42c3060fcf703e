// Runs random work on a SwapSpace, and compares it with a plain account of which page each entry
// should lead to. It uses only what the package offers its users.
import random
import swapspace { DeviceInfo, Entry, Memory, Slot }
import ./helpers { Machine }

const processes = 4

// In a cramped world, devices and memory are often full while several retirements overlap.
table Scale | table_size: Int | least_frames: Int | more_frames: Int | most_slots: Int {
  roomy     | 80              | 20                | 100              | 140
  cramped   | 4               | 3                 | 8                | 3
}

// A page gets a new identity each time that it's evicted, and its sharers have the same one.
type Page = unmapped | resident(Int) | away(Int)

data World {
  scale: Scale,
  machine: Machine,
  frames: Int,
  devices: List<u8>,
  retiring: Set<u8>,
  entries: List<Entry>,
  pages: List<Page>,
  // What each identity's page holds.
  values: List<Int>,
  rng: random.Rng,
}

fn World.new(seed: u32, scale: Scale) -> World {
  var rng = random.new(seed)
  frames = scale.least_frames + rng.below(scale.more_frames)
  var world = World {
    scale,
    machine: Machine.new(u32(frames), []),
    frames,
    devices: [],
    retiring: Set(),
    entries: Entry.empty_table(processes * scale.table_size),
    pages: List.filled(processes * scale.table_size, Page.unmapped),
    values: [],
    rng,
  }

  for _ in 0..3 { world.add_device() }
  world
}

fn World.add_device(edit self) {
  device = @machine.space.add_device(1 + @rng.below(@scale.most_slots), speed: @rng.below(3))
  expect not @devices.has(device) and @entries.all(entry => entry.slot()?.device != device)
  @devices.push(device)
}

fn World.act(edit self) {
  start = @rng.below(@entries.size)
  end = min(start + 1 + @rng.below(if @rng.below(2) == 0 { 6 } else { 90 }), @entries.size)
  match @rng.below(16) {
    0..=2 => @map(start, end)
    3..=5 => @evict(start, end)
    6..=7 => @fault(start)
    8..=9 => @share(start, end)
    10 => @discard(start, end)
    11 => if @devices.size - @retiring.size < 3 { @add_device() }
    12 => if @rng.choice(@devices) is some(device) { @retire(device) }
    13..=14 => if @rng.choice(@retiring.keys()) is some(device) { @advance(device, end - start) }
    else => expect @machine.relink(edit @entries[start..end]) == @note_arrivals()
  }
}

fn World.map(edit self, start: Int, end: Int) {
  for at in start..end {
    if @pages[at] is not :unmapped or @machine.ram.free_frames() == 0 { continue }
    value = @rng.below(1 << 32)
    @entries[at] = @machine.new_page(value)
    @entries[at].set_flags(u16(value % 1024))
    @pages[at] = :resident(value)
  }
}

fn World.evict(edit self, start: Int, end: Int) {
  if @pages[start..end].count(page => page is :resident(_)) > @room() {
    expect @machine.evict(edit @entries[start..end]) fails :swap_full
    return
  }

  @machine.evict(edit @entries[start..end])
  for at in start..end {
    :resident(value) = @pages[at] else continue
    @pages[at] = :away(@values.size)
    @values.push(value)
  }
}

fn World.fault(edit self, from: Int) {
  at = from + (@pages[from..].find_where(page => page is :away(_)) else return)
  limit = 1 + @rng.below(20)
  reads = @reads()
  borrowed = @machine.space.borrowed_frames()
  reported = @machine.fault(edit @entries, at, limit) catch error {
    // A page that isn't shared can always have a frame that's reserved.
    expect error == :out_of_memory and @machine.ram.free_frames() == 0
    expect @pages.count(page => page == @pages[at]) > 1 or @reserved() == 0
    return
  }

  expect @entries[at].is_resident() and @reads() <= reads + 1
  expect reported == @note_arrivals() and reported <= limit
  expect @machine.space.borrowed_frames() >= borrowed - limit - reported
}

// Marks the pages that have come back as resident, and counts them.
fn World.note_arrivals(edit self) -> Int {
  var arrivals = 0
  for at, entry in @entries {
    if entry.is_resident() and @pages[at] is :away(identity) {
      @pages[at] = :resident(@values[identity])
      arrivals += 1
    }
  }

  arrivals
}

fn World.share(edit self, start: Int, end: Int) {
  distance = @scale.table_size * (1 + @rng.below(processes - 1))
  for at in start..end {
    other = (at + distance) % @entries.size
    if @pages[at] is :away(_) and @pages[other] is :unmapped {
      @entries[other] = @machine.space.share(@entries[at])
      @pages[other] = @pages[at]
    }
  }
}

fn World.discard(edit self, start: Int, end: Int) {
  reserved = @reserved()
  @machine.discard(edit @entries[start..end])
  @pages[start..end].fill(:unmapped)
  expect @reserved() == max(@needed_frames(), reserved - (end - start))
}

fn World.retire(edit self, device: u8) {
  if @retiring.has(device) { return }
  remaining = @frames + @active_slots() - @machine.space.info(device).slots
  if @resident() + @sharers().size > remaining {
    expect @machine.retire(device) fails :pages_wont_fit
  } else {
    @machine.retire(device)
    @retiring.add(device)
  }
}

// Takes a step of a retirement, and removes the device if that empties it.
fn World.advance(edit self, device: u8, budget: Int) {
  before = @machine.space.info(device).pages
  borrowed = @machine.space.borrowed_frames()
  spare = @spare_frames()
  left = @machine.step(device, budget)
  expect before - budget <= left <= before
  expect @machine.space.borrowed_frames() == borrowed - min(spare, budget)
  expect @spare_frames() == max(spare - budget, 0)
  if left == 0 {
    @machine.space.remove_device(device)
    @retiring.swap_remove(device)
    @devices.retain(other => other != device)
  }
}

fn World.infos(self) -> List<DeviceInfo> { @devices.map(device => @machine.space.info(device)) }

fn World.reads(self) -> Int { @infos().sum(info => info.traffic.reads) }

fn World.on_devices(self) -> Int { @infos().sum(info => info.pages) }

fn World.active_slots(self) -> Int {
  @devices.sum(device => if @retiring.has(device) { 0 } else { @machine.space.info(device).slots })
}

fn World.resident(self) -> Int { @pages.count(page => page is :resident(_)) }

// A page that's away and on no device has to be in a borrowed frame. The other frames are reserved.
fn World.reserved(self) -> Int {
  @machine.space.borrowed_frames() - (@sharers().size - @on_devices())
}

fn World.needed_frames(self) -> Int { max(@on_devices() - @active_slots(), 0) }

fn World.spare_frames(self) -> Int { @reserved() - @needed_frames() }

// Returns how many entries each page that's away has.
fn World.sharers(self) -> Map<Int, Int> {
  var sharers = Map<Int, Int>()
  for page in @pages {
    if page is :away(identity) { sharers.increment(identity) }
  }

  sharers
}

fn World.room(self) -> Int { max(@active_slots() - @on_devices(), 0) }

fn World.check_entries(self) {
  sharers = @sharers()
  var owners = Map<Slot, Int>()
  for at, entry in @entries {
    match @pages[at] {
      :unmapped => expect entry.bits == 0
      :resident(value) => {
        expect entry.frame() is some(frame) and @machine.ram.page(frame).load_le32(0) == value
        expect entry.flags() == value % 1024
      }
      :away(identity) => {
        expect entry.slot() is some(slot) and owners.get_or_insert(slot, identity) == identity
        expect @machine.space.sharers(entry) == sharers[identity]
      }
    }
  }
}

fn World.check_totals(self) {
  expect @machine.ram.free_frames() == @frames - @resident() - @machine.space.borrowed_frames()
  expect @machine.space.room() == @room()

  // Every page has somewhere to be once the retiring devices are gone.
  expect @reserved() >= 0 and @on_devices() <= @active_slots() + @reserved()

  // No frame stays reserved once they're empty.
  expect @reserved() <= @infos().sum(info => if info.is_retiring { info.pages } else { 0 })
}

// Takes a step, after which a device may only have been written if it isn't retiring, and every
// faster one is full or retiring.
fn World.step(edit self) {
  writes = Map.of(@devices, device => (device, @machine.space.info(device).traffic.writes))
  @act()
  for device in @devices {
    info = @machine.space.info(device)
    expect info.is_retiring == @retiring.has(device)
    if info.traffic.writes == (writes.get(device) else 0) { continue }
    expect not info.is_retiring
    for other in @infos() {
      expect other.speed <= info.speed or other.is_retiring or other.used_slots == other.slots
    }
  }

  @check_entries()
  @check_totals()
}

// Finishes the retirements and reads back every page. Then nothing should be left in use.
fn World.finish(edit self) {
  // No device has over 140 slots, which are in three clusters.
  for device in @retiring.keys() {
    for _ in 0..143 { @machine.step(device, budget: 1) }
    expect @machine.space.info(device).pages == 0
  }

  for at in 0..@pages.size {
    if @pages[at] is :resident(_) { @discard(at, at + 1) }
  }

  for at in 0..@pages.size {
    :away(identity) = @pages[at] else continue

    // If parked pages fill the memory, there's no frame for a copy, so only the last sharer reads.
    if @machine.ram.free_frames() == 0 { @discard_others(at) }
    expect @machine.load(edit @entries, at) == @values[identity]
    @pages[at] = :resident(@values[identity])
    @discard(at, at + 1)
  }

  @check_totals()
  expect @infos().all(info => info.used_slots == 0) and @machine.space.forwarded_slots() == 0
  expect @machine.ram.free_frames() == @frames
}

// Discards the entries that share a page with this one.
fn World.discard_others(edit self, at: Int) {
  for other in at + 1..@pages.size {
    if @pages[other] == @pages[at] { @discard(other, other + 1) }
  }
}

test "random work agrees with a plain account of the pages" (seed: u32) {
  set_time_limit(120s)
  var world = World.new(seed, :roomy)
  for _ in 0..250 { world.step() }
  world.finish()
}

test "so does random work on a few slots and frames" (seed: u32) {
  set_time_limit(120s)
  var world = World.new(seed, :cramped)
  for _ in 0..1000 { world.step() }
  world.finish()
}
