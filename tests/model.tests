// Runs random work on a SwapSpace, and compares it with a plain account of which page each entry
// should lead to. It uses only what the package offers its users.
import random
import swapspace { DeviceInfo, Entry, Frame, Memory, Slot }
import ./helpers { Machine }

const processes = 4

// In a cramped world, devices and memory are often full while several retirements overlap.
table Scale | table_size: Int | least_frames: Int | more_frames: Int | most_slots: Int {
  roomy     | 80              | 20                | 100              | 140
  cramped   | 4               | 3                 | 8                | 3
}

// A page gets a new identity each time that it's written out, and its sharers have the same one.
type Page = unmapped | private(Int) | away(Int) | clean(Int)

fn Page.identity(self) -> Int? {
  match self {
    :away(identity) | :clean(identity) => identity
    :unmapped | :private(_) => none
  }
}

type Home = parked | on_disk(Slot)

data World {
  scale: Scale,
  machine: Machine,
  frames: Int,
  devices: List<u8>,
  retiring: Set<u8>,
  entries: List<Entry>,
  pages: List<Page>,
  // What each identity's page holds.
  values: List<Int>,
  // Whether the kernel faults for reading. If it does, each identity's home is kept up to date.
  has_reads: Bool,
  homes: List<Home>,
  // Whether half of its evictions regroup. It then has to fault for reading too.
  regroups: Bool,
  rng: random.Rng,
}

fn World.new(seed: u32, scale: Scale, has_reads: Bool = false, regroups: Bool = false) -> World {
  var rng = random.new(seed)
  frames = scale.least_frames + rng.below(scale.more_frames)
  var world = World {
    scale,
    machine: Machine.new(u32(frames), []),
    frames,
    devices: [],
    retiring: Set(),
    entries: Entry.empty_table(processes * scale.table_size),
    pages: List.filled(processes * scale.table_size, Page.unmapped),
    values: [],
    has_reads,
    homes: [],
    regroups,
    rng,
  }

  for _ in 0..3 { world.add_device() }
  world
}

fn World.add_device(edit self) {
  device = @machine.space.add_device(1 + @rng.below(@scale.most_slots), speed: @rng.below(3))
  expect not @devices.has(device) and @entries.all(entry => entry.slot()?.device != device)
  @devices.push(device)
}

fn World.act(edit self) {
  start = @rng.below(@entries.size)
  end = min(start + 1 + @rng.below(if @rng.below(2) == 0 { 6 } else { 90 }), @entries.size)
  match @rng.below(if @has_reads { 22 } else { 16 }) {
    0..=2 => @map(start, end)
    3..=5 => if @regroups and @rng.below(2) == 0 {
      @regroup(start, end)
    } else {
      @evict(start, end)
    }
    6..=7 => @fault(start)
    8..=9 => @share(start, end)
    10 => @discard(start, end)
    11 => if @devices.size - @retiring.size < 3 { @add_device() }
    12 => if @rng.choice(@devices) is some(device) { @retire(device) }
    13..=14 => if @rng.choice(@retiring.keys()) is some(device) { @step(device, end - start) }
    15 => @relink(start, end)
    16..=19 => @read(start)
    else => @write(start)
  }
}

fn World.map(edit self, start: Int, end: Int) {
  for at in start..end {
    if @pages[at] is not :unmapped or @machine.ram.free_frames() == 0 { continue }
    value = @rng.below(1 << 32)
    @entries[at] = @machine.new_page(value)
    @entries[at].set_flags(u16(value % 1024))
    @pages[at] = :private(value)
  }
}

fn World.evict(edit self, start: Int, end: Int) {
  if @pages[start..end].count(page => page is :private(_)) > @room() {
    expect @machine.evict(edit @entries[start..end]) fails :swap_full
    return
  }

  private = @pages[start..end].count(page => page is :private(_))
  clean = @pages[start..end].count(page => page is :clean(_))
  written = @pages_written()
  reserved = @reserved()
  expect @machine.evict(edit @entries[start..end]) == private + clean
  expect @pages_written() == written + private
  @note_departures(start, end)
  expect @reserved() == max(reserved, @needed_frames())
}

fn World.regroup(edit self, start: Int, end: Int) {
  // These are the pages as they'd be if the clean entries had given up their places.
  var pages = copy @pages
  for edit page in pages[start..end] {
    if page is :clean(identity) { page = :private(@values[identity]) }
  }

  kept = Set.of(pages.filter_map(page => page.identity()))
  freed = @sharers().count((identity, _) => {
    not kept.has(identity) and @homes[identity] is :on_disk(_) and not @is_waiting(identity)
  })

  resident = pages[start..end].count(page => page is :private(_))
  if resident > @room() + freed {
    before = @appearance()
    expect @machine.regroup(edit @entries[start..end]) fails :swap_full
    expect @appearance() == before
    return
  }

  swapped = @entries.map(entry => entry.slot())
  written = @pages_written()
  writes = @writes()
  reserved = @reserved()
  expect @machine.regroup(edit @entries[start..end]) == resident
  expect @pages_written() == written + resident
  for at, slot in swapped {
    if slot is not none { expect @entries[at].slot() == slot }
  }

  @pages = pages
  expect @writes() == writes + @check_placement(start, end)
  @note_departures(start, end)
  expect @reserved() == max(reserved, @needed_frames())
}

// Checks that the resident pages that were just evicted were only parted where their device had no
// gap for them. Returns how many pieces they're in.
fn World.check_placement(self, start: Int, end: Int) -> Int {
  var used = Set.of(@sharers().keys().map(identity => @homes[identity]))
  var pieces = 0, at = start
  while at < end {
    neighbors = @pages[at..end].find_where(page => page is not :private(_)) else end - at
    if neighbors == 0 {
      at += 1
      continue
    }

    first = @entries[at].slot() else panic("the page was evicted")
    slots = List.filled_by(@machine.space.info(first.device).slots, offset => {
      Slot { ..first, offset: u32(offset) }
    })

    gaps = slots.chunks(64).list().flat_map(cluster => {
      cluster.split_where(slot => used.has(:on_disk(slot))).map(gap => gap.size)
    })

    size = min(neighbors, gaps.max() else 0)
    expect size > 0 and first.offset % 64 + size <= 64
    for slot in slots[first.offset..][..size] {
      expect @entries[at].slot() == slot and not used.has(:on_disk(slot))
      used.add(:on_disk(slot))
      at += 1
    }

    pieces += 1
  }

  pieces
}

// Marks some pages as away, and gives each that was written a new identity.
fn World.note_departures(edit self, start: Int, end: Int) {
  for at in start..end {
    if @pages[at] is :clean(identity) { @pages[at] = :away(identity) }
    :private(value) = @pages[at] else continue
    @pages[at] = :away(@values.size)
    @values.push(value)
    @homes.push(:on_disk(@entries[at].slot() else panic("the page was evicted")))
  }
}

fn World.fault(edit self, from: Int) {
  at = from + (@pages[from..].find_where(page => page is :away(_)) else return)
  limit = 1 + @rng.below(20)
  reads = @reads()
  borrowed = @machine.space.borrowed_frames()
  is_cached = @cached().has(@identity(at))
  reported = @machine.fault(edit @entries, at, limit) catch error {
    // A page that isn't shared can always have a frame that's reserved.
    expect error == :out_of_memory and @machine.ram.free_frames() == 0
    expect @is_shared(at) or @reserved() == 0
    return
  }

  expect @entries[at].is_private() and @reads() <= reads + 1
  if is_cached { expect reported == 1 and @reads() == reads }
  expect reported == @note_arrivals() and reported <= limit
  expect @machine.space.borrowed_frames() >= borrowed - limit - reported
}

fn World.read(edit self, from: Int) {
  at = from + (@pages[from..].find_where(page => page is :away(_)) else return)
  identity = @identity(at)
  limit = 1 + @rng.below(20)
  is_in_memory = @cached().has(identity) or @homes[identity] is :parked
  has_frame = @machine.ram.free_frames() + @spare_frames() > 0
  comes_clean = is_in_memory or has_frame or (@is_waiting(identity) and @reserved() > 0)
  if not comes_clean and (@is_shared(at) or @reserved() == 0) {
    expect @machine.read_fault(edit @entries, at, limit) fails :out_of_memory
    return
  }

  reads = @reads()
  private = @private()
  reported = @machine.read_fault(edit @entries, at, limit)
  expect @entries[at].is_resident() and @entries[at].is_clean() == comes_clean
  expect reported == @note_arrivals() and reported <= if is_in_memory { 1 } else { limit }
  expect @reads() == reads + Int(not is_in_memory) and @private() == private + Int(not comes_clean)
}

// Writes a new value through the next entry that's resident.
fn World.write(edit self, from: Int) {
  at = from + (@entries[from..].find_where(entry => entry.is_resident()) else return)
  if @pages[at] is :clean(identity) {
    needs_copy = @pages.count(page => page == :clean(identity)) > 1
      or (@is_shared(at) and @retirement_needs_frame(identity))
    if needs_copy and @machine.ram.free_frames() + @spare_frames() == 0 {
      expect @machine.make_private(edit @entries[at]) fails :out_of_memory
      return
    }

    frame = @entries[at].frame()
    @machine.make_private(edit @entries[at])
    expect (@entries[at].frame() != frame) == needs_copy
    @pages[at] = :private(@values[identity])
    @check_entries()
  }

  value = @rng.below(1 << 32)
  @machine.write(edit @entries, at, value)
  @entries[at].set_flags(u16(value % 1024))
  @pages[at] = :private(value)
}

fn World.retirement_needs_frame(self, identity: Int) -> Bool {
  @homes[identity] is :parked or (@is_waiting(identity) and @room() + @spare_frames() == 0)
}

fn World.relink(edit self, start: Int, end: Int) {
  frames = @entries.map(entry => entry.frame())
  sharers = @sharers()
  expect @machine.relink(edit @entries[start..end]) == @note_arrivals()
  if not @has_reads { return }

  for at, frame in frames {
    if frame is not none { expect @entries[at].frame() == frame }
    :clean(identity) = @pages[at] else continue
    if start <= at < end and sharers[identity] == 1 and @homes[identity] is :parked {
      @pages[at] = :private(@values[identity])
    }
  }

  for identity, _ in @sharers() {
    if @homes[identity] is :parked { @find_home(identity) }
  }

  for page in @pages[start..end] {
    if page.identity() is some(identity) and @homes[identity] is :parked { expect @room() == 0 }
  }
}

// Finds a page that's either parked or on an active device, by making a swapped entry for it.
fn World.find_home(edit self, identity: Int) {
  at = @pages.find_where(page => page.identity() == identity) else panic("the page has a sharer")
  var probe = @machine.fork(@entries[at..at + 1])
  @machine.evict(edit probe)
  slot = probe[0].slot() else panic("the probe was evicted")
  @machine.discard(edit probe)
  is_active = @devices.has(slot.device) and not @retiring.has(slot.device)
  @homes[identity] = if is_active { :on_disk(slot) } else { :parked }
}

// Marks the pages that have come back as private or clean, and counts them.
fn World.note_arrivals(edit self) -> Int {
  var arrivals = 0
  for at, entry in @entries {
    if entry.is_resident() and @pages[at] is :away(identity) {
      is_clean = @has_reads and entry.is_clean()
      @pages[at] = if is_clean { :clean(identity) } else { :private(@values[identity]) }
      arrivals += 1
    }
  }

  arrivals
}

fn World.share(edit self, start: Int, end: Int) {
  distance = @scale.table_size * (1 + @rng.below(processes - 1))
  for at in start..end {
    other = (at + distance) % @entries.size
    if @pages[at].identity() is not none and @pages[other] is :unmapped {
      @entries[other] = @machine.space.share(@entries[at])
      @pages[other] = @pages[at]
    }
  }
}

fn World.discard(edit self, start: Int, end: Int) {
  reserved = @reserved()
  @machine.discard(edit @entries[start..end])
  @pages[start..end].fill(:unmapped)
  expect @reserved() == max(@needed_frames(), reserved - (end - start))
}

fn World.retire(edit self, device: u8) {
  if @retiring.has(device) { return }
  remaining = @frames + @active_slots() - @machine.space.info(device).slots

  // A cached page that stays on its device takes both a slot and a frame.
  doubled = @cached().count(identity => {
    @homes[identity] is :on_disk(slot) and slot.device != device and not @is_waiting(identity)
  })

  if @private() + @sharers().size + doubled > remaining {
    expect @machine.retire(device) fails :pages_wont_fit
  } else {
    @machine.retire(device)
    @retiring.add(device)
  }
}

// Takes a step of a retirement, and removes the device if that empties it.
fn World.step(edit self, device: u8, budget: Int) {
  before = @machine.space.info(device).pages
  borrowed = @machine.space.borrowed_frames()
  spare = @spare_frames()
  left = @machine.step(device, budget)
  expect before - budget <= left <= before
  expect @machine.space.borrowed_frames() == borrowed - min(spare, budget)
  if @has_reads {
    @note_moves(device, before - left)
  } else {
    expect @spare_frames() == max(spare - budget, 0)
  }

  if left == 0 {
    @machine.space.remove_device(device)
    @retiring.swap_remove(device)
    @devices.retain(other => other != device)
  }
}

// Finds where a device's first pages went. Only a lack of room can have left one in memory.
fn World.note_moves(edit self, device: u8, pages: Int) {
  waiting = @sharers()
    .keys()
    .filter(identity => @homes[identity] is :on_disk(slot) and slot.device == device)
    .sorted_by(identity => if @homes[identity] is :on_disk(slot) { slot.offset } else { 0 })
  for identity in waiting[..pages] { @find_home(identity) }
  cached = @cached()
  is_full = @infos().all(info => info.is_retiring or info.pages == info.slots)
  for identity in waiting[..pages] {
    if @homes[identity] is :parked { expect is_full or (cached.has(identity) and @room() == 0) }
  }
}

fn World.identity(self, at: Int) -> Int { @pages[at].identity() else panic("the page is a sharer") }

fn World.is_shared(self, at: Int) -> Bool { @sharers()[@identity(at)] > 1 }

// Returns the identities that have clean entries.
fn World.cached(self) -> Set<Int> {
  Set.of(@pages.filter_map(page => if page is :clean(identity) { identity } else { none }))
}

// Whether a page is still on a retiring device.
fn World.is_waiting(self, identity: Int) -> Bool {
  @homes[identity] is :on_disk(slot) and @retiring.has(slot.device)
}

fn World.infos(self) -> List<DeviceInfo> { @devices.map(device => @machine.space.info(device)) }

// Returns what a kernel can see of its entries, devices and frames.
fn World.appearance(self) -> (List<u64>, List<DeviceInfo>, Int) {
  (@entries.map(entry => entry.bits), @infos(), @machine.ram.free_frames())
}

fn World.reads(self) -> Int { @infos().sum(info => info.traffic.reads) }

fn World.writes(self) -> Int { @infos().sum(info => info.traffic.writes) }

fn World.pages_written(self) -> Int { @infos().sum(info => info.traffic.pages_written) }

fn World.on_devices(self) -> Int { @infos().sum(info => info.pages) }

// The pages that are on active devices, or would have a slot on one held back for them.
fn World.wanting_slots(self) -> Int {
  @on_devices() - @cached().count(identity => @is_waiting(identity))
}

fn World.active_slots(self) -> Int {
  @devices.sum(device => if @retiring.has(device) { 0 } else { @machine.space.info(device).slots })
}

fn World.private(self) -> Int { @pages.count(page => page is :private(_)) }

// A page that's on no device and has no clean entry has to be in a borrowed frame. The other frames
// are reserved.
fn World.reserved(self) -> Int {
  mapped = @cached().count(identity => @homes[identity] is :parked)
  @machine.space.borrowed_frames() - (@sharers().size - @on_devices() - mapped)
}

fn World.needed_frames(self) -> Int { max(@wanting_slots() - @active_slots(), 0) }

fn World.spare_frames(self) -> Int { @reserved() - @needed_frames() }

// Returns how many entries each page has, other than a private one.
fn World.sharers(self) -> Map<Int, Int> {
  var sharers = Map<Int, Int>()
  for page in @pages {
    if page.identity() is some(identity) { sharers.increment(identity) }
  }

  sharers
}

fn World.room(self) -> Int { max(@active_slots() - @wanting_slots(), 0) }

fn World.check_entries(self) {
  sharers = @sharers()
  var owners = Map<Slot, Int>(), frames = Map<Int, Frame>(), in_use = Set<Frame>()
  for at, entry in @entries {
    match @pages[at] {
      :unmapped => expect entry.bits == 0
      :private(value) => {
        expect entry.frame() is some(frame) and @machine.ram.page(frame).load_le32(0) == value
        expect entry.flags() == value % 1024 and entry.is_private()
        in_use.add(entry.frame() else 0)
      }
      :clean(identity) => {
        frame = entry.frame() else panic("a clean entry is resident")
        expect entry.is_clean() and frames.get_or_insert(identity, frame) == frame
        expect @machine.ram.page(frame).load_le32(0) == @values[identity]
        expect entry.flags() == @values[identity] % 1024
        expect @machine.space.sharers(entry) == sharers[identity]
        in_use.add(frame)
      }
      :away(identity) => {
        expect entry.slot() is some(slot) and owners.get_or_insert(slot, identity) == identity
        expect @machine.space.sharers(entry) == sharers[identity]
      }
    }
  }

  expect in_use.size == @private() + frames.size
  if not @has_reads { return }

  // The slots that are in use on an active device are just those that entries lead to.
  homes = Set.of(sharers.keys().map(identity => @homes[identity]))
  for device in @devices {
    info = @machine.space.info(device)
    pages = homes.count(home => home is :on_disk(slot) and slot.device == device)
    expect info.pages == pages and (info.is_retiring or info.used_slots == pages)
  }
}

fn World.check_totals(self) {
  mapped = @private() + @cached().size
  expect @machine.ram.free_frames() == @frames - mapped - @machine.space.borrowed_frames()
  expect @machine.space.room() == @room()

  // Every page has somewhere to be once the retiring devices are gone.
  expect @reserved() >= 0 and @wanting_slots() <= @active_slots() + @reserved()

  // No frame stays reserved once they're empty.
  expect @reserved() <= @infos().sum(info => if info.is_retiring { info.pages } else { 0 })
}

// Makes a random call, after which a device may only have been written if it isn't retiring, and
// every faster one is full or retiring.
fn World.act_and_check(edit self) {
  writes = Map.of(@devices, device => (device, @machine.traffic(device).writes))
  @act()
  for device in @devices {
    info = @machine.space.info(device)
    expect info.is_retiring == @retiring.has(device)
    if info.traffic.writes == (writes.get(device) else 0) { continue }
    expect not info.is_retiring
    for other in @infos() {
      expect other.speed <= info.speed or other.is_retiring or other.used_slots == other.slots
    }
  }

  @check_entries()
  @check_totals()
}

// Finishes the retirements and reads back every page. Then nothing should be left in use.
fn World.finish(edit self) {
  // No device has over 140 slots, which are in three clusters.
  for device in @retiring.keys() {
    before = @machine.space.info(device).pages
    for _ in 0..143 { @machine.step(device, budget: 1) }
    expect @machine.space.info(device).pages == 0
    if @has_reads { @note_moves(device, before) }
  }

  for at in 0..@pages.size {
    if @entries[at].is_resident() { @discard(at, at + 1) }
  }

  for at in 0..@pages.size {
    :away(identity) = @pages[at] else continue

    // If parked pages fill the memory, there's no frame for a copy, so only the last sharer reads.
    if @machine.ram.free_frames() == 0 { @discard_others(at) }
    expect @machine.load(edit @entries, at) == @values[identity]
    @pages[at] = :private(@values[identity])
    @discard(at, at + 1)
  }

  @check_totals()
  expect @infos().all(info => info.used_slots == 0) and @machine.space.forwarded_slots() == 0
  expect @machine.ram.free_frames() == @frames
}

// Discards the entries that share a page with this one.
fn World.discard_others(edit self, at: Int) {
  for other in at + 1..@pages.size {
    if @pages[other] == @pages[at] { @discard(other, other + 1) }
  }
}

test "random work agrees with a plain account of the pages" (seed: u32) {
  set_time_limit(120s)
  var world = World.new(seed, :roomy)
  for _ in 0..250 { world.act_and_check() }
  world.finish()
}

test "random work on a few slots and frames agrees with a plain account" (seed: u32) {
  set_time_limit(120s)
  var world = World.new(seed, :cramped)
  for _ in 0..1000 { world.act_and_check() }
  world.finish()
}

test "random work with faults for reading agrees with a plain account" (seed: u32) {
  set_time_limit(120s)
  var world = World.new(seed, :roomy, has_reads: true)
  for _ in 0..250 { world.act_and_check() }
  world.finish()
}

test "faults for reading on a few slots and frames agree with a plain account" (seed: u32) {
  set_time_limit(120s)
  var world = World.new(seed, :cramped, has_reads: true)
  for _ in 0..1000 { world.act_and_check() }
  world.finish()
}

test "random work with regrouping agrees with a plain account" (seed: u32) {
  set_time_limit(120s)
  var world = World.new(seed, :roomy, has_reads: true, regroups: true)
  for _ in 0..250 { world.act_and_check() }
  world.finish()
}

test "regrouping on a few slots and frames agrees with a plain account" (seed: u32) {
  set_time_limit(120s)
  var world = World.new(seed, :cramped, has_reads: true, regroups: true)
  for _ in 0..1000 { world.act_and_check() }
  world.finish()
}
