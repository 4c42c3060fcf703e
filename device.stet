// One swap device: its storage, and the records that are kept about its slots.

part device_terms, proofs/device

import ./batches { Batches }
import ./slots_by_frame { SlotsByFrame }
import ./disk { Disk }
import ./entry { Frame, Slot, max_devices }
import ./forwarding { Destination, Forwarding, fits }
import ./frames_by_slot { FramesBySlot, frames_fit }
import ./free_space { FreeSpace, all_are_free, free_from_skips }
import ./runs { Run, cluster_size, width_is_last_bit }
import ./sharers { Sharers }

// A device that has been removed has no disk, but keeps its records while any entry names it.
pub type State = active | retiring | removed

pub type Device {
  pub readonly speed: Int,
  pub readonly state: State = :active,
  // The pages that are on the disk. A slot whose page has been moved is in use, but has none.
  pub readonly pages: Size = 0,
  pub disk: Disk,
  pub readonly batches: Batches,
  space: FreeSpace,
  counts: Sharers,
  forwarding: Forwarding,
  pub readonly frames_by_slot: FramesBySlot,
}
  claim @counts.size() == @space.size and @forwarding.end() <= @space.size
  claim @batches.clusters() == @space.size.ceil_div(cluster_size)
  // The free slots are just those with no sharers.
  claim every offset in 0..@space.size { @space.is_free(offset) == (@counts.of(offset) == 0) }
  claim @pages == @space.size - @forwarding.end() - @space.free_from(@forwarding.end())
  // Only a page that's on the disk is recorded as cached.
  claim every offset: Int {
    if @frames_by_slot.has(offset) { offset >= @forwarding.end() and @counts.of(offset) > 0 }
  }
  claim @frames_by_slot.size() <= @pages
  claim if @state is :active { @forwarding.end() == 0 }
  claim if @state is :removed { @pages == 0 }
  // A forgotten device keeps no records.
  claim if @state is :removed and @space.free_slots == @space.size { @space.size == 0 }
  claim every method { @speed == old @speed }

pub fn Device.new(slots: Size, speed: Int, page_size: Size) -> Device {
  claim result.state is :active and result.speed == speed and result.room() == slots
  claim every offset: Size { result.sharers_of(offset) == 0 }

  Device {
    speed,
    disk: Disk.new(slots, page_size),
    batches: Batches.new(slots),
    space: FreeSpace.new(slots),
    counts: Sharers.new(slots),
    forwarding: Forwarding.new(),
    frames_by_slot: FramesBySlot.new(),
  }
}

pub fn Device.slots(self) -> Size { @space.size }

pub fn Device.used_slots(self) -> Size { @space.size - @space.free_slots }

// Returns how many more pages the device will take.
pub fn Device.room(self) -> Size {
  if @state is :active { @space.free_slots } else { 0 }
}

// Picks the device for a run of pages. Among the fastest that have room, it's the first that can
// keep the most of them together.
fn choose(devices: [Device], wanted: Size) -> Size? {
  claim (result is none) == devices.all(device => device.room() == 0)
  claim if result is some(chosen) {
    chosen < devices.size and devices[chosen].room() > 0 and every device in devices {
      if device.speed > devices[chosen].speed { device.room() == 0 }
    }
  }

  claim if result is some(chosen) {
    every device in devices {
      device.room() == 0 or not device.is_better(devices[chosen], wanted)
    }
  }

  var best: Size? = none
  for number, device in devices {
    if device.room() == 0 { continue }
    if best is some(rival) and not device.is_better(devices[rival], wanted) { continue }
    best = number
  }

  best
}

// Returns the most slots that `allocate` would hand out side by side, which is 0 if there's no
// room.
pub fn usable_gap(devices: [Device]) -> Size {
  // If a device that takes pages has a longer gap, there's a faster one that has room.
  claim every device in devices {
    if device.room() > 0 and device.space.longest_gap() > result {
      any faster in devices { faster.speed > device.speed and faster.room() > 0 }
    }
  }

  chosen = choose(devices, cluster_size) else return 0
  devices[chosen].space.longest_gap()
}

// Every slot is handed out here. Returns a device's number, and up to `wanted` of its slots.
pub fn allocate(edit devices: [Device], wanted: Size) -> (u8, Run) {
  proved require devices.size <= max_devices, 1 <= wanted <= cluster_size, total_room(devices) > 0
  spec number = result.0
  spec run = result.1
  claim number < devices.size and devices[number].was_allocated((old devices)[number], run)
  claim run.size > 0 and run.size == min(wanted, usable_gap(old devices))
  claim identical(devices, (old devices).with_item_at(number, devices[number]))

  // Neighbors are only parted if the device has no gap for them.
  claim run.size == wanted
    or every first: Size { not (old devices)[number].has_gap(first, run.size + 1) }

  // Pages go at the start of a gap, and so never cut one in two.
  claim run.first % cluster_size == 0 or (old devices)[number].sharers_of(run.first - 1) > 0

  // A slower device is chosen only when every faster one is full or retiring.
  claim every device in old devices {
    if device.speed > devices[number].speed { device.room() == 0 }
  }

  claim total_room(devices) == total_room(old devices) - run.size
  claim pages_to_move(devices) == pages_to_move(old devices)
  claim never panics

  chosen = choose(devices, wanted) else panic("the caller has made sure that there's room")
  (u8(chosen), devices[chosen].allocate(wanted))
}

// The free slots that can be given pages.
pub spec fn total_room(devices: [Device]) -> Int { devices.sum(device => device.room()) }

// The pages on retiring devices that need somewhere to go. A cached one already has a frame.
pub spec fn pages_to_move(devices: [Device]) -> Int {
  devices.sum(device => if device.state is :retiring { device.uncached_pages() } else { 0 })
}

fn Device.is_better(self, rival: Device, wanted: Size) -> Bool {
  if @speed != rival.speed { return @speed > rival.speed }
  min(@space.longest_gap(), wanted) > rival.space.longest_gap()
}

// Whether a run had no sharers and now has one each, and no other slot has changed.
pub spec fn Device.was_allocated(self, before: Device, run: Run) -> Bool {
  before.state is :active
    and @state is :active
    and @slots() == before.slots()
    and @room() == before.room() - run.size
    and @pages == before.pages + run.size
    and run.first % cluster_size + run.size <= cluster_size
    and run.first + run.size <= @slots()
    and every offset: Size {
      if run.has(offset) {
        before.sharers_of(offset) == 0 and @sharers_of(offset) == 1
      } else {
        @sharers_of(offset) == before.sharers_of(offset)
      }
    }
}

// Takes up to `wanted` consecutive slots as one batch, with one sharer each.
fn Device.allocate(edit self, wanted: Size) -> Run {
  proved require 1 <= wanted <= cluster_size, @room() > 0
  claim @was_allocated(old self, result) and 1 <= result.size <= wanted
  claim result.size == min(wanted, (old @space).longest_gap())
  claim result.size == wanted
    or every first: Size { not (old self).has_gap(first, result.size + 1) }
  claim result.first % cluster_size == 0 or (old self).sharers_of(result.first - 1) > 0
  claim never panics

  run = @space.take_run(wanted)
  @counts.start(run)
  @batches.start(run)
  @pages += run.size
  run
}

// Divides a run that was just allocated into the batches that its pages were in on another device.
pub fn Device.inherit_batches(edit self, run: Run, source: Device, from: Size) {
  claim identical(self, Device { ..old self, batches: @batches }) and @has_same_sharers(old self)

  @batches.divide_like(run, source.batches, from)
}

pub fn Device.sharers(self, offset: Size) -> Size { @counts.count(offset) }

pub fn Device.share(edit self, offset: Size, more: Size = 1) {
  claim every other: Size {
    @sharers_of(other) == (old self).sharers_of(other) + if other == offset { more } else { 0 }
  }

  claim identical(self, Device { ..old self, counts: @counts })
  claim every slot: Slot {
    @forwarded_to(slot)
      == (old self).forwarded_to(slot) + if @leads_to(offset, slot) { more } else { 0 }
  }

  @counts.add(offset, more)
  proof one_flow_changes(old @counts, @forwarding, @counts, @forwarding, offset)
}

// Takes a sharer from each slot of a run, and frees those that have none left. Slots whose pages
// have been moved are released one at a time.
pub fn Device.release(edit self, run: Run) {
  proved require run.size > 0, run.first >= @passed() or run.size == 1
  claim every offset: Size {
    @sharers_of(offset) == (old self).sharers_of(offset) - Int(run.has(offset))
  }

  claim every slot: Slot {
    @forwarded_to(slot) == (old self).forwarded_to(slot) - Int((old self).leads_to(run.first, slot))
  }

  claim @work_left() <= (old self).work_left()
  claim @state == old @state and @pages <= old @pages and @room() >= (old self).room()
  claim @frames_by_slot.size() == (old @frames_by_slot).size()
  claim @room() - (old self).room() == if @state is :active { old @pages - @pages } else { 0 }
  claim if (old self).sharers_of(run.first) > 1 and run.size == 1 { @pages == old @pages }
  claim @pages >= old @pages - if run.first >= (old self).passed() { run.size } else { 0 }
  claim @slots() == 0
    or (identical(@forwarding, old @forwarding) and @slots() == (old self).slots())
  claim if (old self).has_page(run.first) and @sharers_of(run.first) == 0 {
    @pages < old @pages and (@state is :retiring or @room() > (old self).room())
  }

  unused = @counts.remove(run)
  proof one_flow_changes(old @counts, @forwarding, @counts, @forwarding, run.first)
  proof width_is_last_bit(unused)
  prove every offset in 0..@space.size {
    has_bit(unused, offset - run.cluster() * cluster_size)
      == (run.has(offset) and @counts.of(offset) == 0)
  }

  if unused == 0 { return }
  check_cached_are_kept(@frames_by_slot, @counts, run)
  @space.give_back(run.cluster(), unused)
  if run.first >= @forwarding.end() { @pages -= unused.count_ones() }
  proof cached_are_pages(@frames_by_slot, @space, @forwarding.end())
  if @state is :removed and @space.free_slots == @space.size {
    proof all_are_free(@space)
    proof no_sharers_no_flow(@counts, @forwarding)
    self = Device.forgotten(@speed)
  }
}

fn check_cached_are_kept(cached: FramesBySlot, counts: Sharers, run: Run) {
  claim every offset in run.first..run.first + run.size {
    if cached.has(offset) { counts.of(offset) > 0 }
  }

  if cached.size() == 0 { return }
  for offset in run.first..run.end() {
    if counts.count(offset) == 0 and cached.get(offset) is not none {
      panic("a slot that a clean entry leads to was about to be freed")
    }
  }
}

pub fn Device.uncached_pages(self) -> Size { @pages - @frames_by_slot.size() }

// Records that a page on the disk now has clean entries.
pub fn Device.cache(edit self, offset: Size, frame: Frame) {
  require offset >= @passed(), @sharers(offset) > 0
  claim identical(self, Device { ..old self, frames_by_slot: @frames_by_slot })
    and @has_same_sharers(old self)
  claim @uncached_pages() == (old self).uncached_pages() - 1

  @frames_by_slot.add(offset, frame)
  proof cached_are_pages(@frames_by_slot, @space, @forwarding.end())
}

// Forgets the frames of a run's cached pages, and returns them in order.
pub fn Device.uncache(edit self, run: Run) -> List<Frame> {
  claim identical(self, Device { ..old self, frames_by_slot: @frames_by_slot })
    and @has_same_sharers(old self)
  claim result.size == (old @frames_by_slot).between(run.first, run.first + run.size)
  claim @uncached_pages() == (old self).uncached_pages() + result.size and @is_uncached(run)

  @frames_by_slot.remove(run)
}

pub fn Device.start_retiring(edit self) {
  proved require @state is :active

  @state = :retiring
  @forwarding.reserve(@slots())
}

// The slots before this one have no pages. It's 0 while the device is active.
pub fn Device.passed(self) -> Size { @forwarding.end() }

// Returns the next run of pages in the cluster that retirement has reached.
pub fn Device.next_to_move(self) -> Run? {
  proved require @state is :retiring, @pages > 0
  claim if result is some(run) { @is_next(run) } else { @is_at_free_end() }
  claim never panics

  @space.used_run_from(@passed())
}

// Passes the rest of that cluster, which has no pages.
pub fn Device.pass_cluster(edit self) {
  proved require @state is :retiring, @pages > 0, @is_at_free_end()
  claim @passed() == ((old self).passed() / cluster_size + 1) * cluster_size
  claim @pages == old @pages and @state is :retiring and @has_same_sharers(old self)

  @pass_to(min((@passed() + 1).round_up(cluster_size), @slots()), moved: 0)
}

// Passes a run whose pages have been copied. Its slots then read as parked, though in no real
// frames, so the caller has to forward each of them.
pub fn Device.mark_moved(edit self, run: Run) {
  proved require @is_next(run), @is_uncached(run)
  claim @passed() == run.first + run.size and identical(@frames_by_slot, old @frames_by_slot)
  claim @pages == old @pages - run.size and @state is :retiring and @has_same_sharers(old self)
  claim @awaits_slots(run)

  @pass_to(run.end(), moved: run.size)

  // If this parts a batch, its pieces stay two batches even if they're both parked.
  if run.end() < @slots() { @batches.cut_before(run.end()) }
}

// Passes the slots before `end`. The last few of them had pages that were moved, and the rest none.
fn Device.pass_to(edit self, end: Size, moved: Size) {
  proved require @state is :retiring, @passed() < end <= @slots(), moved <= end - @passed()
  proved require every offset in @passed()..end { @has_page(offset) == (offset >= end - moved) }
  proved require every offset in end - moved..end { not @frames_by_slot.has(offset) }
  claim @passed() == end and @pages == old @pages - moved and @state is :retiring
  claim @has_same_sharers(old self)
  claim @awaits_slots(Run { first: end - moved, size: moved })
  claim never panics except [Disk.erase]

  proof free_from_skips(@space, @passed(), end - moved, end)
  @forwarding.pass_to(end)
  proof one_flow_changes(@counts, old @forwarding, @counts, @forwarding, end)
  @pages -= moved
  proof cached_are_pages(@frames_by_slot, @space, end)
  if end % cluster_size == 0 { @disk.erase(end / cluster_size - 1) }
}

// Records where a slot's page went. Once that's another slot, it's never changed.
pub fn Device.forward(edit self, offset: Size, to: Destination) {
  proved require fits(to), @awaits_slots(Run { first: offset, size: 1 })
  claim identical(self, Device { ..old self, forwarding: @forwarding })
  claim @passed() == (old self).passed() and @forwarded(offset) == to
  claim every other in 0..@passed() {
    other == offset or @forwarded(other) == (old self).forwarded(other)
  }

  claim every slot: Slot {
    @forwarded_to(slot)
      == (old self).forwarded_to(slot) + if to == :slot(slot) { @sharers_of(offset) } else { 0 }
  }

  @forwarding.set(offset, to)
  proof one_flow_changes(@counts, old @forwarding, @counts, @forwarding, offset)
}

// Returns where a slot's page went, or none if it's still there.
pub fn Device.forwarded(self, offset: Size) -> Destination? { @forwarding.get(offset) }

pub inline fn Device.is_shared_and_parked(
  self,
  offset: Size,
  slots_by_frame: SlotsByFrame,
) -> Bool {
  some(:frame(frame)) = @forwarded(offset) else return false

  // One sharer may stand for several clean entries. A free slot's frame means nothing.
  sharers = @sharers(offset)
  sharers > 1 or (sharers == 1 and slots_by_frame.entries(frame) > 1)
}

// Returns the batch of a shared, parked page. It ends at any page that isn't shared, since that one
// will stay in memory.
pub fn Device.parked_batch(self, offset: Size, slots_by_frame: SlotsByFrame) -> Run {
  var first = offset, end = offset + 1
  while @joins_in_cluster(first) and @is_shared_and_parked(first - 1, slots_by_frame) { first -= 1 }
  while @joins_in_cluster(end) and @is_shared_and_parked(end, slots_by_frame) { end += 1 }
  Run { first, size: end - first }
}

fn Device.joins_in_cluster(self, offset: Size) -> Bool {
  offset % cluster_size != 0 and @batches.is_joined(offset)
}

pub fn Device.remove(edit self) {
  require @pages == 0
  claim @state is :removed and @has_same_sharers(old self)

  if @used_slots() == 0 {
    proof no_sharers_no_flow(@counts, @forwarding)
    self = Device.forgotten(@speed)
  } else {
    @state = :removed
    @disk = Disk.new(slots: 0, page_size: 0)
  }
}

// Whether the device is gone and nothing names it, so that another can have its number.
pub fn Device.is_forgotten(self) -> Bool { @state is :removed and @used_slots() == 0 }

fn Device.forgotten(speed: Int) -> Device {
  claim result.state is :removed and result.speed == speed and result.slots() == 0

  Device { ..Device.new(slots: 0, speed, page_size: 0), state: :removed }
}
