// A swap layer for a teaching kernel. It finds slots on swap devices for evicted pages, and brings
// the pages back.
//
// The kernel owns its memory and its page tables, and lends them to each call. Always pass a
// SwapSpace the same Memory, and no swapped or clean entries but its own.

pub module

part caching, eviction, faults, following, lookups, moving, naming, regrouping, relinking
part reserved_frames, retirement, proofs/swapspace

import ./cache { Cache, shares_are_frames }
import ./device {
  Device, allocate, forwarded_to_counts_slots, pages_are_counted, pages_to_move, total_room,
  usable_gap,
}
import ./disk
import ./entry
import ./free_space { FreeSpace, max_slots }
import ./memory
import ./runs { Run, cluster_size }

pub type Entry = entry.Entry
pub type Flags = entry.Flags
pub type Frame = entry.Frame
pub type Slot = entry.Slot
pub type Ram = memory.Ram
pub type Traffic = disk.Traffic
pub trait Memory = memory.Memory

// An entry has 8 bits for a device's number, and 32 for a slot on it.
pub const max_devices = entry.max_devices
pub type SlotCount = Int where 1 <= it <= max_slots

pub unique type SwapSpace {
  pub readonly page_size: Size,
  devices: List<Device> = [],
  cache: Cache,
  // Frames that retirements will need, and the number of parked pages that have no clean entries.
  reserved: List<Frame> = [],
  parked: Size = 0,
}
  claim @devices.size <= max_devices
  // Whatever is called, every page on a retiring device has somewhere to go.
  claim pages_to_move(@devices) <= total_room(@devices) + @reserved.size
  // Spare frames go back at least as fast as pages leave, so none outlasts the retirements.
  claim every pub method {
    if (old self).has_page_for_each_frame() { @has_page_for_each_frame() }
  }
  // No call sets a retirement back, and each of its steps takes it forward.
  claim every method except [add_device] { has_kept_progress(@devices, old @devices) }
  // The records keep an exact account of the entries that name each slot. The calls that are left
  // out here take entries, and each has its own claim.
  claim every pub method except [evict, fault, read_fault, make_private, share, discard, relink] {
    every named: Name { @names(named) == (old self).names(named) }
  }

// There's no way around the rules that are proved of `allocate`.
claim never uses FreeSpace.take_run except [allocate]

pub data DeviceInfo {
  speed: Int,
  is_retiring: Bool,
  slots: Size,
  // The slots that entries name or are forwarded through, and the pages that are on the device.
  // These only differ on one that's retiring.
  used_slots: Size,
  pages: Size,
  traffic: Traffic,
}

pub type SwapError =
  | too_many_devices
  | no_such_device
  | swap_full
  | out_of_memory
  | pages_wont_fit
  | already_retiring
  | not_retiring
  | not_empty

SwapError is Shown {
  fn text(self) -> Text {
    match self {
      :too_many_devices => "all {max_devices} device numbers are in use"
      :no_such_device => "no swap device has that number"
      :swap_full => "the swap devices have no room for the pages"
      :out_of_memory => "no frame is free for the page"
      :pages_wont_fit => "memory and the other devices can't hold the device's pages"
      :already_retiring => "the device is already retiring"
      :not_retiring => "the device isn't retiring"
      :not_empty => "the device still has pages"
    }
  }
}

pub fn SwapSpace.new(page_size: Size = 4096) -> SwapSpace {
  require page_size > 0
  claim every named: Name { result.names(named) == 0 }
  claim result.has_page_for_each_frame()

  SwapSpace { page_size, cache: Cache.new() }
}

// Adds a simulated device, and returns its number. Speeds are only compared, and higher is faster.
pub fn SwapSpace.add_device(edit self, slots: SlotCount, speed: Int) -> u8 fails SwapError {
  claim fails
    == (old @devices.size == max_devices
      and not (old @devices).any(device => device.is_forgotten()))
  claim if succeeds {
    result < @devices.size and @devices[result].room() == slots and @devices[result].speed == speed
  }

  // Only a device that's gone, and has no slot in use, is ever replaced.
  claim every number, device in old @devices {
    number < @devices.size and (identical(@devices[number], device) or device.is_forgotten())
  }

  number = @devices.find_where(device => device.is_forgotten()) else @devices.size
  if number == max_devices { fail SwapError.too_many_devices }
  device = Device.new(slots, speed, @page_size)
  if number < @devices.size { @devices[number] = device } else { @devices.push(device) }
  u8(number)
}

pub fn SwapSpace.info(self, number: u8) -> DeviceInfo fails SwapError {
  device = @device(number)
  DeviceInfo {
    speed: device.speed,
    is_retiring: device.state is :retiring,
    slots: device.slots(),
    used_slots: device.used_slots(),
    pages: device.pages,
    traffic: device.disk.traffic,
  }
}

fn SwapSpace.device(self, number: u8) -> read Device {
  device = @devices.get(number) else fail SwapError.no_such_device
  if device.state is :removed { fail SwapError.no_such_device }
  device
}

// Returns how many more pages can be evicted. It leaves out the slots that retirements will need.
pub fn SwapSpace.room(self) -> Size {
  claim result == max(@spare_slots(), 0)
  claim never panics

  prove total_room(@devices) <= max_devices * max_slots and pages_to_move(@devices) >= 0
  max(-@shortfall(), 0)
}

// The free slots that no retirement needs. It's negative if they need frames as well.
spec fn SwapSpace.spare_slots(self) -> Int { total_room(@devices) - pages_to_move(@devices) }

// The free slots that can be filled, if retirements use all of their reserved frames.
spec fn SwapSpace.usable_slots(self) -> Int {
  min(total_room(@devices), @spare_slots() + @reserved.size)
}

// Returns another entry like one that's swapped or clean, as for a child process. It has the same
// flags.
pub fn SwapSpace.share(edit self, entry: Entry) -> Entry {
  require entry.is_swapped() or entry.is_clean()
  claim if entry.slot() is some(named) { result.slot() == (old self).home(named) }
  claim result.clean_frame() == entry.clean_frame() and result.flags() == entry.flags()
  claim every named: Name {
    @names(named) == (old self).names(named) + Int(has_name(result, named))
  }

  if not entry.is_swapped() {
    frame = entry.frame() else panic("the entry is clean")
    @cache.join(frame)
    return Entry.clean(frame, entry.flags())
  }

  slot = @home(swapped_slot(entry))
  @devices[slot.device].share(slot.offset)
  Entry.swapped(slot, entry.flags())
}

// Returns how many entries share the page of one that's swapped or clean, including this one.
pub fn SwapSpace.sharers(self, entry: Entry) -> Size {
  require entry.is_swapped() or entry.is_clean()

  slot = @home(@slot_of(entry) else panic("the entry is swapped or clean"))
  clean = if @frame_of(slot) is some(frame) { @cache.entries(frame) } else { 0 }

  // The device has counted the clean ones as one.
  @devices[slot.device].sharers(slot.offset) + max(clean - 1, 0)
}

// Empties some entries, as when a process exits. It frees the frames and slots that nothing else
// needs. A swapped or clean entry that's dropped in any other way keeps them for good.
pub fn SwapSpace.discard(edit self, edit memory: any Memory, edit entries: [Entry]) {
  claim every entry in entries { entry.bits == 0 }
  claim @reserved.size == max(@needed_frames(), old @reserved.size - entries.size)
  claim every named: Name {
    @names_besides(entries, named) == (old self).names_besides(old entries, named)
  }

  @follow_moves(edit entries)
  var at = 0
  while at < entries.size {
    invariant @are_up_to_date(entries[at..])
    invariant pages_to_move(@devices) >= pages_to_move(old @devices) - at
    invariant @has_kept_needed_frames(old self, at)
    invariant every named: Name {
      @names_besides(entries[at..], named) == (old self).names_besides(old entries, named)
    }

    at += @let_go(edit memory, entries[at..])
  }

  for edit entry in entries { entry = Entry.empty() }
  @return_spare_frames(edit memory, most: entries.size)
}

// Lets go of the first entry's page, and of those that follow it on its device. Returns how many
// entries that covered.
fn SwapSpace.let_go(edit self, edit memory: any Memory, entries: [Entry]) -> Size {
  proved require @are_up_to_date(entries)
  claim 1 <= result <= entries.size and @are_up_to_date(entries)
  claim pages_to_move(@devices) >= pages_to_move(old @devices) - result
  claim @has_kept_needed_frames(old self, result)
  claim every named: Name {
    @names(named) == (old self).names(named) - naming(entries[..result], named)
  }

  if entries[0].clean_frame() is some(frame) {
    proof one_is_clean(entries[..1], frame)
    if @leave_frame(frame) { memory.release(frame) }
    return 1
  }

  if entries[0].frame() is some(frame) { memory.release(frame) }
  slot = entries[0].slot() else return 1
  if @parked_in(slot) is some(frame) {
    if @leave_in_memory(slot) { memory.release(frame) }
    return 1
  }

  run = @neighborhood(entries, 0, slot, cluster_size)
  @release_run(slot.device, run)
  proof run_is_named_once(entries[..run.size], slot.device, run)
  run.size
}

// Takes a sharer from each slot of a run whose pages are on their device.
fn SwapSpace.release_run(edit self, number: u8, run: Run) {
  proved require number < @devices.size, run.size > 0, run.first >= @devices[number].passed()
  claim pages_to_move(@devices) >= pages_to_move(old @devices) - run.size
  claim @spare_slots() <= (old self).spare_slots() + run.size
  claim every named: Name {
    @names(named) == (old self).names(named) - Int(is_in_run(named, number, run))
  }

  claim every slot: Slot {
    if (old self).next_of(slot) is none { @next_of(slot) is none }
  }

  @devices[number].release(run)
  proof device_changes(old @devices, @devices, number)
}
