// A swap layer for a teaching kernel. It finds slots on swap devices for evicted pages, and brings
// the pages back.
//
// The kernel owns its memory and its page tables, and lends them to each call. Always pass a
// SwapSpace the same Memory, and no swapped or clean entries but its own.
//
// This file declares the SwapSpace, adds its devices and reports on them. Each of its other jobs
// has a part, whose header says what it is.

pub module

part caching, eviction, faults, following, lookups, moving, naming, pieces, regrouping, relinking
part reserved_frames, retirement, sharing, proofs/swapspace

import ./slots_by_frame { SlotsByFrame, shares_are_frames }
import ./device {
  Device, allocate, forwarded_to_counts_slots, pages_are_counted, pages_to_move, total_room,
  usable_gap,
}
import ./disk
import ./entry
import ./free_space { FreeSpace, max_slots }
import ./memory
import ./runs { Run, cluster_size }

pub type Entry = entry.Entry
pub type Flags = entry.Flags
pub type Frame = entry.Frame
pub type Slot = entry.Slot
pub type Ram = memory.Ram
pub type Traffic = disk.Traffic
pub trait Memory = memory.Memory

// An entry has 8 bits for a device's number, and 32 for a slot on it.
pub const max_devices = entry.max_devices
pub type SlotCount = Int where 1 <= it <= max_slots

pub unique type SwapSpace {
  pub readonly page_size: Size,
  devices: List<Device> = [],
  slots_by_frame: SlotsByFrame,
  // Frames that retirements will need, and the number of parked pages that have no clean entries.
  reserved: List<Frame> = [],
  parked: Size = 0,
}
  claim @devices.size <= max_devices
  // Whatever is called, every page on a retiring device has somewhere to go.
  claim pages_to_move(@devices) <= total_room(@devices) + @reserved.size
  // Spare frames go back at least as fast as pages leave, so none outlasts the retirements.
  claim every pub method {
    if (old self).has_page_for_each_frame() { @has_page_for_each_frame() }
  }
  // No call sets a retirement back, and each of its steps takes it forward.
  claim every method except [add_device] { has_kept_progress(@devices, old @devices) }
  // The records keep an exact account of the entries that name each slot. The calls that are left
  // out here take entries, and each has its own claim.
  claim every pub method except [evict, fault, read_fault, make_private, share, discard, relink] {
    every named: Name { @names(named) == (old self).names(named) }
  }

// There's no way around the rules that are proved of `allocate`.
claim never uses FreeSpace.take_run except [allocate]

pub data DeviceInfo {
  speed: Int,
  is_retiring: Bool,
  slots: Size,
  // The slots that entries name or are forwarded through, and the pages that are on the device.
  // These only differ on one that's retiring.
  used_slots: Size,
  pages: Size,
  traffic: Traffic,
}

pub type SwapError =
  | too_many_devices
  | no_such_device
  | swap_full
  | out_of_memory
  | pages_wont_fit
  | already_retiring
  | not_retiring
  | not_empty

SwapError is Shown {
  fn text(self) -> Text {
    match self {
      :too_many_devices => "all {max_devices} device numbers are in use"
      :no_such_device => "no swap device has that number"
      :swap_full => "the swap devices have no room for the pages"
      :out_of_memory => "no frame is free for the page"
      :pages_wont_fit => "memory and the other devices can't hold the device's pages"
      :already_retiring => "the device is already retiring"
      :not_retiring => "the device isn't retiring"
      :not_empty => "the device still has pages"
    }
  }
}

pub fn SwapSpace.new(page_size: Size = 4096) -> SwapSpace {
  require page_size > 0
  claim every named: Name { result.names(named) == 0 }
  claim result.has_page_for_each_frame()

  SwapSpace { page_size, slots_by_frame: SlotsByFrame.new() }
}

// Adds a simulated device, and returns its number. Speeds are only compared, and higher is faster.
pub fn SwapSpace.add_device(edit self, slots: SlotCount, speed: Int) -> u8 fails SwapError {
  claim fails
    == (old @devices.size == max_devices
      and not (old @devices).any(device => device.is_forgotten()))
  claim if succeeds {
    result < @devices.size and @devices[result].room() == slots and @devices[result].speed == speed
  }

  // Only a device that's gone, and has no slot in use, is ever replaced.
  claim every number, device in old @devices {
    number < @devices.size and (identical(@devices[number], device) or device.is_forgotten())
  }

  number = @devices.find_where(device => device.is_forgotten()) else @devices.size
  if number == max_devices { fail SwapError.too_many_devices }
  device = Device.new(slots, speed, @page_size)
  if number < @devices.size { @devices[number] = device } else { @devices.push(device) }
  u8(number)
}

pub fn SwapSpace.info(self, number: u8) -> DeviceInfo fails SwapError {
  device = @device(number)
  DeviceInfo {
    speed: device.speed,
    is_retiring: device.state is :retiring,
    slots: device.slots(),
    used_slots: device.used_slots(),
    pages: device.pages,
    traffic: device.disk.traffic,
  }
}

fn SwapSpace.device(self, number: u8) -> read Device {
  device = @devices.get(number) else fail SwapError.no_such_device
  if device.state is :removed { fail SwapError.no_such_device }
  device
}

// Returns how many more pages can be evicted. It leaves out the slots that retirements will need.
pub fn SwapSpace.room(self) -> Size {
  claim result == max(@spare_slots(), 0)
  claim never panics

  prove total_room(@devices) <= max_devices * max_slots and pages_to_move(@devices) >= 0
  max(-@shortfall(), 0)
}

// The free slots that no retirement needs. It's negative if they need frames as well.
spec fn SwapSpace.spare_slots(self) -> Int { total_room(@devices) - pages_to_move(@devices) }

// The free slots that can be filled, if retirements use all of their reserved frames.
spec fn SwapSpace.usable_slots(self) -> Int {
  min(total_room(@devices), @spare_slots() + @reserved.size)
}
