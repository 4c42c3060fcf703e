// One swap device: its storage, and the records that are kept about its slots.

import ./disk { Disk }
import ./free_space { FreeSpace }
import ./runs { Run }
import ./sharers { Sharers }

pub type Device { pub readonly speed: Int, pub disk: Disk, space: FreeSpace, counts: Sharers }

pub fn Device.new(slots: Size, speed: Int, page_size: Size) -> Device {
  Device {
    speed,
    disk: Disk.new(slots, page_size),
    space: FreeSpace.new(slots),
    counts: Sharers.new(slots),
  }
}

pub fn Device.slots(self) -> Size { @space.size }

pub fn Device.used_slots(self) -> Size { @space.size - @space.free_slots }

// Returns how many more pages the device will take.
pub fn Device.room(self) -> Size { @space.free_slots }

// Picks the device for a run of pages. Among the fastest that have room, it's the first that can
// keep the most of them together.
pub fn choose(devices: [Device], wanted: Size) -> Size? {
  claim (result is none) == devices.all(device => device.room() == 0)
  claim if result is some(chosen) {
    chosen < devices.size and devices[chosen].room() > 0 and every device in devices {
      if device.speed > devices[chosen].speed { device.room() == 0 }
    }
  }

  var best: Size? = none
  for number, device in devices {
    if device.room() == 0 { continue }
    if best is some(rival) and not device.is_better(devices[rival], wanted) { continue }
    best = number
  }

  best
}

fn Device.is_better(self, rival: Device, wanted: Size) -> Bool {
  if @speed != rival.speed { return @speed > rival.speed }
  min(@space.longest_gap(), wanted) > rival.space.longest_gap()
}

// Takes up to `wanted` consecutive slots, with one sharer each.
pub fn Device.allocate(edit self, wanted: Size) -> Run {
  run = @space.take_run(wanted)
  @counts.start(run)
  run
}

pub fn Device.sharers(self, offset: Size) -> Size { @counts.count(offset) }

pub fn Device.share(edit self, offset: Size) { @counts.add(offset) }

// Takes a sharer from each slot of a run, and frees those that have none left.
pub fn Device.release(edit self, run: Run) {
  unused = @counts.remove(run)
  if unused != 0 { @space.give_back(run.cluster(), unused) }
}
