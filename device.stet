// One swap device: its storage, and the records that are kept about its slots.

import ./disk { Disk }
import ./forwarding { Destination, Forwarding, fits }
import ./free_space { FreeSpace }
import ./runs { Run, cluster_size }
import ./sharers { Sharers }

// A device that has been removed has no disk, but keeps its records while any entry names it.
pub type State = active | retiring | removed

pub type Device {
  pub readonly speed: Int,
  pub readonly state: State = :active,
  // The pages that are on the disk. A slot whose page has been moved is in use, but has none.
  pub readonly pages: Size = 0,
  pub disk: Disk,
  space: FreeSpace,
  counts: Sharers,
  forwarding: Forwarding,
}

pub fn Device.new(slots: Size, speed: Int, page_size: Size) -> Device {
  Device {
    speed,
    disk: Disk.new(slots, page_size),
    space: FreeSpace.new(slots),
    counts: Sharers.new(slots),
    forwarding: Forwarding.new(),
  }
}

pub fn Device.slots(self) -> Size { @space.size }

pub fn Device.used_slots(self) -> Size { @space.size - @space.free_slots }

// Returns how many more pages the device will take.
pub fn Device.room(self) -> Size {
  if @state is :active { @space.free_slots } else { 0 }
}

// Picks the device for a run of pages. Among the fastest that have room, it's the first that can
// keep the most of them together.
pub fn choose(devices: [Device], wanted: Size) -> Size? {
  claim (result is none) == devices.all(device => device.room() == 0)
  claim if result is some(chosen) {
    chosen < devices.size and devices[chosen].room() > 0 and every device in devices {
      if device.speed > devices[chosen].speed { device.room() == 0 }
    }
  }

  var best: Size? = none
  for number, device in devices {
    if device.room() == 0 { continue }
    if best is some(rival) and not device.is_better(devices[rival], wanted) { continue }
    best = number
  }

  best
}

fn Device.is_better(self, rival: Device, wanted: Size) -> Bool {
  if @speed != rival.speed { return @speed > rival.speed }
  min(@space.longest_gap(), wanted) > rival.space.longest_gap()
}

// Takes up to `wanted` consecutive slots, with one sharer each.
pub fn Device.allocate(edit self, wanted: Size) -> Run {
  run = @space.take_run(wanted)
  @counts.start(run)
  @pages += run.size
  run
}

pub fn Device.sharers(self, offset: Size) -> Size { @counts.count(offset) }

pub fn Device.share(edit self, offset: Size, more: Size = 1) { @counts.add(offset, more) }

// Takes a sharer from each slot of a run, and frees those that have none left. Either all of the
// run's pages have been moved, or none has.
pub fn Device.release(edit self, run: Run) {
  unused = @counts.remove(run)
  if unused == 0 { return }
  @space.give_back(run.cluster(), unused)
  if run.first >= @passed() { @pages -= unused.count_ones() }
  if @is_forgotten() { @drop_records() }
}

pub fn Device.start_retiring(edit self) {
  @state = :retiring
  @forwarding.reserve(@slots())
}

// The slots before this one have no pages. It's 0 while the device is active.
pub fn Device.passed(self) -> Size { @forwarding.end() }

// Returns the next run of pages in the cluster that retirement has reached.
pub fn Device.next_to_move(self) -> Run? { @space.used_run_from(@passed()) }

// Passes the rest of that cluster, which has no pages.
pub fn Device.pass_cluster(edit self) {
  @pass_to(min((@passed() + 1).round_up(cluster_size), @slots()))
}

// Passes a run whose pages have been copied. The caller then has to forward each of its slots.
pub fn Device.mark_moved(edit self, run: Run) {
  @pass_to(run.end())
  @pages -= run.size
}

fn Device.pass_to(edit self, end: Size) {
  @forwarding.pass_to(end)
  if end % cluster_size == 0 { @disk.erase(end / cluster_size - 1) }
}

pub fn Device.forward(edit self, offset: Size, to: Destination) {
  proved require fits(to)

  @forwarding.set(offset, to)
}

// Returns where a slot's page went, or none if it's still there.
pub fn Device.forwarded(self, offset: Size) -> Destination? { @forwarding.get(offset) }

pub fn Device.remove(edit self) {
  require @pages == 0

  @state = :removed
  @disk = Disk.new(slots: 0, page_size: 0)
  if @is_forgotten() { @drop_records() }
}

// Whether the device is gone and nothing names it, so that another can have its number.
pub fn Device.is_forgotten(self) -> Bool { @state is :removed and @used_slots() == 0 }

fn Device.drop_records(edit self) {
  @space = FreeSpace.new(0)
  @counts = Sharers.new(0)
  @forwarding = Forwarding.new()
}
