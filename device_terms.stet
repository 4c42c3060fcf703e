// The terms that claims use to describe a device.

part of device

// The number of sharers of any slot, which is 0 past the end of the device.
pub spec fn Device.sharers_of(self, offset: Int) -> Int { @counts.of(offset) }

// The sharers that reach a slot through this device's forwarding addresses.
pub spec fn Device.forwarded_to(self, slot: Slot) -> Int {
  claim result >= 0
  claim if @passed() == 0 { result == 0 }

  forwarded_sharers(@counts, @forwarding, slot)
}

spec fn forwarded_sharers(counts: Sharers, forwarding: Forwarding, slot: Slot) -> Int {
  opaque

  claim result >= 0
  claim if forwarding.end() == 0 { result == 0 }

  range_list(0, counts.size()).sum(offset => flow(counts, forwarding, offset, slot))
}

// The sharers that one forwarding address sends to a slot.
spec fn flow(counts: Sharers, forwarding: Forwarding, offset: Int, slot: Slot) -> Int {
  if forwarding.leads_to(offset, slot) { counts.of(offset) } else { 0 }
}

pub spec fn Device.leads_to(self, offset: Int, slot: Slot) -> Bool {
  @forwarding.leads_to(offset, slot)
}

// Whether each slot has the same sharers, and the same number are forwarded to each.
pub spec fn Device.has_same_sharers(self, before: Device) -> Bool {
  (every offset: Size { @sharers_of(offset) == before.sharers_of(offset) })
    and every slot: Slot { @forwarded_to(slot) == before.forwarded_to(slot) }
}

pub spec fn Device.has_same_forwarding(self, before: Device) -> Bool {
  @slots() == before.slots() and identical(@forwarding, before.forwarding)
}

// The same records with another disk, for saying that a write leaves them alone.
pub spec fn Device.with_disk(self, disk: Disk) -> Device { Device { ..self, disk } }

// Whether some consecutive slots are all free, and in one cluster.
pub spec fn Device.has_gap(self, first: Int, size: Int) -> Bool {
  first < @slots() and @space.has_gap(first, size)
}

// Whether a slot is in use, and its page is still on this device.
pub spec fn Device.has_page(self, offset: Int) -> Bool {
  offset >= @passed() and @sharers_of(offset) > 0
}

// Whether none of a run's pages is recorded as cached.
pub spec fn Device.is_uncached(self, run: Run) -> Bool {
  every offset in run.first..run.first + run.size { not @frames_by_slot.has(offset) }
}

// Whether a run has been passed, but isn't forwarded to other slots. It's either parked, or has
// only just been passed. The records don't tell those apart, and forwarding.stet says why.
pub spec fn Device.awaits_slots(self, run: Run) -> Bool {
  every offset in run.first..run.first + run.size { @forwarded(offset) is some(:frame(_)) }
}

// Whether a run is the next one that a retirement should move, or the start of it.
pub spec fn Device.is_next(self, run: Run) -> Bool {
  @state is :retiring
    and run.size > 0
    and @passed() <= run.first
    and run.first + run.size <= min((@passed() / cluster_size + 1) * cluster_size, @slots())
    and every offset in @passed()..run.first + run.size { @has_page(offset) == run.has(offset) }
}

// Whether the rest of the cluster that a retirement has reached has no pages.
pub spec fn Device.is_at_free_end(self) -> Bool {
  every offset in @passed()..(@passed() / cluster_size + 1) * cluster_size { not @has_page(offset) }
}

// What a retirement still has to do: move each page, and pass each cluster on the way.
pub spec fn Device.work_left(self) -> Int {
  claim result >= 0 and (result == 0) == (@state is not :retiring or @pages == 0)

  if @state is not :retiring or @pages == 0 { return 0 }
  @pages + @slots().ceil_div(cluster_size) - @passed() / cluster_size
}

// A device's tallies are what you'd get by looking at each of its slots.
pub proof fn tallies_are_right(device: Device) {
  spec offsets = range_list(0, device.slots())
  claim device.pages == offsets.count(offset => device.has_page(offset))
  claim device.used_slots() == offsets.count(offset => device.sharers_of(offset) > 0)
  claim device.room()
    == if device.state is :active {
      offsets.count(offset => device.sharers_of(offset) == 0)
    } else {
      0
    }

  used_or_free(device, 0)
  used_or_free(device, device.passed())
  range_list_join(0, device.passed(), device.slots())
}
