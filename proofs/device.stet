part of device

proof fn used_or_free(device: Device, from: Int) {
  require 0 <= from <= device.slots()

  spec offsets = range_list(from, device.slots())
  claim device.space.free_from(from) == offsets.count(offset => device.sharers_of(offset) == 0)
  claim device.space.free_from(from) + offsets.count(offset => device.sharers_of(offset) > 0)
    == offsets.size
}

proof fn cached_are_pages(cached: FramesBySlot, space: FreeSpace, from: Int) {
  require 0 <= from <= space.size
  require every offset: Int {
    if cached.has(offset) { from <= offset < space.size and not space.is_free(offset) }
  }

  claim cached.size() <= space.size - from - space.free_from(from)

  offsets = range_list(from, space.size)
  used = offsets.filter(offset => not space.is_free(offset))
  prove used.size + space.free_from(from) == offsets.size
  prove every offset in from..space.size { offsets[offset - from] == offset }
  frames_fit(cached, used)
}

pub proof fn pages_are_counted(devices: [Device], number: Int, run: Run) {
  require 0 <= number < devices.size, devices[number].is_next(run), devices[number].is_uncached(run)
  claim run.size <= pages_to_move(devices)

  device = devices[number]
  free_from_skips(device.space, device.passed(), run.first, run.first + run.size)
  cached_are_pages(device.frames_by_slot, device.space, run.first + run.size)
}

proof fn one_flow_changes(
  counts: Sharers,
  table: Forwarding,
  new_counts: Sharers,
  new_table: Forwarding,
  offset: Int,
) {
  require counts.size() == new_counts.size()
  require every slot: Slot {
    every other in 0..counts.size() {
      other == offset
        or flow(new_counts, new_table, other, slot) == flow(counts, table, other, slot)
    }
  }

  claim every slot: Slot {
    forwarded_sharers(new_counts, new_table, slot) - flow(new_counts, new_table, offset, slot)
      == forwarded_sharers(counts, table, slot) - flow(counts, table, offset, slot)
  } by {
    offsets = range_list(0, counts.size())
    if 0 <= offset < counts.size() {
      sum_differs_at(
        offsets,
        offset,
        at => flow(counts, table, at, slot),
        at => flow(new_counts, new_table, at, slot),
      )
    }
  }
}

proof fn no_sharers_no_flow(counts: Sharers, table: Forwarding) {
  require every offset in 0..counts.size() { counts.of(offset) == 0 }
  claim every slot: Slot { forwarded_sharers(counts, table, slot) == 0 }
}

pub proof fn forwarded_to_counts_slots(device: Device, slot: Slot) {
  claim (device.forwarded_to(slot) > 0) == any offset in 0..device.slots() {
    device.sharers_of(offset) > 0 and device.leads_to(offset, slot)
  }

  unfold forwarded_sharers(device.counts, device.forwarding, slot)
  offsets = range_list(0, device.slots())
  prove every at in 0..offsets.size {
    flow(device.counts, device.forwarding, at, slot) <= device.forwarded_to(slot)
  } by {
    sum_without(offsets, at, offset => flow(device.counts, device.forwarding, offset, slot))
  }
}
