// Accounts for the entries that name each slot.
//
// A slot's sharers are the entries that name it, and the sharers of any slot that's forwarded to
// it. So the records imply how many entries name each slot. Every call is proved to change that
// number by just as much as it changes the entries that it's given.
//
// A clean entry names a frame. `slots_by_frame` counts those, and each such frame is one sharer of
// its slot.

part of swapspace

internal spec type Name = slot(Slot) | frame(Frame)

// Whether an entry is swapped to a slot, or is clean in a frame.
internal spec fn has_name(entry: Entry, name: Name) -> Bool {
  match name {
    :slot(slot) => entry.slot() == slot
    :frame(frame) => entry.clean_frame() == frame
  }
}

// How many entries have a name, going by the records.
internal spec fn SwapSpace.names(self, name: Name) -> Int {
  match name {
    :slot(slot) => names_in(@devices, slot) - @slots_by_frame.shares_of(slot)
    :frame(frame) => @slots_by_frame.entries_in(frame)
  }
}

spec fn names_in(devices: [Device], slot: Slot) -> Int {
  sharers_in(devices, slot) - devices.sum(device => device.forwarded_to(slot))
}

spec fn sharers_in(devices: [Device], slot: Slot) -> Int {
  if slot.device < devices.size { devices[slot.device].sharers_of(slot.offset) } else { 0 }
}

// How many of some entries really have it.
internal spec fn naming(entries: [Entry], name: Name) -> Int {
  entries.count(entry => has_name(entry, name))
}

// How many other entries the records account for. No call changes this.
internal spec fn SwapSpace.names_besides(self, entries: [Entry], name: Name) -> Int {
  @names(name) - naming(entries, name)
}

// The same, for a call that takes one entry.
internal spec fn SwapSpace.names_but(self, entry: Entry, name: Name) -> Int {
  @names(name) - Int(has_name(entry, name))
}

// Whether a frame has clean entries, and they lead to a slot.
internal spec fn SwapSpace.caches(self, frame: Frame, slot: Slot) -> Bool {
  claim if result { @names(:frame(frame)) > 0 }

  @slots_by_frame.slot_for(frame) == slot
}

// Whether a slot has any sharers. `allocate` never hands out one that has.
internal spec fn SwapSpace.is_in_use(self, slot: Slot) -> Bool { sharers_in(@devices, slot) > 0 }

// Whether a slot that's in use has a forwarding address to another.
internal spec fn SwapSpace.forwards(self, from: Slot, to: Slot) -> Bool {
  @is_in_use(from) and @devices[from.device].leads_to(from.offset, to)
}

internal proof fn use_follows_names(space: SwapSpace, slot: Slot) {
  require space.names(:slot(slot)) >= 0

  spec is_cached = any frame: Frame { space.caches(frame, slot) }
  claim space.is_in_use(slot)
    == (space.names(:slot(slot)) > 0 or is_cached or any from: Slot { space.forwards(from, slot) })

  shares_are_frames(space.slots_by_frame, slot)
  prove every from: Slot {
    if space.forwards(from, slot) { space.is_in_use(slot) }
  } by {
    forwarded_to_counts_slots(space.devices[from.device], slot)
  }

  if space.devices.find_where(device => device.forwarded_to(slot) > 0) is some(number) {
    device = space.devices[number]
    forwarded_to_counts_slots(device, slot)
    prove every offset in 0..device.slots() {
      if device.sharers_of(offset) > 0 and device.leads_to(offset, slot) {
        space.forwards(Slot { device: u8(number), offset: u32(offset) }, slot)
      }
    }
  }
}
