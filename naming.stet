// Accounts for the entries that name each slot.
//
// A slot's sharers are the entries that name it, and the sharers of any slot that's forwarded to
// it. So the records imply how many entries name each slot. Every call is proved to change that
// number by just as much as it changes the entries that it's given.

part of swapspace

// How many entries name a slot, going by the records.
internal spec fn SwapSpace.names(self, slot: Slot) -> Int { names_in(@devices, slot) }

spec fn names_in(devices: [Device], slot: Slot) -> Int {
  sharers_in(devices, slot) - devices.sum(device => device.forwarded_to(slot))
}

spec fn sharers_in(devices: [Device], slot: Slot) -> Int {
  if slot.device < devices.size { devices[slot.device].sharers_of(slot.offset) } else { 0 }
}

// How many of some entries really name it.
internal spec fn naming(entries: [Entry], slot: Slot) -> Int {
  entries.count(entry => entry.slot() == slot)
}

// How many other entries the records account for. No call changes this.
internal spec fn SwapSpace.names_besides(self, entries: [Entry], slot: Slot) -> Int {
  @names(slot) - naming(entries, slot)
}

// Whether a slot has any sharers. `allocate` never hands out one that has.
internal spec fn SwapSpace.is_in_use(self, slot: Slot) -> Bool { sharers_in(@devices, slot) > 0 }

// Whether a slot that's in use has a forwarding address to another.
internal spec fn SwapSpace.forwards(self, from: Slot, to: Slot) -> Bool {
  @is_in_use(from) and @devices[from.device].leads_to(from.offset, to)
}

internal proof fn use_follows_names(space: SwapSpace, slot: Slot) {
  require space.names(slot) >= 0
  claim space.is_in_use(slot)
    == (space.names(slot) > 0 or any from: Slot { space.forwards(from, slot) })

  prove every from: Slot {
    if space.forwards(from, slot) { space.is_in_use(slot) }
  } by {
    forwarded_to_counts_slots(space.devices[from.device], slot)
  }

  if space.devices.find_where(device => device.forwarded_to(slot) > 0) is some(number) {
    device = space.devices[number]
    forwarded_to_counts_slots(device, slot)
    prove every offset in 0..device.slots() {
      if device.sharers_of(offset) > 0 and device.leads_to(offset, slot) {
        space.forwards(Slot { device: u8(number), offset: u32(offset) }, slot)
      }
    }
  }
}
