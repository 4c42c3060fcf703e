// Accounts for the entries that name each slot.
//
// A slot's sharers are the entries that name it, and the sharers of any slot that's forwarded to
// it. So the records imply how many entries name each slot. Every call is proved to change that
// number by just as much as it changes the entries that it's given.

part of swapspace

// How many entries name a slot, going by the records.
internal spec fn SwapSpace.names(self, slot: Slot) -> Int { names_in(@devices, slot) }

spec fn names_in(devices: [Device], slot: Slot) -> Int {
  sharers_in(devices, slot) - devices.sum(device => device.forwarded_to(slot))
}

spec fn sharers_in(devices: [Device], slot: Slot) -> Int {
  if slot.device < devices.size { devices[slot.device].sharers_of(slot.offset) } else { 0 }
}

// How many of some entries really name it.
internal spec fn naming(entries: [Entry], slot: Slot) -> Int {
  entries.count(entry => entry.slot() == slot)
}

// How many other entries the records account for. No call changes this.
internal spec fn SwapSpace.names_besides(self, entries: [Entry], slot: Slot) -> Int {
  @names(slot) - naming(entries, slot)
}
