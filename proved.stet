// Proves the main rule for a kernel that makes the real calls, in any order and on any part of its
// page tables: a slot is never reused while any entry, clean or swapped, still leads to it.

import ./swapspace {
  Entry, Frame, Memory, Name, Slot, SlotCount, SwapSpace, naming, piece_changes, use_follows_names,
}

// `entries` is all of the kernel's page tables, end to end.
pub unique type Kernel { space: SwapSpace, entries: List<Entry> }
  claim every name: Name { @space.names(name) == naming(@entries, name) }

// A slot is in use just when a swapped entry names it, a clean entry's frame leads to it, or
// another that's in use is forwarded to it. So each slot on the way from an entry to its page is in
// use, and `allocate` won't hand it out.
pub proof fn named_slots_are_kept(kernel: Kernel, slot: Slot) {
  spec is_named = any entry in kernel.entries { entry.slot() == slot }
  spec is_forwarded_to = any from: Slot { kernel.space.forwards(from, slot) }
  spec is_cached = any entry in kernel.entries {
    entry.clean_frame() is some(frame) and kernel.space.caches(frame, slot)
  }

  claim kernel.space.is_in_use(slot) == (is_named or is_cached or is_forwarded_to)

  use_follows_names(kernel.space, slot)
}

// So a frame has a record just while it has a clean entry, and then it leads to a slot.
pub proof fn clean_entries_lead_to_slots(kernel: Kernel, frame: Frame) {
  claim (any entry in kernel.entries { entry.clean_frame() == frame })
    == any slot: Slot { kernel.space.caches(frame, slot) }

  prove kernel.space.names(:frame(frame)) == naming(kernel.entries, :frame(frame))
}

pub fn Kernel.new(page_size: Size) -> Kernel {
  Kernel { space: SwapSpace.new(page_size), entries: [] }
}

pub fn Kernel.map(edit self, frame: Frame) { @entries.push(Entry.resident(frame)) }

pub fn Kernel.share(edit self, at: Size) { @entries.push(@space.share(@entries[at])) }

// Each call keeps the account for the entries that it's given, and `piece_changes` carries that
// over to all of them.
pub fn Kernel.evict(edit self, edit memory: any Memory, from: Size, to: Size, regroup: Bool) {
  _ = @space.evict(edit memory, edit @entries[from..to], regroup) catch _ { 0 }
  proof piece_changes(old @entries, @entries, from, to)
}

pub fn Kernel.fault(
  edit self,
  edit memory: any Memory,
  from: Size,
  to: Size,
  at: Size,
  limit: Size,
) {
  _ = @space.fault(edit memory, edit @entries[from..to], at, limit) catch _ { 0 }
  proof piece_changes(old @entries, @entries, from, to)
}

pub fn Kernel.read_fault(
  edit self,
  edit memory: any Memory,
  from: Size,
  to: Size,
  at: Size,
  limit: Size,
) {
  _ = @space.read_fault(edit memory, edit @entries[from..to], at, limit) catch _ { 0 }
  proof piece_changes(old @entries, @entries, from, to)
}

pub fn Kernel.make_private(edit self, edit memory: any Memory, at: Size) {
  @space.make_private(edit memory, edit @entries[at]) catch _ {}
}

pub fn Kernel.discard(edit self, edit memory: any Memory, from: Size, to: Size) {
  @space.discard(edit memory, edit @entries[from..to])
  proof piece_changes(old @entries, @entries, from, to)
}

pub fn Kernel.relink(edit self, edit memory: any Memory, from: Size, to: Size) {
  @space.relink(edit memory, edit @entries[from..to])
  proof piece_changes(old @entries, @entries, from, to)
}

pub fn Kernel.add_device(edit self, slots: SlotCount, speed: Int) -> u8 {
  @space.add_device(slots, speed)
}

pub fn Kernel.retire(edit self, edit memory: any Memory, device: u8) {
  @space.retire(edit memory, device)
}

pub fn Kernel.retire_step(edit self, edit memory: any Memory, device: u8, budget: Size) -> Size {
  @space.retire_step(edit memory, device, budget)
}

pub fn Kernel.remove_device(edit self, device: u8) { @space.remove_device(device) }
