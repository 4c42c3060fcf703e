// Looks up the frame that holds a slot's page, and the slot that an entry or a frame leads to.
//
// None of these changes anything, or follows a forwarding address to another slot.

part of swapspace

// Returns the frame that holds a slot's page if it's in memory, whether it's parked or cached.
fn SwapSpace.frame_of_slot_in_memory(self, slot: Slot) -> Frame? {
  @frame_of_parked_slot(slot) else @frame_of_cached_slot(slot)
}

// Returns the frame that a slot's page is parked in, if it is.
fn SwapSpace.frame_of_parked_slot(self, slot: Slot) -> Frame? {
  if @devices[slot.device].forwarded(slot.offset) is some(:frame(frame)) { frame } else { none }
}

// Returns the frame of a page that's on a device and has clean entries.
fn SwapSpace.frame_of_cached_slot(self, slot: Slot) -> Frame? {
  @devices[slot.device].frames_by_slot.get(slot.offset)
}

// Returns the slot that an entry names if it's swapped, or that its page is in if it's clean.
fn SwapSpace.slot_of_sharer(self, entry: Entry) -> Slot? {
  if entry.clean_frame() is some(frame) { @slots_by_frame.slot(frame) } else { entry.slot() }
}

fn swapped_slot(entry: Entry) -> Slot { entry.slot() else panic("the entry is swapped") }

// Returns the slot that a frame's clean entries lead to.
fn SwapSpace.slot_of_cached_frame(self, frame: Frame) -> Slot {
  claim @slots_by_frame.slot_for(frame) == result and result.device < @devices.size
  claim @next_of(result) is none

  slot = @slots_by_frame.slot(frame)
  if @devices[slot.device].forwarded(slot.offset) is some(:slot(_)) {
    panic("a page was moved without its clean entries")
  }

  slot
}

// Whether no retirement has passed a slot.
spec fn SwapSpace.is_on_disk(self, slot: Slot) -> Bool {
  slot.device < @devices.size and slot.offset >= @devices[slot.device].passed()
}
