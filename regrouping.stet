// Writes an eviction's clean pages again, so that neighbors end up side by side.
//
// There may be no frame for a copy, so a clean entry is made private in the frame that it has, even
// if others use that too. The kernel never sees this, as the entry is swapped before the call ends.

part of swapspace

// Evicts all of the resident entries as private ones, or fails and changes nothing.
fn SwapSpace.evict_regrouped(edit self, edit memory: any Memory, edit entries: [Entry]) -> Size
    fails SwapError {
  pages = entries.count(entry => entry.is_resident())
  if pages > @room() and pages - @room() > @slots_freed_by(entries) { fail SwapError.swap_full }

  reserved = @reserved.size
  var unneeded = List<Frame>()
  for edit entry in entries {
    frame = entry.frame() else continue
    if entry.is_private() or @give_up_place(edit entry, frame) { unneeded.push(frame) }
  }

  @write_private(edit memory, edit entries, releases_frames: false)
  for frame in unneeded { memory.release(frame) }

  // The slots that are left over can now stand in for the frames that were just reserved.
  @return_spare_frames(edit memory, most: @reserved.size - reserved)
  pages
}

// Counts the slots of active devices whose sharers are all among some entries, and are clean.
fn SwapSpace.slots_freed_by(self, entries: [Entry]) -> Size {
  var slots = 0, seen = Map<Frame, Int>()
  for entry in entries {
    frame = entry.clean_frame() else continue
    if not @has_slot_to_itself(frame) { continue }

    // Most frames have one clean entry, and needn't be remembered.
    all = @cache.entries(frame)
    if all > 1 { seen.increment(frame) }
    if all == 1 or seen.get(frame) == all { slots += 1 }
  }

  slots
}

// Whether a frame's page is on an active device, and has no sharers but its clean entries.
fn SwapSpace.has_slot_to_itself(self, frame: Frame) -> Bool {
  slot = @cache.slot(frame)
  device = @devices[slot.device]
  device.state is :active and device.sharers(slot.offset) == 1
}

// Makes a clean entry private in its frame. It returns true if that frame is now the caller's.
fn SwapSpace.give_up_place(edit self, edit entry: Entry, frame: Frame) -> Bool {
  slot = @cached_slot(frame)
  device = @devices[slot.device]
  has_to_move = device.state is :retiring and device.sharers(slot.offset) > 1
  entry = Entry.resident(frame, entry.flags())
  if not @leave_frame(frame) { return false }

  // The page's other sharers can't have a slot held back yet, as the eviction may need them all.
  if has_to_move { @reserved.push(frame) }
  not has_to_move
}
