// Writes an eviction's clean pages again, so that neighbors end up side by side.
//
// There may be no frame for a copy, so a clean entry is made private in the frame that it has, even
// if others use that too. The kernel never sees this, as the entry is swapped before the call ends.

part of swapspace

// Evicts all of the resident entries as private ones, or fails and changes nothing.
fn SwapSpace.evict_regrouped(edit self, edit memory: any Memory, edit entries: [Entry]) -> Size
    fails SwapError {
  spec resident = (old entries).count(entry => entry.is_resident())
  spec private = (old entries).count(entry => entry.is_private())
  claim fails
    == (resident > (old self).room() + (old self).freed_by_first(old entries, entries.size))
  claim if succeeds {
    result == resident
      and @room() <= (old self).room() - private
      and entries.all(entry => not entry.is_resident())
  } else {
    identical(self, old self) and identical(entries, old entries) and identical(memory, old memory)
  }

  claim if (old self).has_page_for_each_frame() { @has_page_for_each_frame() }
  claim every named: Name {
    @names_besides(entries, named) == (old self).names_besides(old entries, named)
  }

  pages = entries.count(entry => entry.is_resident())
  if pages > @room() and pages - @room() > @slots_freed_by(entries) { fail SwapError.swap_full }

  reserved = @reserved.size
  unneeded = @give_up_places(edit entries)
  proof resident_is_private_or_clean(old entries)
  @write_private(edit memory, edit entries, releases_frames: false)
  for frame in unneeded { memory.release(frame) }

  // The slots that are left over can now stand in for the frames that were just reserved.
  @return_spare_frames(edit memory, most: @reserved.size - reserved)
  pages
}

// Counts the slots of active devices whose sharers are all among some entries, and are clean.
fn SwapSpace.slots_freed_by(self, entries: [Entry]) -> Size {
  claim result == @freed_by_first(entries, entries.size)

  var slots = 0, seen = Map<Frame, Int>()
  for at, entry in entries {
    invariant slots == @freed_by_first(entries, at)
    invariant every frame: Frame {
      if @is_only_sharer(frame) and @slots_by_frame.entries_in(frame) > 1 {
        (seen.get(frame) else 0) == naming(entries[..at], :frame(frame))
      }
    }

    frame = entry.clean_frame() else continue
    if not @has_slot_to_itself(frame) { continue }

    // Most frames have one clean entry, and needn't be remembered.
    all = @slots_by_frame.entries(frame)
    if all > 1 { seen.increment(frame) }
    if all == 1 or seen[frame] >= all { slots += 1 }
  }

  slots
}

// Whether a frame's page is on an active device, and has no sharers but its clean entries.
fn SwapSpace.has_slot_to_itself(self, frame: Frame) -> Bool {
  claim result == @is_only_sharer(frame)

  slot = @slots_by_frame.slot(frame)
  device = @devices[slot.device]
  device.state is :active and device.sharers(slot.offset) <= 1
}

// Makes the clean ones among some entries private, and returns the frames to release once they've
// all been written.
fn SwapSpace.give_up_places(edit self, edit entries: [Entry]) -> List<Frame> {
  spec freed = (old self).freed_by_first(old entries, entries.size)
  spec clean = (old entries).count(entry => entry.is_clean())
  claim freed <= total_room(@devices) - total_room(old @devices) <= clean
  claim @has_reserved_for_new_moves(old self)
  claim every entry in entries { not entry.is_clean() }
  claim entries.count(entry => entry.is_private())
    == (old entries).count(entry => entry.is_resident())
  claim every named: Name {
    @names_besides(entries, named) == (old self).names_besides(old entries, named)
  }

  var unneeded = List<Frame>()
  for at, edit entry in entries {
    invariant total_room(@devices) - total_room(old @devices)
      >= (old self).freed_by_first(old entries, at)
    invariant total_room(@devices) - total_room(old @devices)
      <= (old entries)[..at].count(other => other.is_clean())
    invariant @has_reserved_for_new_moves(old self) and @has_added_no_sharers(old self)
    invariant every done in 0..at {
      not entries[done].is_clean()
        and entries[done].is_private() == (old entries)[done].is_resident()
    }

    invariant every frame: Frame {
      @slots_by_frame.entries_in(frame)
        == (old @slots_by_frame).entries_in(frame) - naming((old entries)[..at], :frame(frame))
    }

    frame = entry.frame() else continue
    if entry.is_private() or @give_up_place(edit entry, frame) { unneeded.push(frame) }
  }

  unneeded
}

// Makes a clean entry private in its frame. It returns true if that frame is now the caller's.
fn SwapSpace.give_up_place(edit self, edit entry: Entry, frame: Frame) -> Bool {
  proved require entry.clean_frame() == frame
  spec frees_slot =
    (old self).is_only_sharer(frame) and (old @slots_by_frame).entries_in(frame) == 1
  claim entry.is_private() and @slots_by_frame.has_gained(old @slots_by_frame, frame, -1)
  claim Int(frees_slot) <= total_room(@devices) - total_room(old @devices) <= 1
  claim @has_reserved_for_new_moves(old self) and @has_added_no_sharers(old self)
  claim every named: Name {
    @names_but(entry, named) == (old self).names_but(old entry, named)
  }

  slot = @slot_of_cached_frame(frame)
  device = @devices[slot.device]
  has_to_move = device.state is :retiring and device.sharers(slot.offset) > 1
  entry = Entry.resident(frame, entry.flags())
  if not @leave_frame(frame) { return false }

  // The page's other sharers can't have a slot held back yet, as the eviction may need them all.
  if has_to_move { @reserved.push(frame) }
  not has_to_move
}

// The slots that would be free to use if the clean ones among the first few entries gave up their
// places. Each is counted at the last of its page's sharers.
spec fn SwapSpace.freed_by_first(self, entries: [Entry], end: Int) -> Int {
  range_list(0, end).count(at => @is_last_sharer(entries, at))
}

spec fn SwapSpace.is_last_sharer(self, entries: [Entry], at: Int) -> Bool {
  0 <= at < entries.size
    and entries[at].clean_frame() is some(frame)
    and @is_only_sharer(frame)
    and naming(entries[..at], :frame(frame)) + 1 >= @names(:frame(frame))
}

// Whether a frame's clean entries lead to a slot of an active device, and nothing else does.
spec fn SwapSpace.is_only_sharer(self, frame: Frame) -> Bool {
  @slots_by_frame.slot_for(frame) is some(slot)
    and slot.device < @devices.size
    and @devices[slot.device].state is :active
    and sharers_in(@devices, slot) <= 1
}

// Whether each frame that was a slot's only sharer still is, unless it has no clean entries left.
spec fn SwapSpace.has_added_no_sharers(self, before: SwapSpace) -> Bool {
  every frame: Frame {
    if before.is_only_sharer(frame) and @slots_by_frame.entries_in(frame) > 0 {
      @is_only_sharer(frame)
    }
  }
}

// Whether a frame has been reserved for each page that now has to move, and didn't before.
spec fn SwapSpace.has_reserved_for_new_moves(self, before: SwapSpace) -> Bool {
  added = pages_to_move(@devices) - pages_to_move(before.devices)
  added >= 0 and @reserved.size == before.reserved.size + added
}
