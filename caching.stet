// Keeps the records of a page that has clean entries, from the first of them until the last has
// left or is made private.
//
// Such a page is *cached*. Its device's `frames_by_slot` has its frame, and `slots_by_frame` has
// that frame's slot, which is always the page's latest. The first clean entry passes its share of
// the slot to the frame, and the last one gives that up.

part of swapspace

// Takes a clean entry from its page's sharers, so that the kernel can write through it. It keeps
// its frame if nothing else needs that. Otherwise it gets a copy, or fails and changes nothing.
pub fn SwapSpace.make_private(edit self, edit memory: any Memory, edit entry: Entry)
    fails SwapError {
  require entry.is_clean()
  spec own = (old entry).frame() else 0
  spec needs_copy = (old self).is_needed_by_others(own)
  spec has_frame = (old memory).free_frames() > 0 or old @reserved.size > (old self).needed_frames()
  claim fails == (needs_copy and not has_frame)
  claim if fails { identical(self, old self) and identical(entry, old entry) }
  claim if succeeds { entry.is_private() and entry.flags() == (old entry).flags() }

  // It only keeps a frame that's then no other clean entry's.
  claim if not needs_copy { entry.frame() == own and @names(:frame(own)) == 0 }
  claim every named: Name {
    @names_but(entry, named) == (old self).names_but(old entry, named)
  }

  shared = entry.frame() else panic("the entry is clean")
  var frame = shared
  if @is_needed_by_others(shared) {
    frame = @frame_for_copy(edit memory)
    memory.fill(frame, copy memory.page(shared))
  }

  _ = @leave_frame(shared)
  entry = Entry.resident(frame, entry.flags())
  @return_spare_frames(edit memory, most: 1)
}

// Whether a frame would still be needed if one of its clean entries stopped sharing the page.
fn SwapSpace.is_needed_by_others(self, frame: Frame) -> Bool {
  if @slots_by_frame.entries(frame) > 1 { return true }
  slot = @slots_by_frame.slot(frame)
  device = @devices[slot.device]
  if device.sharers(slot.offset) == 1 { return false }

  // The others are swapped. The frame may be the page's only copy, or the only place for it to go.
  @frame_of_parked_slot(slot) is not none
    or (device.state is :retiring and @shortfall() >= @reserved.size)
}

// Makes a swapped entry clean, in a frame that's new for its page.
fn SwapSpace.cache_page(edit self, edit entry: Entry, frame: Frame) {
  claim entry.is_clean() and total_room(@devices) == total_room(old @devices)
  claim (old entry).slot() is some(named)
    and named.device < @devices.size
    and pages_to_move(@devices)
      == pages_to_move(old @devices) - Int((old @devices)[named.device].state is :retiring)
  claim every named: Name {
    @names_but(entry, named) == (old self).names_but(old entry, named)
  }

  slot = swapped_slot(entry)
  @slots_by_frame.add(frame, slot)
  @devices[slot.device].cache(slot.offset, frame)
  entry = Entry.clean(frame, entry.flags())
}

// Makes a swapped entry clean, in the frame that already holds its page.
fn SwapSpace.map_frame(edit self, edit entry: Entry, frame: Frame) {
  proved require entry.slot() is some(named)
    and named.device < @devices.size
    and @frame_of_slot_in_memory(named) is not none
  claim entry.is_clean() and pages_to_move(@devices) == pages_to_move(old @devices)
  claim every named: Name {
    @names_but(entry, named) == (old self).names_but(old entry, named)
  }

  slot = swapped_slot(entry)
  if @slots_by_frame.entries(frame) > 0 {
    @slots_by_frame.join(frame)
    release_one(edit @devices, slot)
  } else {
    @slots_by_frame.add(frame, slot)
    @parked -= 1
  }

  entry = Entry.clean(frame, entry.flags())
}

// Takes one of a frame's clean entries from its page's sharers. If nothing else needs the frame, it
// returns true, and the frame is now the caller's.
fn SwapSpace.leave_frame(edit self, frame: Frame) -> Bool {
  claim result == not (old self).is_needed_by_others(frame)
  claim if result { @names(:frame(frame)) == 0 }
  claim every named: Name {
    @names(named) == (old self).names(named) - Int(named == :frame(frame))
  }

  claim @has_kept_needed_frames(old self, 1) and @spare_slots() >= (old self).spare_slots() - 1
  claim if (old self).has_page_for_each_frame() { @has_page_for_each_frame() }
  claim (old self).slots_by_frame.slot_for(frame) is some(slot)
    and (sharers_in(old @devices, slot) == 1 or @spare_slots() <= (old self).spare_slots())
  claim pages_to_move(@devices) >= pages_to_move(old @devices)
  claim every slot: Slot {
    if (old self).next_of(slot) is none { @next_of(slot) is none }
  }

  slot = @slot_of_cached_frame(frame)
  is_parked = @frame_of_parked_slot(slot) is not none
  is_needed = @is_needed_by_others(frame)
  if not @slots_by_frame.leave(frame) { return false }
  if not is_parked { uncache_one(edit @devices, slot) }
  release_one(edit @devices, slot)
  if not is_needed { return true }
  if is_parked { @parked += 1 } else { @reserved.push(frame) }
  false
}

// Records that a page on a device has no clean entries any more.
fn uncache_one(edit devices: [Device], slot: Slot) {
  proved require slot.device < devices.size
  spec before = (old devices)[slot.device]
  claim before.has_page(slot.offset) and has_kept_moves(devices, old devices)
  claim sharers_in(devices, slot) == sharers_in(old devices, slot)
  claim every named: Slot { names_in(devices, named) == names_in(old devices, named) }
  claim pages_to_move(devices) == pages_to_move(old devices) + Int(before.state is :retiring)
  claim total_room(devices) == total_room(old devices)

  if devices[slot.device].uncache(Run { first: slot.offset, size: 1 }).is_empty() {
    panic("a device doesn't know of a clean page")
  }
}

// Takes the clean entries of some frames along to the slots that their pages have just been moved
// to.
fn SwapSpace.follow_cached(edit self, frames: [Frame]) {
  claim every named: Name { @names(named) == (old self).names(named) }
  claim pages_to_move(@devices) == pages_to_move(old @devices)
  claim has_kept_moves(@devices, old @devices)

  for frame in frames {
    invariant every named: Name { @names(named) == (old self).names(named) }
    invariant pages_to_move(@devices) == pages_to_move(old @devices)
    invariant has_kept_moves(@devices, old @devices)

    from = @slots_by_frame.slot(frame)
    some(:slot(to)) = @devices[from.device].forwarded(from.offset) else panic("the page was moved")
    if @devices[to.device].state is not :active { panic("a page is moved to an active device") }
    @devices[from.device].release(Run { first: from.offset, size: 1 })
    @devices[to.device].cache(to.offset, frame)
    @slots_by_frame.move(frame, to)
  }
}

// Whether each device has the state and the pages that it had, and the forwarding addresses too
// unless it's been forgotten.
spec fn has_kept_moves(devices: [Device], before: [Device]) -> Bool {
  devices.size == before.size and every number, device in devices {
    device.state == before[number].state
      and device.pages == before[number].pages
      and (device.is_forgotten() or device.has_same_forwarding(before[number]))
  }
}
