// Adds a sharer to a page, as at a fork, and takes one away, as at an exit.

part of swapspace

// Returns another entry like one that's swapped or clean, as for a child process. It has the same
// flags.
pub fn SwapSpace.share(edit self, entry: Entry) -> Entry {
  require entry.is_swapped() or entry.is_clean()
  claim if entry.slot() is some(named) { result.slot() == (old self).home(named) }
  claim result.clean_frame() == entry.clean_frame() and result.flags() == entry.flags()
  claim every named: Name {
    @names(named) == (old self).names(named) + Int(has_name(result, named))
  }

  if not entry.is_swapped() {
    frame = entry.frame() else panic("the entry is clean")
    @slots_by_frame.join(frame)
    return Entry.clean(frame, entry.flags())
  }

  slot = @home(swapped_slot(entry))
  @devices[slot.device].share(slot.offset)
  Entry.swapped(slot, entry.flags())
}

// Returns how many entries share the page of one that's swapped or clean, including this one.
pub fn SwapSpace.sharers(self, entry: Entry) -> Size {
  require entry.is_swapped() or entry.is_clean()

  slot = @home(@slot_of_sharer(entry) else panic("the entry is swapped or clean"))
  clean = if @frame_of_slot_in_memory(slot) is some(frame) {
    @slots_by_frame.entries(frame)
  } else {
    0
  }

  // The device has counted the clean ones as one.
  @devices[slot.device].sharers(slot.offset) + max(clean - 1, 0)
}

// Empties some entries, as when a process exits. It frees the frames and slots that nothing else
// needs. A swapped or clean entry that's dropped in any other way keeps them for good.
pub fn SwapSpace.discard(edit self, edit memory: any Memory, edit entries: [Entry]) {
  claim every entry in entries { entry.bits == 0 }
  claim @reserved.size == max(@needed_frames(), old @reserved.size - entries.size)
  claim every named: Name {
    @names_besides(entries, named) == (old self).names_besides(old entries, named)
  }

  @follow_moves(edit entries)
  var at = 0
  while at < entries.size {
    invariant @are_up_to_date(entries[at..])
    invariant pages_to_move(@devices) >= pages_to_move(old @devices) - at
    invariant @has_kept_needed_frames(old self, at)
    invariant every named: Name {
      @names_besides(entries[at..], named) == (old self).names_besides(old entries, named)
    }

    at += @let_go(edit memory, entries[at..])
  }

  for edit entry in entries { entry = Entry.empty() }
  @return_spare_frames(edit memory, most: entries.size)
}

// Lets go of the first entry's page, and of those that follow it on its device. Returns how many
// entries that covered.
fn SwapSpace.let_go(edit self, edit memory: any Memory, entries: [Entry]) -> Size {
  proved require @are_up_to_date(entries)
  claim 1 <= result <= entries.size and @are_up_to_date(entries)
  claim pages_to_move(@devices) >= pages_to_move(old @devices) - result
  claim @has_kept_needed_frames(old self, result)
  claim every named: Name {
    @names(named) == (old self).names(named) - naming(entries[..result], named)
  }

  if entries[0].clean_frame() is some(frame) {
    proof one_is_clean(entries[..1], frame)
    if @leave_frame(frame) { memory.release(frame) }
    return 1
  }

  if entries[0].frame() is some(frame) { memory.release(frame) }
  slot = entries[0].slot() else return 1
  if @frame_of_parked_slot(slot) is some(frame) {
    if @leave_in_memory(slot) { memory.release(frame) }
    return 1
  }

  run = @neighborhood(entries, 0, slot, cluster_size)
  @release_run(slot.device, run)
  proof run_is_named_once(entries[..run.size], slot.device, run)
  run.size
}

// Takes a sharer from each slot of a run whose pages are on their device.
fn SwapSpace.release_run(edit self, number: u8, run: Run) {
  proved require number < @devices.size, run.size > 0, run.first >= @devices[number].passed()
  claim pages_to_move(@devices) >= pages_to_move(old @devices) - run.size
  claim @spare_slots() <= (old self).spare_slots() + run.size
  claim every named: Name {
    @names(named) == (old self).names(named) - Int(is_in_run(named, number, run))
  }

  claim every slot: Slot {
    if (old self).next_of(slot) is none { @next_of(slot) is none }
  }

  @devices[number].release(run)
  proof device_changes(old @devices, @devices, number)
}

// Takes a swapped entry from the sharers of a page that's in memory. If that was the last, the page
// was parked. Then it returns true, and the frame is now the caller's.
fn SwapSpace.leave_in_memory(edit self, slot: Slot) -> Bool {
  proved require slot.device < @devices.size, @frame_of_slot_in_memory(slot) is not none
  claim pages_to_move(@devices) == pages_to_move(old @devices)
  claim total_room(@devices) == total_room(old @devices)
  claim every other: Slot {
    if (old self).next_of(other) is none { @next_of(other) is none }
  }

  claim every named: Name {
    @names(named) == (old self).names(named) - Int(named == :slot(slot))
  }

  was_last = @devices[slot.device].sharers(slot.offset) == 1
  release_one(edit @devices, slot)
  if was_last { @parked -= 1 }
  was_last
}

// Takes a sharer from the slot where a page is now.
fn release_one(edit devices: [Device], slot: Slot) {
  proved require slot.device < devices.size
  proved require devices[slot.device].forwarded(slot.offset) is not some(:slot(_))
  spec before = (old devices)[slot.device]
  spec loses_page = before.has_page(slot.offset) and before.sharers_of(slot.offset) == 1
  claim every named: Slot {
    names_in(devices, named) == names_in(old devices, named) - Int(named == slot)
  }

  claim if before.frames_by_slot.has(slot.offset) { not loses_page }
  claim pages_to_move(devices)
    == pages_to_move(old devices) - Int(loses_page and before.state is :retiring)
  claim total_room(devices) == total_room(old devices) + Int(loses_page and before.state is :active)
  claim has_kept_progress(devices, old devices)
  claim every number, device in devices {
    device.slots() == 0 or device.has_same_forwarding((old devices)[number])
  }

  devices[slot.device].release(Run { first: slot.offset, size: 1 })
  proof device_changes(old devices, devices, slot.device)
}
