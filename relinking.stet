// Relinks page tables after a retirement, so that its records and its frames can be let go.
//
// This decides what becomes of each parked page: its only sharer takes the frame, or it goes back
// to a device with the rest of its batch.

part of swapspace

// Brings some entries up to date after a retirement, so that its records and frames can be let go.
// Pass it a table, or a piece of one, at any time. It returns how many pages it made resident.
//
// A parked page becomes private, in the frame that it already has, unless it's shared. A shared
// one goes back to a device if there's room by now, and otherwise stays parked. The shared pages
// of its batch go with it, even if their entries aren't among these. Clean entries stay in their
// frames.
pub fn SwapSpace.relink(
  edit self,
  edit memory: any Memory,
  edit entries: [Entry],
) -> ignorable Size {
  claim @are_up_to_date(entries)
  claim every named: Name {
    @names_besides(entries, named) == (old self).names_besides(old entries, named)
  }

  @follow_moves(edit entries)
  if @parked == 0 and @slots_by_frame.is_empty() { return 0 }

  var resident = 0
  for at in 0..entries.size {
    invariant every named: Name {
      @names_besides(entries, named) == (old self).names_besides(old entries, named)
    }

    slot = @slot_of_sharer(entries[at]) else continue
    frame = @frame_of_parked_slot(slot) else continue
    if not @devices[slot.device].is_shared_and_parked(slot.offset, @slots_by_frame) {
      resident += Int(entries[at].is_swapped())
      @take_parked(edit entries[at], frame)
    } else if @room() > 0 {
      @write_parked(edit memory, slot.device, @parked_neighbors(entries[at..], slot))
    }
  }

  @follow_moves(edit entries)
  resident
}

// Returns how many slots are in use though their pages have been moved. While there are any,
// `relink` may have work to do.
pub fn SwapSpace.forwarded_slots(self) -> Size {
  @devices.sum(device => device.used_slots() - device.pages)
}

// Gives a parked page's frame to its only sharer, which becomes private.
fn SwapSpace.take_parked(edit self, edit entry: Entry, frame: Frame) {
  proved require if entry.slot() is some(slot) {
    slot.device < @devices.size and @frame_of_parked_slot(slot) is not none
  }

  claim if (old self).has_page_for_each_frame() { @has_page_for_each_frame() }
  claim every named: Name {
    @names_but(entry, named) == (old self).names_but(old entry, named)
  }

  if entry.clean_frame() is some(own) {
    _ = @leave_frame(own)
  } else {
    _ = @leave_in_memory(swapped_slot(entry))
  }

  entry = Entry.resident(frame, entry.flags())
}

// Returns the pages to put back in one request with that of `entries[0]`, which is shared and
// parked in `slot`. They're its batch, and as many as fit of the batches that the entries go on to
// name.
fn SwapSpace.parked_neighbors(self, entries: [Entry], slot: Slot) -> Run {
  proved require @spare_slots() > 0, slot.device < @devices.size
  proved require @devices[slot.device].is_shared_and_parked(slot.offset, @slots_by_frame)
  claim result.has(slot.offset) and result.size <= min(usable_gap(@devices), @spare_slots())
  claim @devices[slot.device].awaits_slots(result)

  device = @devices[slot.device]
  most = min(usable_gap(@devices), @room())
  batch = device.parked_batch(slot.offset, @slots_by_frame)

  // A batch that has to be parted still gives the largest piece that it can.
  if batch.size > most {
    return Run { first: min(slot.offset, batch.end() - most), size: most }
  }

  var end = batch.end()
  for i, entry in entries.first_items(cluster_size - Int(slot.offset) % cluster_size) {
    next = slot.plus(i)
    if @slot_of_sharer(entry) != next { break }
    if next.offset < end { continue }
    if not device.is_shared_and_parked(end, @slots_by_frame) { break }
    next_end = device.parked_batch(end, @slots_by_frame).end()
    if next_end - batch.first > most { break }
    end = next_end
  }

  Run { first: batch.first, size: end - batch.first }
}
