// Swaps out resident entries. Private pages are written to new slots, with neighbors side by side,
// and clean ones go back to naming the slots that they have.

part of swapspace

// Swaps out the resident ones among some entries, and returns how many there were. Private pages
// are written, and if they don't all fit, it fails and changes nothing. Clean ones need no room.
// It releases the frames that nothing else needs.
//
// With `regroup`, clean entries give up their places and are written too, as private ones would be.
// That puts scattered neighbors side by side again. It needs no free frame, and can use the slots
// that it frees as well as `room()`.
pub fn SwapSpace.evict(
  edit self,
  edit memory: any Memory,
  edit entries: [Entry],
  regroup: Bool = false,
) -> ignorable Size fails SwapError {
  require memory.page_size() == @page_size
  spec resident = (old entries).count(entry => entry.is_resident())
  spec private = (old entries).count(entry => entry.is_private())
  claim every named: Name {
    @names_besides(entries, named) == (old self).names_besides(old entries, named)
  }

  spec freed = (old self).freed_by_first(old entries, entries.size)
  claim fails
    == if regroup { resident > (old self).room() + freed } else { private > (old self).room() }
  claim if succeeds {
    result == resident
      and @room() <= (old self).room() - private
      and (regroup or @room() >= (old self).room() - resident)
      and entries.all(entry => not entry.is_resident())
  } else {
    identical(self, old self) and identical(entries, old entries) and identical(memory, old memory)
  }

  if regroup { return @evict_regrouped(edit memory, edit entries) }

  pages = entries.count(entry => entry.is_private())
  clean = entries.count(entry => entry.is_clean())
  if pages > @room() { fail SwapError.swap_full }
  @write_private(edit memory, edit entries, releases_frames: true)

  // These go last, since a retirement may hold back slots for their pages.
  proof resident_is_private_or_clean(old entries)
  proof count_range(entries, entry => entry.is_clean())
  prove every entry in entries { entry.is_resident() == entry.is_clean() }
  if clean > 0 { @evict_clean(edit memory, edit entries) }
  pages + clean
}

// Makes the private ones among some entries swapped, with neighbors side by side. This and
// `write_out` are inline so that an ordinary eviction doesn't test `releases_frames` for each page.
inline fn SwapSpace.write_private(
  edit self,
  edit memory: any Memory,
  edit entries: [Entry],
  releases_frames: Bool,
) {
  spec private = (old entries).count(entry => entry.is_private())
  proved require entries.count(entry => entry.is_private()) <= @usable_slots()
  claim @spare_slots() == (old self).spare_slots() - private
  claim pages_to_move(@devices) == pages_to_move(old @devices)
  claim every at, entry in entries {
    not entry.is_private() and entry.is_clean() == (old entries)[at].is_clean()
  }

  claim every named: Name {
    @names_besides(entries, named) == (old self).names_besides(old entries, named)
  }

  var at = 0
  while at < entries.size {
    invariant at <= entries.size and every entry in entries[..at] { not entry.is_private() }
    invariant every named: Name {
      @names_besides(entries, named) == (old self).names_besides(old entries, named)
    }

    invariant identical(entries[at..], (old entries)[at..])
    invariant pages_to_move(@devices) == pages_to_move(old @devices)
    invariant every i in 0..at { entries[i].is_clean() == (old entries)[i].is_clean() }
    invariant @spare_slots()
      == (old self).spare_slots() - (old entries)[..at].count(entry => entry.is_private())

    ahead = entries[at..].first_items(cluster_size)
    neighbors = ahead.find_where(entry => not entry.is_private()) else ahead.size
    proof private_between(old entries, at, at + neighbors)
    spec start = at
    spec before = entries
    at += if neighbors == 0 {
      1
    } else {
      @write_out(edit memory, edit entries[at..at + neighbors], releases_frames)
    }

    proof piece_changes(before, entries, start, start + neighbors)
    proof if neighbors > 0 { private_between(old entries, start, at) }
  }
}

// Evicts as many of some private neighbors as go in one request, and returns how many that was.
inline fn SwapSpace.write_out(
  edit self,
  edit memory: any Memory,
  edit neighbors: [Entry],
  releases_frames: Bool,
) -> Size {
  proved require 1 <= neighbors.size <= cluster_size, neighbors.size <= @usable_slots()
  proved require every entry in neighbors { entry.is_private() }
  claim 1 <= result <= neighbors.size and @spare_slots() == (old self).spare_slots() - result
  claim pages_to_move(@devices) == pages_to_move(old @devices)
  claim every entry in neighbors[..result] { entry.is_swapped() }
  claim every named: Name {
    @names_besides(neighbors, named) == (old self).names_besides(old neighbors, named)
  }

  claim identical(neighbors[result..], (old neighbors)[result..])

  (number, run) = allocate(edit @devices, neighbors.size)
  spec allocated = @devices
  edit pages = @devices[number].disk.write(run)
  for i in 0..run.size {
    invariant identical(
      @devices,
      allocated.with_item_at(number, allocated[number].with_disk(@devices[number].disk)),
    )
    invariant are_swapped_to_run(neighbors[..i], number, Run { first: run.first, size: i })

    frame = neighbors[i].frame() else panic("the neighbors are resident")
    pages.chunk(i, @page_size).copy_from(memory.page(frame))
    if releases_frames { memory.release(frame) }
    slot = Slot { device: number, offset: u32(run.first + i) }
    neighbors[i] = Entry.swapped(slot, neighbors[i].flags())
  }

  proof {
    prove every slot: Slot {
      share_of(@devices[number], number, slot)
        == share_of((old @devices)[number], number, slot)
          + Int(slot.device == number and run.has(slot.offset))
    }

    device_changes(old @devices, @devices, number)
    none_are_named((old neighbors)[..run.size])
    run_is_named_once(neighbors[..run.size], number, run)
    piece_changes(old neighbors, neighbors, 0, run.size)
  }

  run.size
}

// Makes the clean ones among some entries swapped.
fn SwapSpace.evict_clean(edit self, edit memory: any Memory, edit entries: [Entry]) {
  spec clean = (old entries).count(entry => entry.is_clean())
  claim every at, entry in entries { entry.is_resident() == (old entries)[at].is_private() }
  claim (old self).spare_slots() - clean <= @spare_slots() <= (old self).spare_slots()
  claim if (old self).has_page_for_each_frame() { @has_page_for_each_frame() }
  claim every named: Name {
    @names_besides(entries, named) == (old self).names_besides(old entries, named)
  }

  for at, edit entry in entries {
    invariant every done in 0..at {
      entries[done].is_resident() == (old entries)[done].is_private()
    }

    invariant @spare_slots()
      >= (old self).spare_slots() - (old entries)[..at].count(other => other.is_clean())

    if entry.clean_frame() is some(frame) and @unmap_frame(edit entry, frame) {
      memory.release(frame)
    }
  }
}

// Makes a clean entry swapped. It returns true if its frame is now the caller's.
fn SwapSpace.unmap_frame(edit self, edit entry: Entry, frame: Frame) -> Bool {
  proved require entry.clean_frame() == frame
  claim entry.is_swapped()
  claim (old self).spare_slots() - 1 <= @spare_slots() <= (old self).spare_slots()
  claim if (old self).has_page_for_each_frame() { @has_page_for_each_frame() }
  claim every named: Name {
    @names_but(entry, named) == (old self).names_but(old entry, named)
  }

  slot = @slot_of_cached_frame(frame)
  @devices[slot.device].share(slot.offset)
  proof device_changes(old @devices, @devices, slot.device)
  entry = Entry.swapped(slot, entry.flags())
  @leave_frame(frame)
}
