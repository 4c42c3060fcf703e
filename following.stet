// Follows the forwarding addresses that retirements have left, and brings entries up to date.
//
// Until an entry is brought up to date, it counts as a sharer of every slot on the way to its page,
// so none of those can be freed.

part of swapspace

// Follows the forwarding addresses from a slot to the last one. They can't form a loop, since each
// leads to a device that wasn't yet retiring when its own was.
fn SwapSpace.home(self, slot: Slot) -> Slot {
  claim @next_of(result) is none

  var home = slot
  while @devices[home.device].forwarded(home.offset) is some(:slot(next)) { home = next }
  home
}

// Makes each entry name the slot where its page is now, and lets go of those on the way there.
fn SwapSpace.follow_moves(edit self, edit entries: [Entry]) {
  claim @are_up_to_date(entries) and pages_to_move(@devices) == pages_to_move(old @devices)
  claim total_room(@devices) == total_room(old @devices)
  claim every at, entry in entries { entry.is_swapped() == (old entries)[at].is_swapped() }
  claim every named: Name {
    @names_besides(entries, named) == (old self).names_besides(old entries, named)
  }

  if @devices.all(device => device.passed() == 0) { return }
  for at, edit entry in entries {
    invariant @are_up_to_date(entries[..at])

    @follow(edit entry)
  }
}

inline fn SwapSpace.follow(edit self, edit entry: Entry) {
  claim entry.is_swapped() == (old entry).is_swapped()
  claim pages_to_move(@devices) == pages_to_move(old @devices)
  claim total_room(@devices) == total_room(old @devices)
  claim every named: Name {
    @names_but(entry, named) == (old self).names_but(old entry, named)
  }

  claim if entry.slot() is some(slot) { @next_of(slot) is none }
  claim every slot: Slot {
    if (old self).next_of(slot) is none { @next_of(slot) is none }
  }

  var slot = entry.slot() else return
  while @devices[slot.device].forwarded(slot.offset) is some(:slot(next)) {
    invariant entry.slot() == slot

    invariant every other: Slot {
      if (old self).next_of(other) is none { @next_of(other) is none }
    }

    @devices[slot.device].release(Run { first: slot.offset, size: 1 })
    entry = Entry.swapped(next, entry.flags())
    slot = next
  }
}

// The slot that a slot's page was moved to, if it was.
spec fn SwapSpace.next_of(self, slot: Slot) -> Slot? {
  if slot.device < @devices.size
      and @devices[slot.device].forwarded(slot.offset) is some(:slot(next)) {
    next
  } else {
    none
  }
}

// Whether none of some entries names a slot whose page was moved to another.
spec fn SwapSpace.are_up_to_date(self, entries: [Entry]) -> Bool {
  every entry in entries {
    if entry.slot() is some(slot) { @next_of(slot) is none }
  }
}
