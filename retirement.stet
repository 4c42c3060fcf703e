// Empties a device in small steps.
//
// The steps need no page tables. Each moves some pages, and leaves a forwarding address in the
// slots that they came from. Until an entry is brought up to date, it counts as a sharer of every
// slot on the way to its page, so none of those can be freed.

part of swapspace

// Starts to retire a device, which takes no more pages from now on. It fails, and changes nothing,
// unless there's room for the pages elsewhere. That room is then kept for them.
pub fn SwapSpace.retire(edit self, number: u8) fails SwapError {
  device = @device(number)
  if device.is_retiring { fail SwapError.already_retiring }
  if @pages_to_move() + device.pages > @free_slots() - device.room() {
    fail SwapError.pages_wont_fit
  }

  @devices[number].start_retiring()
}

// Moves at most `budget` pages off a retiring device, and returns how many are left on it. Passing
// over the free end of a cluster costs as much as one page. A budget under 64 may part neighbors.
pub fn SwapSpace.retire_step(edit self, number: u8, budget: Size = 64) -> Size fails SwapError {
  require budget > 0

  if not @device(number).is_retiring { fail SwapError.not_retiring }
  var left = budget
  while left > 0 and @devices[number].pages > 0 {
    if @devices[number].next_to_move() is some(run) {
      // A run that's too long waits for the next step, which may be able to move it whole.
      if run.size > left and left < budget { break }
      left -= @move(number, Run { first: run.first, size: min(run.size, left) })
    } else {
      @devices[number].pass_cluster()
      left -= 1
    }
  }

  @devices[number].pages
}

// Moves as much of a run as goes in one request, and returns how much that was.
fn SwapSpace.move(edit self, number: u8, run: Run) -> Size {
  (target_number, to) = @allocate(run.size)
  from = Run { first: run.first, size: to.size }
  @devices.edit_two(number, target_number, (edit source, edit target) => {
    target.disk.write(to).copy_from(source.disk.read(from))
    source.mark_moved(from)
    for i in 0..to.size {
      source.forward(from.first + i, Slot { device: target_number, offset: u32(to.first + i) })
      target.share(to.first + i, more: source.sharers(from.first + i) - 1)
    }
  })

  to.size
}

// Returns how many pages are still on retiring devices.
fn SwapSpace.pages_to_move(self) -> Size {
  @devices.sum(device => if device.is_retiring { device.pages } else { 0 })
}

// Follows the forwarding addresses from a slot to the last one. They can't form a loop, since each
// leads to a device that wasn't yet retiring when its own was.
fn SwapSpace.home(self, slot: Slot) -> Slot {
  var home = slot
  while @devices[home.device].forwarded(home.offset) is some(next) { home = next }
  home
}

// Makes each entry name the slot where its page is now, and lets go of those on the way there.
fn SwapSpace.follow_moves(edit self, edit entries: [Entry]) {
  if @devices.all(device => device.passed() == 0) { return }
  for edit entry in entries {
    var slot = entry.slot() else continue
    while @devices[slot.device].forwarded(slot.offset) is some(next) {
      @devices[slot.device].release(Run { first: slot.offset, size: 1 })
      entry = Entry.swapped(next, entry.flags())
      slot = next
    }
  }
}
