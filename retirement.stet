// Takes a device through its retirement: the start, the small steps that empty it, and its removal.
//
// The steps need no page tables, since a page that's moved leaves a forwarding address. Each step
// asks `next_piece` which pages to take, until its budget is spent or it's told to stop.

part of swapspace

// Starts to retire a device, which takes no more pages from now on. Room for its pages is kept on
// the other devices, and frames are borrowed for any that don't fit there. If there aren't enough
// of those either, it fails and changes nothing. Pages with clean entries need neither.
pub fn SwapSpace.retire(edit self, edit memory: any Memory, number: u8) fails SwapError {
  claim if succeeds {
    @devices[number].state is :retiring and @shortfall() <= @reserved.size
  }

  claim if fails { identical(self, old self) }

  // A device whose pages would fit on the others is never refused.
  claim if number < old @devices.size and (old @devices)[number].state is :active {
    leaving = (old @devices)[number]
    if (old self).shortfall() + leaving.room() + leaving.uncached_pages() <= 0 { succeeds }
  }

  // It's refused just when the memory and the devices that remain can't hold the pages.
  claim if number < old @devices.size and (old @devices)[number].state is :active {
    leaving = (old @devices)[number]
    pages = pages_to_move(old @devices) + leaving.uncached_pages()
    slots = total_room(old @devices) - leaving.room()
    frames = old @reserved.size + (old memory).free_frames()
    if pages > slots + frames { fails :pages_wont_fit } else { succeeds }
  }

  device = @device(number)
  if device.state is :retiring { fail SwapError.already_retiring }
  frames = @shortfall() + device.uncached_pages() + device.room() - @reserved.size
  if frames > memory.free_frames() { fail SwapError.pages_wont_fit }

  @reserved.reserve_exact(max(frames, 0))
  for _ in 0..frames { @reserved.push(memory.allocate()) }
  @devices[number].start_retiring()
}

// Moves at most `budget` pages off a retiring device, and returns how many are left on it. Passing
// over the free end of a cluster costs as much as one page. A step only stops short to leave a
// batch or a request whole for the next, and its budget only parts a batch that's larger than all
// of it. It also gives back up to `budget` reserved frames that are no longer needed.
pub fn SwapSpace.retire_step(
  edit self,
  edit memory: any Memory,
  number: u8,
  budget: Size = 64,
) -> Size fails SwapError {
  require budget > 0
  spec before = (old @devices).get(number)
  claim succeeds == (before?.state == :retiring)
  claim if succeeds and before is some(device) {
    result == @devices[number].pages
      and device.pages - budget <= result <= device.pages
      and @devices[number].passed() - device.passed() <= budget * cluster_size
  }

  // Every step gets closer to the end, until no pages are left.
  claim if succeeds and before is some(device) and device.pages > 0 {
    @devices[number].work_left() < device.work_left()
  }

  // It gives back the spare frames, as far as the budget goes and no further.
  spec fewest = (old self).borrowed_frames() - budget
  claim @borrowed_frames() >= fewest
  claim if succeeds {
    @borrowed_frames() == fewest or @reserved.size == @needed_frames()
  }

  claim terminates

  if @device(number).state is not :retiring { fail SwapError.not_retiring }
  var left = budget, was_cut_short = false
  while left > 0 and @devices[number].pages > 0 {
    invariant number < @devices.size and @devices[number].state is :retiring

    spec start = (old @devices)[number]

    invariant 0 <= left <= budget and @devices[number].pages >= start.pages - (budget - left)
    invariant @devices[number].passed() - start.passed() <= (budget - left) * cluster_size
    invariant left == budget or @devices[number].work_left() < start.work_left()
    invariant has_kept_progress(@devices, old @devices)
    invariant @reserved.size + @parked == old @reserved.size + old @parked
    invariant @reserved.size <= old @reserved.size
    invariant pages_to_move(@devices) >= pages_to_move(old @devices) - (budget - left)
    invariant every named: Name { @names(named) == (old self).names(named) }
    decreases left

    if @devices[number].next_to_move() is some(run) {
      piece = @next_piece(number, run, left, budget, was_cut_short) else break
      if piece.is_moved { @move(number, piece.run) } else { @park(edit memory, number, piece.run) }
      left -= piece.run.size
      was_cut_short = piece.is_cut_short
    } else {
      @devices[number].pass_cluster()
      left -= 1
    }
  }

  @return_spare_frames(edit memory, most: budget)
  @devices[number].pages
}

// Unplugs a retiring device that has no pages left. Entries that name it still lead to their pages,
// and its number isn't given to another device until there are none.
pub fn SwapSpace.remove_device(edit self, number: u8) fails SwapError {
  spec before = (old @devices).get(number)
  claim succeeds == (before is some(device) and device.state is :retiring and device.pages == 0)
  claim if succeeds { @devices[number].state is :removed } else { identical(self, old self) }

  device = @device(number)
  if device.state is not :retiring { fail SwapError.not_retiring }
  if device.pages > 0 { fail SwapError.not_empty }
  @devices[number].remove()
}

// Whether no retirement has been called off, or has more to do than it had.
spec fn has_kept_progress(devices: [Device], before: [Device]) -> Bool {
  devices.size == before.size and every number, device in before {
    if device.state is not :active {
      devices[number].state is not :active and devices[number].work_left() <= device.work_left()
    }
  }
}
