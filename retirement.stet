// Takes a device through its retirement, and decides which pages each small step takes off it.
//
// The steps need no page tables, since a page that's moved leaves a forwarding address. A page that
// no device has room for is parked in a frame that was reserved at the start. A cached page already
// has a frame. It's moved if there's a slot to spare, and is otherwise parked where it is.

part of swapspace

// Starts to retire a device, which takes no more pages from now on. Room for its pages is kept on
// the other devices, and frames are borrowed for any that don't fit there. If there aren't enough
// of those either, it fails and changes nothing. Pages with clean entries need neither.
pub fn SwapSpace.retire(edit self, edit memory: any Memory, number: u8) fails SwapError {
  claim if succeeds {
    @devices[number].state is :retiring and @shortfall() <= @reserved.size
  }

  claim if fails { identical(self, old self) }

  // A device whose pages would fit on the others is never refused.
  claim if number < old @devices.size and (old @devices)[number].state is :active {
    leaving = (old @devices)[number]
    if (old self).shortfall() + leaving.room() + leaving.uncached_pages() <= 0 { succeeds }
  }

  // It's refused just when the memory and the devices that remain can't hold the pages.
  claim if number < old @devices.size and (old @devices)[number].state is :active {
    leaving = (old @devices)[number]
    pages = pages_to_move(old @devices) + leaving.uncached_pages()
    slots = total_room(old @devices) - leaving.room()
    frames = old @reserved.size + (old memory).free_frames()
    if pages > slots + frames { fails :pages_wont_fit } else { succeeds }
  }

  device = @device(number)
  if device.state is :retiring { fail SwapError.already_retiring }
  frames = @shortfall() + device.uncached_pages() + device.room() - @reserved.size
  if frames > memory.free_frames() { fail SwapError.pages_wont_fit }

  @reserved.reserve_exact(max(frames, 0))
  for _ in 0..frames { @reserved.push(memory.allocate()) }
  @devices[number].start_retiring()
}

// Moves at most `budget` pages off a retiring device, and returns how many are left on it. Passing
// over the free end of a cluster costs as much as one page. A step only stops short to leave a
// batch or a request whole for the next, and its budget only parts a batch that's larger than all
// of it. It also gives back up to `budget` reserved frames that are no longer needed.
pub fn SwapSpace.retire_step(
  edit self,
  edit memory: any Memory,
  number: u8,
  budget: Size = 64,
) -> Size fails SwapError {
  require budget > 0
  spec before = (old @devices).get(number)
  claim succeeds == (before?.state == :retiring)
  claim if succeeds and before is some(device) {
    result == @devices[number].pages
      and device.pages - budget <= result <= device.pages
      and @devices[number].passed() - device.passed() <= budget * cluster_size
  }

  // Every step gets closer to the end, until no pages are left.
  claim if succeeds and before is some(device) and device.pages > 0 {
    @devices[number].work_left() < device.work_left()
  }

  // It gives back the spare frames, as far as the budget goes and no further.
  spec fewest = (old self).borrowed_frames() - budget
  claim @borrowed_frames() >= fewest
  claim if succeeds {
    @borrowed_frames() == fewest or @reserved.size == @needed_frames()
  }

  claim terminates

  if @device(number).state is not :retiring { fail SwapError.not_retiring }
  var left = budget, must_go_on = false
  while left > 0 and @devices[number].pages > 0 {
    invariant number < @devices.size and @devices[number].state is :retiring

    spec start = (old @devices)[number]

    invariant 0 <= left <= budget and @devices[number].pages >= start.pages - (budget - left)
    invariant @devices[number].passed() - start.passed() <= (budget - left) * cluster_size
    invariant left == budget or @devices[number].work_left() < start.work_left()
    invariant has_kept_progress(@devices, old @devices)
    invariant @reserved.size + @parked == old @reserved.size + old @parked
    invariant @reserved.size <= old @reserved.size
    invariant pages_to_move(@devices) >= pages_to_move(old @devices) - (budget - left)
    invariant every named: Name { @names(named) == (old self).names(named) }
    decreases left

    if @devices[number].next_to_move() is some(run) {
      if not must_go_on and @waits_for_next_step(number, run, left, budget) { break }
      affordable = @devices[number].batches.fit(run, left)
      pages = @move_or_park(edit memory, number, affordable)
      left -= pages

      // A clean page that has parted a batch has to be left now, or a later step might move it.
      must_go_on = pages < affordable.size and @stays_in_frame(number, run.first + pages)
    } else {
      @devices[number].pass_cluster()
      left -= 1
    }
  }

  @return_spare_frames(edit memory, most: budget)
  @devices[number].pages
}

// Whether a run starts with a batch, or with pages that would go in one request, that fit a whole
// budget but not what's `left` of it.
fn SwapSpace.waits_for_next_step(self, number: u8, run: Run, left: Size, budget: Size) -> Bool {
  proved require number < @devices.size, @devices[number].is_next(run), 0 < left <= budget
  claim if result { left < min(run.size, budget) }

  // A step that goes on can finish the run's first batch, if a whole budget and the gap hold that.
  spec first = @devices[number].batches.first_size(run)
  claim if not result and first <= min(budget, usable_gap(@devices)) { first <= left }
  claim terminates

  if run.size <= left { return false }
  device = @devices[number]
  gap = usable_gap(@devices)
  movable = @movable(number, run, gap)

  // There's no use in waiting for a batch that the gap would part before a clean page did.
  batch = device.batches.first_size(run)
  if left < batch <= budget and gap >= min(batch, movable) { return true }

  request = if movable > 0 {
    device.batches.fit(Run { first: run.first, size: movable }, gap).size
  } else if gap == 0 and device.cached.leading(run) < run.size {
    run.size
  } else {
    0  // Pages that stay in their frames take no request.
  }

  // A request can end inside a batch, which the next step won't begin unless it can finish it.
  left < request <= device.batches.fit(run, budget).size
}

// Whether a page that's still on a retiring device is cached, and has no slot to spare for it.
fn SwapSpace.stays_in_frame(self, number: u8, offset: Size) -> Bool {
  @devices[number].cached.get(offset) is not none and @room() == 0
}

// Returns how many of a run's first pages can go to other devices, given their `usable_gap`.
fn SwapSpace.movable(self, number: u8, run: Run, gap: Size) -> Size {
  if gap > 0 { @devices[number].cached.longest_with(run, most: @room()) } else { 0 }
}

// Takes as many of a run's first pages off their device as can go together, and returns how many.
fn SwapSpace.move_or_park(edit self, edit memory: any Memory, number: u8, run: Run) -> Size {
  proved require number < @devices.size, @devices[number].is_next(run)
  claim 1 <= result <= run.size and @has_moved(old self, number, run.first, result)
  claim every named: Name { @names(named) == (old self).names(named) }

  device = @devices[number]
  gap = usable_gap(@devices)
  movable = @movable(number, run, gap)
  if movable > 0 {
    piece = device.batches.fit(Run { first: run.first, size: movable }, gap)
    @move(number, piece)
    return piece.size
  }

  // While there are free slots, only cached pages stay in memory.
  staying = if gap > 0 { device.cached.leading(run) } else { run.size }
  @park(edit memory, number, Run { first: run.first, size: staying })
  staying
}

// Unplugs a retiring device that has no pages left. Entries that name it still lead to their pages,
// and its number isn't given to another device until there are none.
pub fn SwapSpace.remove_device(edit self, number: u8) fails SwapError {
  spec before = (old @devices).get(number)
  claim succeeds == (before is some(device) and device.state is :retiring and device.pages == 0)
  claim if succeeds { @devices[number].state is :removed } else { identical(self, old self) }

  device = @device(number)
  if device.state is not :retiring { fail SwapError.not_retiring }
  if device.pages > 0 { fail SwapError.not_empty }
  @devices[number].remove()
}

// Whether no retirement has been called off, or has more to do than it had.
spec fn has_kept_progress(devices: [Device], before: [Device]) -> Bool {
  devices.size == before.size and every number, device in before {
    if device.state is not :active {
      devices[number].state is not :active and devices[number].work_left() <= device.work_left()
    }
  }
}
