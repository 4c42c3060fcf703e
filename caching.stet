// Keeps a page shared, and keeps its slot, until it's written.
//
// A page with clean entries is *cached*. Its device knows its frame, and the Cache knows that
// frame's slot, which is always the page's latest. The first clean entry passes its share of the
// slot to the Cache, and the last one gives that up.

part of swapspace

// Brings back the page of `entries[at]` for reading, and returns how many entries that made
// resident. They're left clean, so they still share their pages, which keep their slots.
//
// A page that's in memory comes alone, and takes no read or free frame. Otherwise neighbors come as
// they do with `fault`, except that those in memory need no frame, and don't end the read.
//
// With no free frame, it may use one that's reserved. If the page's device isn't retiring, that's
// only for an unshared page, and the entry becomes private.
pub fn SwapSpace.read_fault(
  edit self,
  edit memory: any Memory,
  edit entries: [Entry],
  at: Size,
  limit: Size = cluster_size,
) -> ignorable Size fails SwapError {
  require at < entries.size, entries[at].is_swapped(), limit > 0
  claim if succeeds { entries[at].is_resident() } else { memory.free_frames() == 0 }

  @begin_fault(edit memory, edit entries, at, limit)
  slot = swapped_slot(entries[at])
  if @frame_of(slot) is some(frame) {
    @map_frame(edit entries[at], frame)
    return 1
  }

  if memory.free_frames() == 0 {
    if @devices[slot.device].state is :retiring {
      @cache_in_reserved(edit memory, edit entries[at])
    } else {
      @read_into_reserved(edit memory, edit entries[at])
    }

    return 1
  }

  run = @neighbors_to_read(entries, at, min(limit, cluster_size), memory.free_frames())
  start = at - (Int(slot.offset) - run.first)
  pages = @read_clean(edit memory, edit entries[start..start + run.size], slot.device, run)
  @return_spare_frames(edit memory, most: pages)
  pages
}

// Reads a page of a retiring device into a reserved frame. The retirement can spare that, since the
// page then needs nowhere else to go.
fn SwapSpace.cache_in_reserved(edit self, edit memory: any Memory, edit entry: Entry)
    fails SwapError {
  slot = swapped_slot(entry)
  frame = @reserved.last() else fail SwapError.out_of_memory
  memory.fill(frame, @devices[slot.device].disk.read(Run { first: slot.offset, size: 1 }))
  @cache_page(edit entry, frame)
  _ = take_frames(edit @reserved, 1)
}

// Returns the run to read for `entries[at]`. It has up to `limit` pages, of which up to `frames`
// aren't in memory yet.
fn SwapSpace.neighbors_to_read(self, entries: [Entry], at: Size, limit: Size, frames: Size) -> Run {
  slot = swapped_slot(entries[at])
  (earlier, later) = @possible_neighbors(entries, at, slot)
  (after, frames_left) = @reach(entries, at, step: 1, min(later, limit - 1), frames - 1)
  (before, _) = @reach(entries, at, step: -1, min(earlier, limit - 1 - after), frames_left)
  Run { first: Int(slot.offset) - before, size: before + 1 + after }
}

// Goes up to `most` steps from `entries[at]`. Returns how far off the last swapped neighbor is that
// the frames allow, and how many of them are left.
fn SwapSpace.reach(
  self,
  entries: [Entry],
  at: Size,
  step: Int,
  most: Size,
  frames: Size,
) -> (Size, Size) {
  slot = swapped_slot(entries[at])
  var reach = 0, frames_left = frames
  for distance in 1..most + 1 {
    entry = entries[at + step * distance]
    next = slot.plus(step * distance)
    if @slot_of(entry) != next { break }
    if entry.is_clean() { continue }
    if @cached_in(next) is none {
      if frames_left == 0 { break }
      frames_left -= 1
    }

    reach = distance
  }

  (reach, frames_left)
}

// Makes a run's entries clean with one read, and returns how many weren't already.
fn SwapSpace.read_clean(
  edit self,
  edit memory: any Memory,
  edit neighbors: [Entry],
  number: u8,
  run: Run,
) -> Size {
  var arrivals = 0, new_frames: [Frame?; cluster_size] = [none; cluster_size]
  for i, edit entry in neighbors {
    slot = entry.slot() else continue
    if @cached_in(slot) is some(frame) {
      @map_frame(edit entry, frame)
    } else {
      frame = memory.allocate()
      @cache_page(edit entry, frame)
      new_frames[i] = frame
    }

    arrivals += 1
  }

  edit pages = @devices[number].disk.read(run)
  for i in 0..run.size {
    if new_frames[i] is some(frame) { memory.fill(frame, pages.chunk(i, @page_size)) }
  }

  arrivals
}

// Takes a clean entry from its page's sharers, so that the kernel can write through it. It keeps
// its frame if nothing else needs that. Otherwise it gets a copy, or fails and changes nothing.
pub fn SwapSpace.make_private(edit self, edit memory: any Memory, edit entry: Entry)
    fails SwapError {
  require entry.is_clean()

  shared = entry.frame() else panic("the entry is clean")
  var frame = shared
  if @is_needed_by_others(shared) {
    frame = @frame_for_copy(edit memory)
    memory.fill(frame, copy memory.page(shared))
  }

  _ = @leave_frame(shared)
  entry = Entry.resident(frame, entry.flags())
  @return_spare_frames(edit memory, most: 1)
}

// Whether a frame would still be needed if one of its clean entries stopped sharing the page.
fn SwapSpace.is_needed_by_others(self, frame: Frame) -> Bool {
  if @cache.entries(frame) > 1 { return true }
  slot = @cache.slot(frame)
  device = @devices[slot.device]
  if device.sharers(slot.offset) == 1 { return false }

  // The others are swapped. The frame may be the page's only copy, or the only place for it to go.
  @parked_in(slot) is not none or (device.state is :retiring and @shortfall() >= @reserved.size)
}

// Takes a free frame, or else a reserved one that no retirement needs any more.
fn SwapSpace.frame_for_copy(edit self, edit memory: any Memory) -> Frame fails SwapError {
  if memory.free_frames() > 0 { return memory.allocate() }
  if @reserved.size <= max(@shortfall(), 0) { fail SwapError.out_of_memory }
  take_frames(edit @reserved, 1)[0]
}

// Returns the frame that holds a slot's page, whether it's parked or cached.
fn SwapSpace.frame_of(self, slot: Slot) -> Frame? { @parked_in(slot) else @cached_in(slot) }

// Returns the frame of a page that's on a device and has clean entries.
fn SwapSpace.cached_in(self, slot: Slot) -> Frame? { @devices[slot.device].cached_in(slot.offset) }

// Makes a swapped entry clean, in a frame that's new for its page.
fn SwapSpace.cache_page(edit self, edit entry: Entry, frame: Frame) {
  slot = swapped_slot(entry)
  @cache.add(frame, slot)
  @devices[slot.device].cache(slot.offset, frame)
  entry = Entry.clean(frame, entry.flags())
}

// Makes a swapped entry clean, in the frame that already holds its page.
fn SwapSpace.map_frame(edit self, edit entry: Entry, frame: Frame) {
  slot = swapped_slot(entry)
  if @cache.entries(frame) > 0 {
    @cache.join(frame)
    @devices[slot.device].release(Run { first: slot.offset, size: 1 })
  } else {
    @cache.add(frame, slot)
    @parked -= 1
  }

  entry = Entry.clean(frame, entry.flags())
}

// Takes one of a frame's clean entries from its page's sharers. If nothing else needs the frame, it
// returns true, and the frame is now the caller's.
fn SwapSpace.leave_frame(edit self, frame: Frame) -> Bool {
  slot = @cache.slot(frame)
  is_needed = @is_needed_by_others(frame)
  if not @cache.leave(frame) { return false }

  edit device = @devices[slot.device]
  run = Run { first: slot.offset, size: 1 }
  is_parked = device.uncache(run).is_empty()
  device.release(run)
  if not is_needed { return true }
  if is_parked { @parked += 1 } else { @reserved.push(frame) }
  false
}

// Takes a frame's clean entries along to the slot that their page has just been moved to.
fn SwapSpace.follow_cached(edit self, frame: Frame) {
  from = @cache.slot(frame)
  some(:slot(to)) = @devices[from.device].forwarded(from.offset) else panic("the page was moved")
  @devices[to.device].cache(to.offset, frame)
  @devices[from.device].release(Run { first: from.offset, size: 1 })
  @cache.move(frame, to)
}

// Makes the clean ones among some entries swapped.
fn SwapSpace.evict_clean(edit self, edit memory: any Memory, edit entries: [Entry]) {
  for edit entry in entries {
    frame = entry.clean_frame() else continue
    slot = @cache.slot(frame)
    @devices[slot.device].share(slot.offset)
    entry = Entry.swapped(slot, entry.flags())
    if @leave_frame(frame) { memory.release(frame) }
  }
}

// Returns the slot that an entry names if it's swapped, or that its page is in if it's clean.
fn SwapSpace.slot_of(self, entry: Entry) -> Slot? {
  if entry.clean_frame() is some(frame) { @cache.slot(frame) } else { entry.slot() }
}
