// Brings pages back when a program faults on them, for writing or for reading.
//
// Both kinds of fault have the same three cases. The page may be in memory already. Otherwise, if
// no frame is free, it comes alone into a reserved one. Usually it's read with its neighbors.

part of swapspace

// Brings back the page of `entries[at]` for writing, and returns how many pages came back. The
// entry has to be swapped, and becomes private. A page that's in memory comes alone, with no read.
//
// Otherwise the same read brings its neighbors in the table that are also its neighbors on the
// device, up to `limit` pages in all and as far as there are free frames. Later pages go first.
pub fn SwapSpace.fault(
  edit self,
  edit memory: any Memory,
  edit entries: [Entry],
  at: Size,
  limit: Size = cluster_size,
) -> ignorable Size fails SwapError {
  require at < entries.size, entries[at].is_swapped(), limit > 0
  claim if succeeds { entries[at].is_private() } else { memory.free_frames() == 0 }
  claim old @reserved.size - @reserved.size <= 2 * min(limit, cluster_size)
  claim every named: Name {
    @names_besides(entries, named) == (old self).names_besides(old entries, named)
  }

  @begin_fault(edit memory, edit entries, at, limit)
  if @frame_of_slot_in_memory(swapped_slot(entries[at])) is some(frame) {
    @take_from_memory(edit memory, edit entries[at], frame)
    return 1
  }

  if memory.free_frames() == 0 {
    @read_into_reserved(edit memory, edit entries[at])
    return 1
  }

  pages = @read_in(edit memory, edit entries, at, min(limit, memory.free_frames()))
  @return_spare_frames(edit memory, most: pages)
  pages
}

// Brings back the page of `entries[at]` for reading, and returns how many entries that made
// resident. They're left clean, so they still share their pages, which keep their slots.
//
// A page that's in memory comes alone, and takes no read or free frame. Otherwise neighbors come as
// they do with `fault`, except that those in memory need no frame, and don't end the read.
//
// With no free frame, it may use one that's reserved. If the page's device isn't retiring, that's
// only for an unshared page, and the entry becomes private.
pub fn SwapSpace.read_fault(
  edit self,
  edit memory: any Memory,
  edit entries: [Entry],
  at: Size,
  limit: Size = cluster_size,
) -> ignorable Size fails SwapError {
  require at < entries.size, entries[at].is_swapped(), limit > 0
  claim if succeeds { entries[at].is_resident() } else { memory.free_frames() == 0 }
  claim old @reserved.size - @reserved.size <= 2 * min(limit, cluster_size)
  claim every named: Name {
    @names_besides(entries, named) == (old self).names_besides(old entries, named)
  }

  @begin_fault(edit memory, edit entries, at, limit)
  slot = swapped_slot(entries[at])
  if @frame_of_slot_in_memory(slot) is some(frame) {
    @map_frame(edit entries[at], frame)
    return 1
  }

  if memory.free_frames() == 0 {
    if @devices[slot.device].state is :retiring {
      @cache_in_reserved(edit memory, edit entries[at])
    } else {
      @read_into_reserved(edit memory, edit entries[at])
    }

    return 1
  }

  run = @neighbors_to_read(entries, at, min(limit, cluster_size), memory.free_frames())
  start = at - (Int(slot.offset) - run.first)
  spec before = entries
  pages = @read_clean(edit memory, edit entries[start..start + run.size], slot.device, run)
  proof piece_changes(before, entries, start, start + run.size)
  @return_spare_frames(edit memory, most: pages)
  pages
}

// Brings the entries that a fault can reach up to date, and frees any spare frames that it could
// use.
inline fn SwapSpace.begin_fault(
  edit self,
  edit memory: any Memory,
  edit entries: [Entry],
  at: Size,
  limit: Size,
) {
  most_pages = min(limit, cluster_size)
  start = max(at - most_pages + 1, 0)
  end = min(at + most_pages, entries.size)
  @follow_moves(edit entries[start..end])
  proof piece_changes(old entries, entries, start, end)
  @return_spare_frames(edit memory, most: most_pages)
}

// Makes a swapped entry private, if its page is in memory. The page's last sharer gets the frame
// itself, and the others get copies.
fn SwapSpace.take_from_memory(edit self, edit memory: any Memory, edit entry: Entry, shared: Frame)
    fails SwapError {
  proved require entry.slot() is some(slot)
    and slot.device < @devices.size
    and @frame_of_slot_in_memory(slot) == shared
  claim pages_to_move(@devices) == pages_to_move(old @devices)
  claim if succeeds { entry.is_private() } else { memory.free_frames() == 0 }
  claim every named: Name {
    @names_but(entry, named) == (old self).names_but(old entry, named)
  }

  slot = swapped_slot(entry)
  var frame = shared
  if @devices[slot.device].sharers(slot.offset) > 1 {
    if memory.free_frames() == 0 { fail SwapError.out_of_memory }
    frame = memory.allocate()
    memory.fill(frame, copy memory.page(shared))
  }

  _ = @leave_in_memory(slot)
  entry = Entry.resident(frame, entry.flags())
}

// Keeps a program running when a retirement has reserved the last frames. Bringing in a page that
// isn't shared frees its slot, so the retirement then needs one frame less.
fn SwapSpace.read_into_reserved(edit self, edit memory: any Memory, edit entry: Entry)
    fails SwapError {
  proved require entry.slot() is some(named) and @is_on_disk(named)
  claim if succeeds { entry.is_private() }
  claim every named: Name {
    @names_but(entry, named) == (old self).names_but(old entry, named)
  }

  slot = swapped_slot(entry)
  is_shared = @devices[slot.device].sharers(slot.offset) > 1
  if is_shared or @reserved.is_empty() { fail SwapError.out_of_memory }
  frame = take_frames(edit @reserved, 1)[0]
  run = Run { first: slot.offset, size: 1 }
  memory.fill(frame, @devices[slot.device].disk.read(run))
  @devices[slot.device].release(run)
  proof device_changes(old @devices, @devices, slot.device)
  entry = Entry.resident(frame, entry.flags())
}

// Reads a page of a retiring device into a reserved frame. The retirement can spare that, since the
// page then needs nowhere else to go.
fn SwapSpace.cache_in_reserved(edit self, edit memory: any Memory, edit entry: Entry)
    fails SwapError {
  proved require entry.slot() is some(named)
    and named.device < @devices.size
    and @devices[named.device].state is :retiring
  claim if succeeds { entry.is_clean() }
  claim @reserved.size == old @reserved.size - Int(succeeds)
  claim pages_to_move(@devices) == pages_to_move(old @devices) - Int(succeeds)
  claim every named: Name {
    @names_but(entry, named) == (old self).names_but(old entry, named)
  }

  slot = swapped_slot(entry)
  frame = @reserved.last() else fail SwapError.out_of_memory
  memory.fill(frame, @devices[slot.device].disk.read(Run { first: slot.offset, size: 1 }))
  @cache_page(edit entry, frame)
  _ = take_frames(edit @reserved, 1)
}

// Reads a page and its neighbors into new frames, and returns how many there were.
fn SwapSpace.read_in(
  edit self,
  edit memory: any Memory,
  edit entries: [Entry],
  at: Size,
  limit: Size,
) -> Size {
  proved require at < entries.size, entries[at].slot() is some(named) and @is_on_disk(named)
  proved require limit > 0
  claim entries[at].is_private() and result <= min(limit, cluster_size)
  claim pages_to_move(@devices) >= pages_to_move(old @devices) - result
  claim every named: Name {
    @names_besides(entries, named) == (old self).names_besides(old entries, named)
  }

  slot = swapped_slot(entries[at])
  run = @neighborhood(entries, at, slot, limit)
  start = at - (Int(slot.offset) - run.first)

  edit device = @devices[slot.device]
  edit pages = device.disk.read(run)
  for i, edit entry in entries[start..start + run.size] {
    // Only the run's entries change. Saying so keeps the proof quick.
    invariant every done in start..start + i { entries[done].is_private() }
    invariant every other in 0..entries.size {
      start <= other < start + i or identical(entries[other], (old entries)[other])
    }

    frame = memory.allocate()
    memory.fill(frame, pages.chunk(i, @page_size))
    entry = Entry.resident(frame, entry.flags())
  }

  device.release(run)
  proof {
    device_changes(old @devices, @devices, slot.device)
    run_is_named_once((old entries)[start..start + run.size], slot.device, run)
    none_are_named(entries[start..start + run.size])
    piece_changes(old entries, entries, start, start + run.size)
  }

  run.size
}

// Makes a run's entries clean with one read, and returns how many weren't already.
fn SwapSpace.read_clean(
  edit self,
  edit memory: any Memory,
  edit neighbors: [Entry],
  number: u8,
  run: Run,
) -> Size {
  claim result <= neighbors.size
  claim every i, entry in old neighbors {
    if entry.is_swapped() { neighbors[i].is_clean() }
  }

  claim pages_to_move(@devices) >= pages_to_move(old @devices) - result
  claim identical(@reserved, old @reserved)
  claim every named: Name {
    @names_besides(neighbors, named) == (old self).names_besides(old neighbors, named)
  }

  var arrivals = 0, new_frames: [Frame?; cluster_size] = [none; cluster_size]
  for i, edit entry in neighbors {
    invariant arrivals <= i and pages_to_move(@devices) >= pages_to_move(old @devices) - arrivals

    invariant every named: Name {
      @names_besides(neighbors, named) == (old self).names_besides(old neighbors, named)
    }

    slot = entry.slot() else continue
    if @frame_of_cached_slot(slot) is some(frame) {
      @map_frame(edit entry, frame)
    } else {
      frame = memory.allocate()
      @cache_page(edit entry, frame)
      new_frames[i] = frame
    }

    arrivals += 1
  }

  edit pages = @devices[number].disk.read(run)
  for i in 0..run.size {
    if new_frames[i] is some(frame) { memory.fill(frame, pages.chunk(i, @page_size)) }
  }

  arrivals
}

// Returns the run around `slot` that the entries around `entries[at]` name, in the same order.
fn SwapSpace.neighborhood(self, entries: [Entry], at: Size, slot: Slot, limit: Size) -> Run {
  proved require at < entries.size, entries[at].slot() == slot, @is_on_disk(slot), limit > 0
  spec start = at - (slot.offset - result.first)
  claim result.has(slot.offset) and result.first >= @devices[slot.device].passed()
  claim start >= 0 and start + result.size <= entries.size
  claim result.size <= min(limit, cluster_size)
  claim every i in 0..result.size {
    entries[start + i].slot() is some(named)
      and named.device == slot.device
      and named.offset == result.first + i
  }

  (earlier, later) = @possible_neighbors(entries, at, slot)
  var after = 0, before = 0
  most_after = min(limit - 1, later)
  while after < most_after and entries[at + after + 1].slot() == slot.plus(after + 1) { after += 1 }
  most_before = min(limit - 1 - after, earlier)
  while before < most_before and entries[at - before - 1].slot() == slot.plus(-before - 1) {
    before += 1
  }

  Run { first: Int(slot.offset) - before, size: before + 1 + after }
}

// Returns the run to read for `entries[at]`. It has up to `limit` pages, of which up to `frames`
// aren't in memory yet.
fn SwapSpace.neighbors_to_read(self, entries: [Entry], at: Size, limit: Size, frames: Size) -> Run {
  proved require at < entries.size, entries[at].slot() is some(named) and @is_on_disk(named)
  proved require limit > 0, frames > 0
  claim entries[at].slot() is some(named) and result.has(named.offset)
  claim result.size <= limit

  slot = swapped_slot(entries[at])
  (earlier, later) = @possible_neighbors(entries, at, slot)
  (after, frames_left) = @farthest_neighbor(entries, at, step: 1, min(later, limit - 1), frames - 1)
  (before, _) =
    @farthest_neighbor(entries, at, step: -1, min(earlier, limit - 1 - after), frames_left)
  Run { first: Int(slot.offset) - before, size: before + 1 + after }
}

// Goes up to `most` steps from `entries[at]`. Returns how far off the last swapped neighbor is that
// the frames allow, and how many of them are left.
fn SwapSpace.farthest_neighbor(
  self,
  entries: [Entry],
  at: Size,
  step: Int,
  most: Size,
  frames: Size,
) -> (Size, Size) {
  claim result.0 <= most

  slot = swapped_slot(entries[at])
  var farthest = 0, frames_left = frames
  for distance in 1..most + 1 {
    entry = entries[at + step * distance]
    next = slot.plus(step * distance)
    if @slot_of_sharer(entry) != next { break }
    if entry.is_clean() { continue }
    if @frame_of_cached_slot(next) is none {
      if frames_left == 0 { break }
      frames_left -= 1
    }

    farthest = distance
  }

  (farthest, frames_left)
}

// Returns how many entries before `entries[at]`, and how many after, could be in one request with
// it.
inline fn SwapSpace.possible_neighbors(self, entries: [Entry], at: Size, slot: Slot) -> (Int, Int) {
  offset = Int(slot.offset)
  cluster_start = offset - offset % cluster_size

  // An entry may name a slot that retirement has passed, but its page isn't there.
  lowest = max(cluster_start, @devices[slot.device].passed())
  (min(at, offset - lowest), min(entries.size - 1 - at, cluster_start + cluster_size - 1 - offset))
}
