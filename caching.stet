// Keeps a page shared, and keeps its slot, until it's written.
//
// A page with clean entries is *cached*. Its device knows its frame, and the Cache knows that
// frame's slot. The first clean entry passes its share of the slot to the Cache, and the last one
// gives that up.

part of swapspace

// Brings back the page of `entries[at]` for reading, and returns how many entries that made
// resident. They're left clean, so they still share their pages, which keep their slots.
pub fn SwapSpace.read_fault(
  edit self,
  edit memory: any Memory,
  edit entries: [Entry],
  at: Size,
  limit: Size = cluster_size,
) -> ignorable Size fails SwapError {
  require at < entries.size, entries[at].is_swapped(), limit > 0
  claim if succeeds { entries[at].is_resident() } else { memory.free_frames() == 0 }

  @begin_fault(edit memory, edit entries, at, limit)
  slot = swapped_slot(entries[at])
  if @cached_in(slot) is some(frame) {
    @join_frame(edit entries[at], frame)
    return 1
  }

  if memory.free_frames() == 0 { fail SwapError.out_of_memory }
  frame = memory.allocate()
  memory.fill(frame, @devices[slot.device].disk.read(Run { first: slot.offset, size: 1 }))
  @cache_page(edit entries[at], frame)
  1
}

// Returns the frame of a page that's on a device and has clean entries.
fn SwapSpace.cached_in(self, slot: Slot) -> Frame? { @devices[slot.device].cached_in(slot.offset) }

// Makes a swapped entry its page's first clean one, in a frame that's for that page.
fn SwapSpace.cache_page(edit self, edit entry: Entry, frame: Frame) {
  slot = swapped_slot(entry)
  @cache.add(frame, slot)
  @devices[slot.device].cache(slot.offset, frame)
  entry = Entry.clean(frame, entry.flags())
}

// Makes a swapped entry clean, in the frame that its page's other clean entries use.
fn SwapSpace.join_frame(edit self, edit entry: Entry, frame: Frame) {
  slot = swapped_slot(entry)
  @cache.join(frame)
  @devices[slot.device].release(Run { first: slot.offset, size: 1 })
  entry = Entry.clean(frame, entry.flags())
}

// Takes one of a frame's clean entries from its page's sharers. If nothing else needs the frame, it
// returns true, and the frame is now the caller's.
fn SwapSpace.leave_frame(edit self, frame: Frame) -> Bool {
  slot = @cache.slot(frame)
  if not @cache.leave(frame) { return false }
  run = Run { first: slot.offset, size: 1 }
  _ = @devices[slot.device].uncache(run)
  @devices[slot.device].release(run)
  true
}

// Makes the clean ones among some entries swapped, and returns how many there were.
fn SwapSpace.evict_clean(edit self, edit memory: any Memory, edit entries: [Entry]) -> Size {
  var evicted = 0
  for edit entry in entries {
    frame = entry.clean_frame() else continue
    slot = @cache.slot(frame)
    @devices[slot.device].share(slot.offset)
    entry = Entry.swapped(slot, entry.flags())
    if @leave_frame(frame) { memory.release(frame) }
    evicted += 1
  }

  evicted
}

// Returns the slot that an entry names if it's swapped, or that its page is in if it's clean.
fn SwapSpace.slot_of(self, entry: Entry) -> Slot? {
  if entry.clean_frame() is some(frame) { @cache.slot(frame) } else { entry.slot() }
}
