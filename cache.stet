// Records, for each frame that has clean entries, how many it has and which slot its page is in.
//
// A clean entry only has room for its frame, so this is how it leads to its slot. A device counts a
// frame's clean entries as one sharer between them, so that a move can take them all along at once.

import sorted { SortedMap }
import ./entry { Frame, Slot }

data Page { slot: Slot, entries: u32 }

// Unlike a Map, a SortedMap never stops to rehash, and gives its memory back as it shrinks.
pub type Cache { pages: SortedMap<Frame, Page> }
  claim @pages.is_valid()

pub fn Cache.new() -> Cache { Cache { pages: SortedMap.new() } }

pub fn Cache.is_empty(self) -> Bool { @pages.is_empty() }

// Returns how many clean entries a frame has.
pub inline fn Cache.entries(self, frame: Frame) -> Size {
  if @is_empty() { 0 } else { @pages.get(frame)?.entries else 0 }
}

pub fn Cache.slot(self, frame: Frame) -> Slot { @page(frame).slot }

// Records a frame's first clean entry.
pub fn Cache.add(edit self, frame: Frame, slot: Slot) {
  if @pages.put(frame, Page { slot, entries: 1 }) is not none {
    panic("a frame with clean entries was allocated again")
  }
}

// Records another.
pub fn Cache.join(edit self, frame: Frame) {
  page = @page(frame)
  entries = page.entries.checked_add(1) else panic("over 2^32 clean entries use one frame")
  _ = @pages.put(frame, Page { ..page, entries })
}

// Takes a clean entry from a frame, and returns true if that was the last.
pub fn Cache.leave(edit self, frame: Frame) -> Bool {
  page = @page(frame)
  if page.entries == 1 {
    _ = @pages.remove(frame)
  } else {
    _ = @pages.put(frame, Page { ..page, entries: page.entries - 1 })
  }

  page.entries == 1
}

// Records that a frame's page has been moved to another slot.
pub fn Cache.move(edit self, frame: Frame, slot: Slot) {
  _ = @pages.put(frame, Page { ..@page(frame), slot })
}

fn Cache.page(self, frame: Frame) -> Page {
  @pages.get(frame) else panic("a clean entry's frame isn't in the cache")
}
