// Maps each frame that has clean entries to its page's slot, on any device, and counts those
// entries. Each device's FramesBySlot is the map the other way.
//
// A clean entry only has room for its frame, so this is how it leads to its slot. A device counts a
// frame's clean entries as one sharer between them, so that a move can take them all along at once.

import sorted { SortedMap }
import ./entry { Frame, Slot }

data Page { slot: Slot, entries: u32 }

// Unlike a Map, a SortedMap never stops to rehash, so steps stay small. It also takes less memory.
pub type SlotsByFrame { pages: SortedMap<Frame, Page> }
  claim @pages.is_valid()
  claim every page in @pages.entries() { page.value.entries > 0 }

// The number of clean entries that a frame has.
pub spec fn SlotsByFrame.entries_in(self, frame: Frame) -> Int {
  opaque

  claim result >= 0

  if @pages.get(frame) is some(page) { page.entries } else { 0 }
}

// The slot that a frame's clean entries lead to, if it has any.
pub spec fn SlotsByFrame.slot_for(self, frame: Frame) -> Slot? {
  opaque

  claim (result is none) == (@entries_in(frame) == 0)

  @pages.get(frame)?.slot
}

// The number of frames whose clean entries lead to a slot. Each has one share of it.
pub spec fn SlotsByFrame.shares_of(self, slot: Slot) -> Int {
  opaque

  claim result >= 0

  @pages.entries().count(page => page.value.slot == slot)
}

// Whether one frame has `more` clean entries than it had, and the others have as many.
pub spec fn SlotsByFrame.has_gained(self, before: SlotsByFrame, frame: Frame, more: Int) -> Bool {
  every other: Frame {
    @entries_in(other) == before.entries_in(other) + if other == frame { more } else { 0 }
  }
}

pub proof fn shares_are_frames(slots: SlotsByFrame, slot: Slot) {
  claim (slots.shares_of(slot) > 0) == any frame: Frame { slots.slot_for(frame) == slot }

  prove every page in slots.pages.entries() { slots.slot_for(page.key) == page.value.slot }
}

pub fn SlotsByFrame.new() -> SlotsByFrame {
  claim every frame: Frame { result.entries_in(frame) == 0 }
  claim every slot: Slot { result.shares_of(slot) == 0 }

  SlotsByFrame { pages: SortedMap.new() }
}

pub fn SlotsByFrame.is_empty(self) -> Bool { @pages.is_empty() }

// Returns how many clean entries a frame has.
pub inline fn SlotsByFrame.entries(self, frame: Frame) -> Size {
  claim result == @entries_in(frame)

  if @is_empty() { 0 } else { @pages.get(frame)?.entries else 0 }
}

pub fn SlotsByFrame.slot(self, frame: Frame) -> Slot {
  claim @slot_for(frame) == result

  @page(frame).slot
}

// Records a frame's first clean entry.
pub fn SlotsByFrame.add(edit self, frame: Frame, slot: Slot) {
  claim @has_gained(old self, frame, 1) and @slot_for(frame) == slot
  claim every other: Slot {
    @shares_of(other) == (old self).shares_of(other) + Int(other == slot)
  }

  if @pages.put(frame, Page { slot, entries: 1 }) is not none {
    panic("a frame with clean entries was allocated again")
  }
}

// Records another.
pub fn SlotsByFrame.join(edit self, frame: Frame) {
  claim @has_gained(old self, frame, 1)
  claim every slot: Slot { @shares_of(slot) == (old self).shares_of(slot) }

  page = @page(frame)
  entries = page.entries.checked_add(1) else panic("over 2^32 clean entries use one frame")
  _ = @pages.put(frame, Page { ..page, entries })
}

// Takes a clean entry from a frame, and returns true if that was the last.
pub fn SlotsByFrame.leave(edit self, frame: Frame) -> Bool {
  claim @has_gained(old self, frame, -1) and result == (@entries_in(frame) == 0)
  claim every other: Frame {
    @slot_for(other) is none or @slot_for(other) == (old self).slot_for(other)
  }

  claim every slot: Slot {
    @shares_of(slot)
      == (old self).shares_of(slot) - Int(result and (old self).slot_for(frame) == slot)
  }

  page = @page(frame)
  if page.entries == 1 {
    _ = @pages.remove(frame)
  } else {
    _ = @pages.put(frame, Page { ..page, entries: page.entries - 1 })
  }

  page.entries == 1
}

// Records that a frame's page has been moved to another slot.
pub fn SlotsByFrame.move(edit self, frame: Frame, slot: Slot) {
  claim @has_gained(old self, frame, 0) and @slot_for(frame) == slot
  claim every other: Slot {
    @shares_of(other)
      == (old self).shares_of(other) + Int(other == slot) - Int((old self).slot_for(frame) == other)
  }

  _ = @pages.put(frame, Page { ..@page(frame), slot })
}

fn SlotsByFrame.page(self, frame: Frame) -> Page {
  @pages.get(frame) else panic("a clean entry's frame isn't in the cache")
}
