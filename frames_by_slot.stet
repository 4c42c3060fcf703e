// Maps one device's slots to frames, for the pages that are on its disk and have clean entries.
// SlotsByFrame is the map back.

import sorted { SortedMap }
import ./entry { Frame }
import ./runs { Run }

// The keys are the slots' offsets.
pub type FramesBySlot { frames: SortedMap<u32, Frame> }
  claim @frames.is_valid()

pub spec fn FramesBySlot.has(self, offset: Int) -> Bool {
  opaque

  0 <= offset <= u32.max_value() and @frames.has(u32(offset))
}

// Counts the slots from `first` up to `end` that have frames.
pub spec fn FramesBySlot.between(self, first: Int, end: Int) -> Int {
  range_list(first, end).count(offset => @has(offset))
}

pub fn FramesBySlot.new() -> FramesBySlot {
  claim result.size() == 0 and every offset: Int { not result.has(offset) }

  FramesBySlot { frames: SortedMap.new() }
}

pub fn FramesBySlot.size(self) -> Size {
  claim if result == 0 {
    every offset: Int { not @has(offset) }
  }

  @frames.size
}

pub inline fn FramesBySlot.get(self, offset: Size) -> Frame? {
  claim (result is not none) == @has(offset)

  if @size() == 0 { return none }
  @frames.get(try u32.of(offset))
}

pub fn FramesBySlot.add(edit self, offset: Size, frame: Frame) {
  claim @size() == (old self).size() + 1
  claim every other: Int { @has(other) == (other == offset or (old self).has(other)) }

  if @frames.put(u32(offset), frame) is not none { panic("a page was given two frames") }
}

// Forgets a run's frames, and returns them in order.
pub fn FramesBySlot.remove(edit self, run: Run) -> List<Frame> {
  claim result.size == (old self).between(run.first, run.first + run.size)
  claim @size() == (old self).size() - result.size
  claim every offset: Int {
    @has(offset) == ((old self).has(offset) and not run.has(offset))
  }

  var removed = List<Frame>()
  if @size() == 0 { return removed }
  for offset in run.first..run.end() {
    invariant removed.size == (old self).between(run.first, offset)
    invariant @size() == (old self).size() - removed.size
    invariant every other: Int {
      @has(other) == ((old self).has(other) and not run.first <= other < offset)
    }

    if @frames.remove(u32(offset)) is some(frame) { removed.push(frame) }
  }

  removed
}

// Returns the size of the longest start of a run in which at most `most` slots have frames.
pub fn FramesBySlot.longest_with(self, run: Run, most: Size) -> Size {
  claim result <= run.size and @between(run.first, run.first + result) <= most
  claim result == run.size
    or (@has(run.first + result) and @between(run.first, run.first + result) == most)

  if @size() == 0 { return run.size }
  var seen = 0
  for i in 0..run.size {
    invariant seen == @between(run.first, run.first + i) and seen <= most

    if @get(run.first + i) is none { continue }
    if seen == most { return i }
    seen += 1
  }

  run.size
}

// Returns how many of a run's first slots all have frames.
pub fn FramesBySlot.leading(self, run: Run) -> Size {
  claim result <= run.size and every offset in run.first..run.first + result { @has(offset) }
  claim result == run.size or not @has(run.first + result)
  claim terminates

  var size = 0
  while size < run.size and @get(run.first + size) is not none { size += 1 }
  size
}

// There are no more frames than there are slots that could have them.
pub proof fn frames_fit(frames: FramesBySlot, offsets: [Int]) {
  require every offset: Int {
    if frames.has(offset) { offsets.has(offset) }
  }

  claim frames.size() <= offsets.size

  pigeonhole(frames.frames.entries(), entry => Int(entry.key), offsets)
}
