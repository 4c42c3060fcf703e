// Counts the sharers of each slot of a device, in one byte for each slot.
//
// A slot has a sharer for each swapped entry that names it, and one for all of the clean entries in
// its page's frame. It also has those of any slot that's forwarded to it.
//
// A count stops at 255, and the rest of it goes in a table for its cluster. That table only exists
// while one of the cluster's slots needs it.

import ./runs { Run, cluster_size }

const full_count: u8 = 255

type Excess = Box<[u32; cluster_size]>

pub type Sharers { counts: List<u8>, excess: Map<Size, Excess> }
  claim every offset, count in @counts {
    if count < full_count and @excess.get(offset / cluster_size) is some(excess) {
      excess[offset % cluster_size] == 0
    }
  }
  claim every method { @counts.size == old @counts.size }

pub spec fn Sharers.size(self) -> Int { @counts.size }

// The count for any offset, even one that's past the end of the device.
pub spec fn Sharers.of(self, offset: Int) -> Int {
  claim result >= 0

  if 0 <= offset < @counts.size { @count(offset) } else { 0 }
}

pub fn Sharers.new(slots: Size) -> Sharers {
  claim result.size() == slots and every offset in 0..slots { result.count(offset) == 0 }

  Sharers { counts: List.filled(slots, 0), excess: Map() }
}

pub fn Sharers.count(self, offset: Size) -> Size {
  require offset < @counts.size
  claim never panics

  count = @counts[offset]
  if count < full_count { return count }
  excess = @excess.get(offset / cluster_size) else return full_count
  Int(full_count) + excess[offset % cluster_size]
}

// Gives each slot of a run its first sharer.
pub fn Sharers.start(edit self, run: Run) {
  proved require run.first + run.size <= @counts.size
  proved require every offset in run.first..run.first + run.size { @of(offset) == 0 }
  claim never panics
  claim every other in 0..@counts.size {
    @count(other) == (old self).count(other) + Int(run.first <= other < run.end())
  }

  for edit count in @counts[run.first..run.end()] {
    if count != 0 { panic("a slot that an entry names was about to be reused") }
    count = 1
  }
}

pub fn Sharers.add(edit self, offset: Size, more: Size = 1) {
  claim (old self).of(offset) > 0
  claim every other in 0..@counts.size {
    @count(other) == (old self).count(other) + if other == offset { more } else { 0 }
  }

  edit count = @counts[offset]
  if count == 0 { panic("an entry names a slot that's free") }
  total = Int(count) + more
  count = u8(min(total, full_count))
  if total > full_count { @add_excess(offset, total - full_count) }
}

// Takes a sharer from each slot of a run, and returns the bits of those that have none left.
pub fn Sharers.remove(edit self, run: Run) -> u64 {
  require run.first % cluster_size + run.size <= cluster_size
  claim run.size == 0 or run.first + run.size <= @counts.size
  claim result.count_ones() <= run.size
  claim every other in 0..@counts.size {
    @count(other) == (old self).count(other) - Int(run.first <= other < run.end())
  }

  claim every i in 0..cluster_size {
    other = run.cluster() * cluster_size + i
    has_bit(result, i) == (run.first <= other < run.end() and @count(other) == 0)
  }

  var unused: u64 = 0
  for offset in run.first..run.end() {
    invariant unused.count_ones() <= offset - run.first
    invariant every other in 0..@counts.size {
      @count(other) == (old self).count(other) - Int(run.first <= other < offset)
    }

    count = @counts[offset]
    if count == 0 { panic("an entry names a slot that's free") }
    if count == full_count and @remove_excess(offset) { continue }
    @counts[offset] = count - 1
    unused |= u64(count == 1) << (offset % cluster_size)
  }

  unused
}

fn Sharers.add_excess(edit self, offset: Size, more: Size) {
  require offset < @counts.size, @counts[offset] == full_count

  edit excess = @excess.get_or_insert_by(offset / cluster_size, () => Box.of([0; cluster_size]))
  edit count = excess[offset % cluster_size]
  count = u32.of(Int(count) + more) else panic("over 2^32 entries name one slot")
}

// Returns false if the slot has no excess.
fn Sharers.remove_excess(edit self, offset: Size) -> Bool {
  edit excess = @excess.get(offset / cluster_size) else return false
  if excess[offset % cluster_size] == 0 { return false }
  excess[offset % cluster_size] -= 1
  if excess[offset % cluster_size] == 0 and excess.all(count => count == 0) {
    @excess.swap_remove(offset / cluster_size)
    if @excess.is_empty() { @excess.shrink_to_fit() }
  }

  true
}
