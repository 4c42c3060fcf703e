// Finds runs of free slots on one device, in constant time.

part proofs/free_space

import ./clusters { Clusters }
import ./runs { Run, bit_range, cluster_size, has_span, width_is_last_bit }

// A short run opens a gap of at least this size if there is one, so that pages which are evicted
// one at a time still end up side by side. Smaller gaps are left to merge as their neighbors go.
const roomy_gap = 16

// A slot's offset has 32 bits in a page table entry.
pub const max_slots = 1 << 32

pub type FreeSpace {
  pub readonly size: Size,
  pub readonly free_slots: Size,
  clusters: Clusters,
  // Where the last run that was taken ended.
  cursor: Size,
}
  claim @size <= max_slots and @cursor <= @size
  claim @clusters.items.size == @size.ceil_div(cluster_size)
  claim every offset in @size..@clusters.items.size * cluster_size { not @clusters.is_free(offset) }
  claim @free_slots == @clusters.free_between(0, @size)

pub spec fn FreeSpace.is_free(self, offset: Int) -> Bool { @clusters.is_free(offset) }

// Counts the free slots from one slot to the end of the device.
pub spec fn FreeSpace.free_from(self, first: Int) -> Int { @clusters.free_between(first, @size) }

// Whether some consecutive slots are all free, and in one cluster.
pub spec fn FreeSpace.has_gap(self, first: Int, size: Int) -> Bool {
  first >= 0
    and first % cluster_size + size <= cluster_size
    and every offset in first..first + size { @is_free(offset) }
}

// Whether a slot has no free one just before it in its cluster.
pub spec fn FreeSpace.starts_gap(self, offset: Int) -> Bool {
  offset % cluster_size == 0 or not @is_free(offset - 1)
}

pub fn FreeSpace.new(size: Size) -> FreeSpace {
  require size <= max_slots
  claim result.size == size and result.free_slots == size
  claim every offset in 0..size { result.is_free(offset) }

  count = size.ceil_div(cluster_size)
  var space = FreeSpace { size, free_slots: 0, clusters: Clusters.full(count), cursor: 0 }

  // Each goes to the front of its list, so the device fills from its start.
  for index in reverse 0..count {
    invariant space.size == size
    invariant every offset in 0..size { space.is_free(offset) == (offset >= index * cluster_size) }

    space.give_back(index, bit_range(0, min(cluster_size, size - index * cluster_size)))
  }

  space
}

// Returns the size of the longest run that could be taken.
pub fn FreeSpace.longest_gap(self) -> Size {
  claim result <= cluster_size and (result == 0) == (@free_slots == 0)
  claim every first in 0..@size { not @has_gap(first, result + 1) }

  proof longest_gap_is_right(self)
  @clusters.longest_gap()
}

// Takes a run of `wanted` slots from the start of a gap, or the longest gap if none is that long.
pub fn FreeSpace.take_run(edit self, wanted: Size) -> Run {
  require 1 <= wanted <= cluster_size, @longest_gap() > 0
  claim result.size == min(wanted, (old self).longest_gap())
  claim (old self).has_gap(result.first, result.size) and result.first + result.size <= @size
  claim (old self).starts_gap(result.first)
  claim @size == old @size and @free_slots == old @free_slots - result.size
  claim every offset in 0..@size {
    @is_free(offset) == ((old self).is_free(offset) and not result.has(offset))
  }

  claim never panics

  spec before = @clusters
  run = @run_at_cursor(wanted) else @run_in_best_gap(wanted)
  prove @is_free(run.first + run.size - 1) and run.first + run.size <= @size
  free = @clusters.items[run.cluster()].free
  proof gap_is_a_span(self, run.first, run.size)
  if free & run.bits() != run.bits() { panic("a slot that's in use was about to be reused") }
  @clusters.set_free(run.cluster(), free & ~run.bits())
  proof freeing_adds(@clusters, before, run.cluster(), run.bits(), 0, @size)
  prove @clusters.free_between(0, @size) == @free_slots - run.size
  @free_slots -= run.size
  @cursor = run.end()
  run
}

// Frees some slots of one cluster, which are given as bits.
pub fn FreeSpace.give_back(edit self, cluster: Size, slots: u64) {
  spec first = cluster * cluster_size
  proved require cluster * cluster_size + slots.bit_width() <= @size
  claim @size == old @size and @free_slots == old @free_slots + slots.count_ones()
  claim every offset in 0..@size {
    @is_free(offset) == ((old self).is_free(offset) or has_bit(slots, offset - first))
  }

  claim every from in 0..=@size {
    if every i in 0..64 { not has_bit(slots, i) or first + i >= from } {
      @free_from(from) == (old self).free_from(from) + slots.count_ones()
    }
  }

  claim every from in 0..=@size {
    if every i in 0..64 { not has_bit(slots, i) or first + i < from } {
      @free_from(from) == (old self).free_from(from)
    }
  }

  spec before = @clusters
  proof width_is_last_bit(slots)
  free = @clusters.items[cluster].free
  if free & slots != 0 { panic("a slot was freed twice") }
  @clusters.set_free(cluster, free | slots)
  proof freeing_adds(before, @clusters, cluster, slots, 0, @size)
  prove every from in 0..=@size {
    if every i in 0..64 { not has_bit(slots, i) or first + i >= from } {
      @clusters.free_between(from, @size) == before.free_between(from, @size) + slots.count_ones()
    }
  } by {
    freeing_adds(before, @clusters, cluster, slots, from, @size)
  }

  @free_slots += slots.count_ones()
}

// Returns the first run of slots in use that starts at or after `from`, in the same cluster.
pub fn FreeSpace.used_run_from(self, from: Size) -> Run? {
  proved require from < @size
  spec cluster_end = min((from / cluster_size + 1) * cluster_size, @size)
  claim every offset in from..(result?.first else cluster_end) { @is_free(offset) }
  claim if result is some(run) {
    from <= run.first
      and run.size > 0
      and run.first + run.size <= cluster_end
      and every offset in run.first..run.first + run.size { not @is_free(offset) }
  }

  claim never panics

  position = from % cluster_size
  slots_left = min(cluster_size - position, @size - from)
  used = (~@clusters.items[from / cluster_size].free >> position) & bit_range(0, slots_left)
  if used == 0 { return none }
  skipped = used.trailing_zeros()
  proof first_span(used)
  prove every i in 0..64 {
    has_bit(used, i) == (i < slots_left and not @is_free(from + i))
  }

  Run { first: from + skipped, size: (~(used >> skipped)).trailing_zeros() }
}

// Returns the slots that follow the last run, if they're free and its last slot is still in use.
fn FreeSpace.run_at_cursor(self, wanted: Size) -> Run? {
  proved require 1 <= wanted <= cluster_size
  claim if result is some(run) {
    run.size == wanted and @has_gap(run.first, run.size) and @starts_gap(run.first)
  }

  claim never panics

  position = @cursor % cluster_size
  if position == 0 or position + wanted > cluster_size { return none }
  run = Run { first: @cursor, size: wanted }
  free = @clusters.items[run.cluster()].free
  if free & run.bits() == run.bits() and (free >> (position - 1)) & 1 == 0 { run } else { none }
}

// The best gap is the smallest one that's roomy and long enough, or failing that the longest.
fn FreeSpace.run_in_best_gap(self, wanted: Size) -> Run {
  proved require 1 <= wanted <= cluster_size, @longest_gap() > 0
  claim result.size == min(wanted, @longest_gap()) and @has_gap(result.first, result.size)
  claim @starts_gap(result.first)
  claim never panics

  least = min(max(wanted, roomy_gap), @longest_gap())
  index = @clusters.best_fit(least)
  gap = @clusters.items[index].gap
  proof longest_span_starts_gap(self, index)
  Run { first: index * cluster_size + gap.start, size: min(wanted, Int(gap.size)) }
}
