// Finds runs of free slots on one device, in constant time.
//
// Each cluster that has a free slot is on one of 64 doubly linked lists, chosen by the size of its
// longest gap, and one word says which of the lists have anything on them.

import ./runs { Run, Span, bit_range, cluster_size, longest_span }

const no_cluster: u32 = 0xffff_ffff

// A short run opens a gap of at least this size if there is one, so that pages which are evicted
// one at a time still end up side by side. Smaller gaps are left to merge as their neighbors go.
const roomy_gap = 16

// A slot's offset has 32 bits in a page table entry.
pub const max_slots = 1 << 32

type Cluster { free: u64, gap: Span, previous: u32, next: u32 }

pub type FreeSpace {
  pub readonly size: Size,
  pub readonly free_slots: Size,
  clusters: List<Cluster>,
  // The first cluster whose longest gap has i + 1 slots is heads[i], if bit i of gap_sizes is set.
  heads: [u32; cluster_size],
  gap_sizes: u64,
  // Where the last run that was taken ended.
  cursor: Size,
}

pub fn FreeSpace.new(size: Size) -> FreeSpace {
  require size <= max_slots

  full = Cluster {
    free: 0,
    gap: Span { start: 0, size: 0 },
    previous: no_cluster,
    next: no_cluster,
  }

  var space = FreeSpace {
    size,
    free_slots: 0,
    clusters: List.filled(size.ceil_div(cluster_size), full),
    heads: [no_cluster; cluster_size],
    gap_sizes: 0,
    cursor: 0,
  }

  // Each goes to the front of its list, so the device fills from its start.
  for index in reverse 0..space.clusters.size {
    space.give_back(index, bit_range(0, min(cluster_size, size - index * cluster_size)))
  }

  space
}

// Returns the size of the longest run that could be taken.
pub fn FreeSpace.longest_gap(self) -> Size { @gap_sizes.bit_width() }

// Takes a run of `wanted` slots, or the longest that there is if none is that long.
pub fn FreeSpace.take_run(edit self, wanted: Size) -> Run {
  require 1 <= wanted <= cluster_size, @longest_gap() > 0

  run = @run_at_cursor(wanted) else @run_in_best_gap(wanted)
  free = @clusters[run.cluster()].free
  if free & run.bits() != run.bits() { panic("a slot that's in use was about to be reused") }
  @set_free(run.cluster(), free & ~run.bits())
  @free_slots -= run.size
  @cursor = run.end()
  run
}

// Frees some slots of one cluster, which are given as bits.
pub fn FreeSpace.give_back(edit self, cluster: Size, slots: u64) {
  free = @clusters[cluster].free
  if free & slots != 0 { panic("a slot was freed twice") }
  @set_free(cluster, free | slots)
  @free_slots += slots.count_ones()
}

// Returns the first run of slots in use that starts at or after `from`, in the same cluster.
pub fn FreeSpace.used_run_from(self, from: Size) -> Run? {
  position = from % cluster_size
  slots_left = min(cluster_size - position, @size - from)
  used = (~@clusters[from / cluster_size].free >> position) & bit_range(0, slots_left)
  if used == 0 { return none }
  skipped = used.trailing_zeros()
  Run { first: from + skipped, size: (~(used >> skipped)).trailing_zeros() }
}

fn FreeSpace.run_at_cursor(self, wanted: Size) -> Run? {
  position = @cursor % cluster_size
  if position == 0 or position + wanted > cluster_size { return none }
  run = Run { first: @cursor, size: wanted }
  if @clusters[run.cluster()].free & run.bits() == run.bits() { run } else { none }
}

// The best gap is the smallest one that's roomy and long enough, or failing that the longest.
fn FreeSpace.run_in_best_gap(self, wanted: Size) -> Run {
  least = min(max(wanted, roomy_gap), @longest_gap())
  list = least - 1 + (@gap_sizes >> (least - 1)).trailing_zeros()
  index = Int(@heads[list])
  gap = @clusters[index].gap
  Run { first: index * cluster_size + gap.start, size: min(wanted, Int(gap.size)) }
}

// Changes which of a cluster's slots are free, and moves it to the list where it now belongs.
fn FreeSpace.set_free(edit self, index: Size, free: u64) {
  old_size = @clusters[index].gap.size
  gap = longest_span(free)
  @clusters[index].free = free
  @clusters[index].gap = gap
  if gap.size == old_size { return }
  if old_size > 0 { @unlink(index, old_size - 1) }
  if gap.size > 0 { @link(index, gap.size - 1) }
}

fn FreeSpace.link(edit self, index: Size, list: Size) {
  next = @heads[list]
  @clusters[index].previous = no_cluster
  @clusters[index].next = next
  if next != no_cluster { @clusters[next].previous = u32(index) }
  @heads[list] = u32(index)
  @gap_sizes |= u64(1) << list
}

fn FreeSpace.unlink(edit self, index: Size, list: Size) {
  previous = @clusters[index].previous
  next = @clusters[index].next
  if next != no_cluster { @clusters[next].previous = previous }
  if previous != no_cluster { @clusters[previous].next = next } else { @heads[list] = next }
  if @heads[list] == no_cluster { @gap_sizes &= ~(u64(1) << list) }
}
