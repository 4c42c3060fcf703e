// Keeps a device's clusters in order of their longest gaps.
//
// Each cluster that has a free slot is on one of 64 doubly linked lists, chosen by the size of its
// longest gap, and one word says which of the lists have anything on them.

part proofs/clusters

import ./runs { Span, cluster_size, has_span, longest_span, width_is_last_bit }

const no_cluster: u32 = 0xffff_ffff

pub type Cluster {
  pub readonly free: u64 = 0,
  pub readonly gap: Span = Span { start: 0, size: 0 },
  previous: u32 = no_cluster,
  next: u32 = no_cluster,
  joined: ProofOnly<Turn> = proof_only(Turn { number: 0 }),
}
  claim is_longest(@free, @gap)

pub type Clusters {
  pub readonly items: List<Cluster>,
  // The first cluster whose longest gap has i + 1 slots is heads[i], if bit i of gap_sizes is set.
  heads: [u32; cluster_size],
  gap_sizes: u64,
  turn: ProofOnly<Turn> = proof_only(Turn { number: 0 }),
}
  claim @items.size < no_cluster
  claim every list in 0..cluster_size { has_bit(@gap_sizes, list) == (@heads[list] != no_cluster) }
  claim every list, head in @heads {
    head == no_cluster
      or (head < @items.size
        and @items[head].gap.size == list + 1
        and @items[head].previous == no_cluster)
  }
  claim every index, cluster in @items {
    if cluster.gap.size > 0 {
      cluster.joined.number < @turn.number
        and if cluster.previous == no_cluster {
          @heads[cluster.gap.size - 1] == index
        } else {
          are_linked(@items, cluster.previous, index)
        }
    }
  }
  claim every index, cluster in @items {
    if cluster.gap.size > 0 and cluster.next != no_cluster {
      are_linked(@items, index, cluster.next)
    }
  }

// Counts the times that a cluster has joined a list. They join at the front, so a list is in order
// of its clusters' turns, and can't have a loop.
spec data Turn { number: Int }

spec fn are_linked(items: [Cluster], first: Int, second: Int) -> Bool {
  0 <= first < items.size
    and 0 <= second < items.size
    and items[first].next == second
    and items[second].previous == first
    and items[first].gap.size == items[second].gap.size
    and items[first].joined.number > items[second].joined.number
}

spec fn is_longest(free: u64, gap: Span) -> Bool {
  has_span(free, gap.start, gap.size)
    and every start in 0..cluster_size { not has_span(free, start, gap.size + 1) }
}

// Whether only one cluster's free slots and gap may differ.
spec fn agree_except(a: [Cluster], b: [Cluster], index: Int) -> Bool {
  a.size == b.size and every other in 0..a.size {
    other == index or (a[other].free == b[other].free and a[other].gap == b[other].gap)
  }
}

pub spec fn Clusters.is_free(self, offset: Int) -> Bool {
  0 <= offset < @items.size * cluster_size
    and has_bit(@items[offset / cluster_size].free, offset % cluster_size)
}

pub spec fn Clusters.free_between(self, first: Int, end: Int) -> Int {
  range_list(first, end).count(offset => @is_free(offset))
}

// Returns some clusters with no free slots.
pub fn Clusters.full(count: Size) -> Clusters {
  require count < no_cluster
  claim result.items.size == count and every cluster in result.items { cluster.free == 0 }

  Clusters {
    items: List.filled(count, Cluster {}),
    heads: [no_cluster; cluster_size],
    gap_sizes: 0,
  }
}

pub fn Clusters.longest_gap(self) -> Size {
  claim result <= cluster_size
  claim every cluster in @items { cluster.gap.size <= result }
  claim result == 0 or any cluster in @items { cluster.gap.size == result }

  prove every index in 0..@items.size {
    @items[index].gap.size == 0 or has_bit(@gap_sizes, @items[index].gap.size - 1)
  } by {
    is_on_a_list(self, index)
  }

  proof width_is_last_bit(@gap_sizes)
  @gap_sizes.bit_width()
}

// Returns a cluster whose longest gap is the smallest one that has at least `least` slots.
pub fn Clusters.best_fit(self, least: Size) -> Size {
  require 1 <= least <= @longest_gap()
  claim result < @items.size and @items[result].gap.size >= least
  claim never panics

  @heads[least - 1 + (@gap_sizes >> (least - 1)).trailing_zeros()]
}

// Changes which of a cluster's slots are free, and moves it to the list where it now belongs.
pub fn Clusters.set_free(edit self, index: Size, free: u64) {
  require index < @items.size
  claim agree_except(@items, old @items, index) and @items[index].free == free
  claim never panics

  gap = longest_span(free)
  if gap.size == @items[index].gap.size {
    @items[index].free = free
    @items[index].gap = gap
    return
  }

  if @items[index].gap.size > 0 { @unlink(index) }
  if gap.size > 0 { @link(index, free, gap) }
}

// Gives a full cluster some free slots, and puts it at the front of its list.
fn Clusters.link(edit self, index: Size, free: u64, gap: Span) {
  proved require index < @items.size, @items[index].gap.size == 0
  proved require gap.size > 0, is_longest(free, gap)
  claim agree_except(@items, old @items, index) and @items[index].free == free
  claim never panics

  list = gap.size - 1
  next = @heads[list]
  @items[index] = Cluster { free, gap, previous: no_cluster, next, joined: @turn }
  if next != no_cluster { @items[next].previous = u32(index) }
  @heads[list] = u32(index)
  @gap_sizes |= u64(1) << list
  @turn = proof_only(Turn { number: @turn.number + 1 })
}

// Takes a cluster off its list, and leaves it full.
fn Clusters.unlink(edit self, index: Size) {
  proved require index < @items.size, @items[index].gap.size > 0
  claim agree_except(@items, old @items, index) and @items[index].gap.size == 0
  claim never panics

  Cluster { gap, previous, next, .. } = replace(edit @items[index], Cluster {})
  list = gap.size - 1
  if next != no_cluster { @items[next].previous = previous }
  if previous != no_cluster { @items[previous].next = next } else { @heads[list] = next }
  if @heads[list] == no_cluster { @gap_sizes &= ~(u64(1) << list) }
}
