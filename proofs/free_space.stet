part of free_space

proof fn gap_is_a_span(space: FreeSpace, first: Int, size: Int) {
  require 0 <= first < space.size, size > 0
  claim if space.has_gap(first, size) {
    has_span(space.clusters.items[first / cluster_size].free, first % cluster_size, size)
  }

  cluster = first / cluster_size
  prove every i in 0..64 {
    space.is_free(cluster * cluster_size + i) == has_bit(space.clusters.items[cluster].free, i)
  }
}

proof fn span_is_a_gap(space: FreeSpace, cluster: Int, start: Int, size: Int) {
  require 0 <= cluster < space.clusters.items.size, start >= 0
  require has_span(space.clusters.items[cluster].free, start, size)
  claim size <= 0 or space.has_gap(cluster * cluster_size + start, size)
}

// If the slot before a cluster's longest span were free, there would be a longer one.
proof fn longest_span_starts_gap(space: FreeSpace, index: Int) {
  require 0 <= index < space.clusters.items.size

  spec cluster = space.clusters.items[index]
  claim space.starts_gap(index * cluster_size + cluster.gap.start)

  prove cluster.gap.start == 0
    or not has_span(cluster.free, Int(cluster.gap.start) - 1, cluster.gap.size + 1)
}

// Freeing some slots of one cluster adds their number to the count of any range that has them all.
proof fn freeing_adds(
  before: Clusters,
  after: Clusters,
  cluster: Int,
  slots: u64,
  from: Int,
  to: Int,
) {
  spec first = cluster * cluster_size

  require every offset in from..to {
    Int(after.is_free(offset)) == Int(before.is_free(offset)) + Int(has_bit(slots, offset - first))
  }

  claim if every i in 0..64 { not has_bit(slots, i) or from <= first + i < to } {
    after.free_between(from, to) == before.free_between(from, to) + slots.count_ones()
  }

  prove every end in from..=to {
    after.free_between(from, end)
      == before.free_between(from, end)
        + bits_below(slots, end - first)
        - bits_below(slots, from - first)
  }

  bits_are_counted(slots)
  if every i in 0..64 { not has_bit(slots, i) or from <= first + i < to } {
    no_bits_between(slots, min(from - first, 0), from - first)
    no_bits_between(slots, to - first, max(to - first, 64))
    no_bits_between(slots, 64, max(to - first, 64))
  }
}

spec fn bits_below(word: u64, end: Int) -> Int { range_list(0, end).count(i => has_bit(word, i)) }

proof fn bits_are_counted(word: u64) { claim word.count_ones() == bits_below(word, 64) }

proof fn no_bits_between(word: u64, from: Int, to: Int) {
  require from <= to, every i in from..to { not has_bit(word, i) }
  claim bits_below(word, from) == bits_below(word, to)
}

proof fn longest_gap_is_right(space: FreeSpace) {
  spec longest = space.clusters.longest_gap()
  claim (longest == 0) == (space.free_slots == 0)
  claim every first in 0..space.size { not space.has_gap(first, longest + 1) }

  prove every first in 0..space.size { not space.has_gap(first, longest + 1) } by {
    gap_is_a_span(space, first, longest + 1)
  }

  if space.clusters.items.find_where(cluster => cluster.gap.size > 0) is some(index) {
    gap = space.clusters.items[index].gap
    span_is_a_gap(space, index, gap.start, gap.size)
    free_slot_is_counted(space.clusters, index * cluster_size + gap.start, space.size)
  }
}

proof fn free_slot_is_counted(clusters: Clusters, offset: Int, end: Int) {
  require offset < end, clusters.is_free(offset)
  claim clusters.free_between(0, end) > 0
}

proof fn first_span(word: u64) {
  require word != 0

  spec start = word.trailing_zeros()
  spec size = (~(word >> start)).trailing_zeros()
  claim size > 0 and has_span(word, start, size) and has_bit(word, start + size - 1)
  claim every i in 0..start { not has_bit(word, i) }
}

// Passing some free slots, and then some that are in use, takes only the first from the count.
pub proof fn free_from_skips(space: FreeSpace, from: Int, first_used: Int, end: Int) {
  require 0 <= from <= first_used <= end <= space.size
  require every offset in from..end { space.is_free(offset) == (offset < first_used) }
  claim space.free_from(from) == space.free_from(end) + first_used - from

  range_list_join(from, first_used, space.size)
  range_list_join(first_used, end, space.size)
}

pub proof fn all_are_free(space: FreeSpace) {
  require space.free_slots == space.size
  claim every offset in 0..space.size { space.is_free(offset) }
}
