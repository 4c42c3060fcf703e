part of clusters

// No cluster with a gap is lost, since its links lead back to the head of its list.
proof fn is_on_a_list(clusters: Clusters, index: Int) {
  require 0 <= index < clusters.items.size
  decreases max(clusters.turn.number - clusters.items[index].joined.number, 0)
  claim clusters.items[index].gap.size == 0
    or clusters.heads[clusters.items[index].gap.size - 1] != no_cluster

  cluster = clusters.items[index]
  if cluster.gap.size > 0 and cluster.previous != no_cluster {
    is_on_a_list(clusters, cluster.previous)
  }
}
