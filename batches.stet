// Records where each batch of a device ends, in one bit for each slot.
//
// A batch is the neighbors that one eviction wrote side by side in one request, and is what a move
// tries to keep whole. A slot is *joined* if its page is in one batch with that of the slot before
// it. That means nothing while either of them is free, so freeing a slot needs no work here.

import ./runs { Run, bit_range, cluster_size }

pub type Batches { joins: List<u64> }
  claim every method { @joins.size == old @joins.size }

pub spec fn Batches.clusters(self) -> Int { @joins.size }

pub fn Batches.new(slots: Size) -> Batches {
  Batches { joins: List.filled(slots.ceil_div(cluster_size), 0) }
}

pub fn Batches.is_joined(self, offset: Size) -> Bool {
  (@joins[offset / cluster_size] >> (offset % cluster_size)) & 1 == 1
}

// Makes a run one batch, apart from whatever is on either side of it.
pub fn Batches.start(edit self, run: Run) {
  edit joins = @joins[run.cluster()]
  slots = run.bits()
  following = slots <<% 1
  joins = (joins & ~(slots | following)) | (slots & following)
}

// Parts a slot from the one before it.
pub fn Batches.cut_before(edit self, offset: Size) {
  @joins[offset / cluster_size] &= ~bit_range(offset % cluster_size, 1)
}

// Divides a run that's one batch in the same way as the slots that its pages came from.
pub fn Batches.divide_like(edit self, run: Run, source: Batches, from: Size) {
  cuts = ~source.joins[from / cluster_size] >> (from % cluster_size)
  @joins[run.cluster()] &= ~((cuts <<% (run.first % cluster_size)) & run.bits())
}

// Shortens a run to as many of its batches as fit in `most` slots. If the first is too large by
// itself, the result is `most` slots of that one.
pub fn Batches.fit(self, run: Run, most: Size) -> Run {
  if run.size <= most { return run }
  for size in reverse 1..most + 1 {
    if not @is_joined(run.first + size) { return Run { first: run.first, size } }
  }

  Run { first: run.first, size: most }
}
