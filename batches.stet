// Records where each batch of a device ends, in one bit for each slot.
//
// A batch is the neighbors that one eviction wrote side by side in one request, and is what a move
// tries to keep whole. A slot is *joined* if its page is in one batch with that of the slot before
// it. That means nothing while either of them is free, so freeing a slot needs no work here.

import ./runs { Run, bit_range, cluster_size }

pub type Batches { joins: List<u64> }
  claim every method { @joins.size == old @joins.size }

pub spec fn Batches.clusters(self) -> Int { @joins.size }

pub fn Batches.new(slots: Size) -> Batches {
  Batches { joins: List.filled(slots.ceil_div(cluster_size), 0) }
}

pub fn Batches.is_joined(self, offset: Size) -> Bool {
  (@joins[offset / cluster_size] >> (offset % cluster_size)) & 1 == 1
}

// Makes a run one batch, apart from whatever is on either side of it.
pub fn Batches.start(edit self, run: Run) {
  proved require run.size > 0
  claim every offset in 0..@clusters() * cluster_size {
    @is_joined(offset)
      == if offset / cluster_size == run.cluster() and run.first <= offset <= run.first + run.size {
        run.first < offset < run.first + run.size
      } else {
        (old self).is_joined(offset)
      }
  }

  edit joins = @joins[run.cluster()]
  slots = run.bits()
  following = slots <<% 1
  joins = (joins & ~(slots | following)) | (slots & following)
}

// Parts a slot from the one before it.
pub fn Batches.cut_before(edit self, offset: Size) {
  claim every other in 0..@clusters() * cluster_size {
    @is_joined(other) == (other != offset and (old self).is_joined(other))
  }

  @joins[offset / cluster_size] &= ~bit_range(offset % cluster_size, 1)
}

// Divides a run that's one batch in the same way as the slots that its pages came from.
pub fn Batches.divide_like(edit self, run: Run, source: Batches, from: Size) {
  require from % cluster_size + run.size <= cluster_size
  claim every offset in 0..@clusters() * cluster_size {
    is_cut = run.has(offset) and not source.is_joined(from + offset - run.first)
    @is_joined(offset) == ((old self).is_joined(offset) and not is_cut)
  }

  cuts = ~source.joins[from / cluster_size] >> (from % cluster_size)
  @joins[run.cluster()] &= ~((cuts <<% (run.first % cluster_size)) & run.bits())
}

// Returns how many of a run's slots are in one batch with its first.
pub fn Batches.first_size(self, run: Run) -> Size {
  proved require run.size > 0, run.first + run.size <= @clusters() * cluster_size
  claim 1 <= result <= run.size and every size in 1..result { @is_joined(run.first + size) }
  claim result == run.size or not @is_joined(run.first + result)
  claim terminates

  var size = 1
  while size < run.size and @is_joined(run.first + size) { size += 1 }
  size
}

// Shortens a run to as many of its batches as fit in `most` slots. If the first is too large by
// itself, the result is `most` slots of that one.
pub fn Batches.fit(self, run: Run, most: Size) -> Run {
  proved require run.size > 0, run.first + run.size <= @clusters() * cluster_size, most > 0
  claim result.first == run.first and 1 <= result.size <= min(run.size, most)
  claim if run.size <= most { result == run }

  // No batch that would have fitted is left behind.
  claim every size in result.size + 1..min(run.size, most + 1) { @is_joined(run.first + size) }

  // The only batch that's ever parted is one that has over `most` pages.
  claim if result.size < run.size and @is_joined(run.first + result.size) {
    result.size == most and every size in 1..most + 1 { @is_joined(run.first + size) }
  }

  if run.size <= most { return run }
  for size in reverse 1..most + 1 {
    if not @is_joined(run.first + size) { return Run { first: run.first, size } }
  }

  Run { first: run.first, size: most }
}
