// Decides what a step of a retirement takes off its device next, or that it should stop short.
//
// `route_of` says where a run's first pages can go, and `Route.piece_size` how many of them can go
// together. Whether the step waits, and what it takes if it doesn't, both follow from those two.
// They and `next_piece` are inline, since a piece can be a single page.

part of swapspace

// Where the first pages of a run can go.
type Route =
  | other_device(Opening)
  // There are free slots, but the first page is cached and none can be spared for it.
  | own_frames
  // No slot is free. Cached pages stay in their frames, and the rest are read into reserved ones.
  | memory

// The run's first `pages` can have slots, and up to `gap` of those can be side by side.
data Opening { pages: Size, gap: Size } where pages > 0 and gap > 0

// Pages that leave their device together. They're either moved to another one, or parked.
data Piece {
  run: Run,
  is_moved: Bool,
  // Whether its route ended it before the end of its run, and before the step's budget did.
  is_cut_short: Bool,
}

// Returns the start of a run that a step should take with what's `left` of its budget, or none if
// it should stop. `was_cut_short` is about the last piece that this step took.
inline fn SwapSpace.next_piece(
  self,
  number: u8,
  run: Run,
  left: Size,
  budget: Size,
  was_cut_short: Bool,
) -> Piece? {
  proved require number < @devices.size, @devices[number].is_next(run), 0 < left <= budget
  spec source = @devices[number]
  claim if result is none { left < min(run.size, budget) }
  claim if result is some(piece) {
    spec cached = source.frames_by_slot.between(run.first, run.first + piece.run.size)
    piece.run.first == run.first
      and 1 <= piece.run.size <= min(run.size, left)
      and if piece.is_moved {
        piece.run.size <= usable_gap(@devices) and cached <= @room()
      } else {
        total_room(@devices) == 0 or cached == piece.run.size
      }
  }

  // A batch with no cached page isn't parted, if a whole budget and the gap hold it.
  spec batch = Run { first: run.first, size: source.batches.first_size(run) }
  claim if result is some(piece) and source.is_uncached(batch) {
    batch.size <= piece.run.size or batch.size > min(budget, usable_gap(@devices))
  }

  claim terminates

  device = @devices[number]
  route = @route_of(number, run)

  // A clean page that has parted a batch has to be left now, or a later step might move it.
  must_go_on = was_cut_short and route.leaves_first_in_frame(device, run)
  if not must_go_on and @waits_for_next_step(number, run, route, left, budget) { return none }

  affordable = device.batches.fit(run, left)
  size = route.piece_size(device, affordable)
  Piece {
    run: Run { first: run.first, size },
    is_moved: route is :other_device(_),
    is_cut_short: size < affordable.size,
  }
}

// Whether a run starts with a batch, or with pages that would go in one request, that fit a whole
// budget but not what's `left` of it.
fn SwapSpace.waits_for_next_step(
  self,
  number: u8,
  run: Run,
  route: Route,
  left: Size,
  budget: Size,
) -> Bool {
  proved require number < @devices.size, @devices[number].is_next(run), 0 < left <= budget
  proved require if route is :other_device(opening) { opening.gap == usable_gap(@devices) }
  claim if result { left < min(run.size, budget) }

  // A step that goes on can finish the run's first batch, if a whole budget and the gap hold that.
  spec first = @devices[number].batches.first_size(run)
  claim if not result and first <= min(budget, usable_gap(@devices)) { first <= left }
  claim terminates

  if run.size <= left { return false }
  device = @devices[number]

  // There's no use in waiting for a batch that the gap would part before a clean page did.
  batch = device.batches.first_size(run)
  is_parted_by_gap = route is :other_device(opening) and opening.gap < min(batch, opening.pages)
  if left < batch <= budget and not is_parted_by_gap { return true }

  // A request can end inside a batch, which the next step won't begin unless it can finish it.
  route.takes_request(device, run)
    and left < route.piece_size(device, run) <= device.batches.fit(run, budget).size
}

// A page that isn't cached has had a slot held back for it, or else a frame. A cached one is only
// moved if there's a slot to spare.
inline fn SwapSpace.route_of(self, number: u8, run: Run) -> Route {
  proved require number < @devices.size, run.size > 0
  spec cached = @devices[number].frames_by_slot
  claim match result {
    :other_device(opening) => opening.gap == usable_gap(@devices)
      and cached.between(run.first, run.first + opening.pages) <= @room()
    :own_frames => cached.has(run.first)
    :memory => total_room(@devices) == 0
  }

  gap = usable_gap(@devices)
  if gap == 0 { return :memory }
  pages = @devices[number].frames_by_slot.longest_with(run, most: @room())
  if pages == 0 { :own_frames } else { :other_device(Opening { pages, gap }) }
}

// Returns how many first pages can go together, of the run that the route is for or a start of it.
inline fn Route.piece_size(self, device: Device, run: Run) -> Size {
  proved require run.size > 0, run.first + run.size <= device.slots()
  claim result <= run.size
  claim match self {
    :other_device(opening) => 1 <= result <= min(opening.pages, opening.gap)
    :own_frames => device.frames_by_slot.between(run.first, run.first + result) == result
    :memory => result == run.size
  }

  claim terminates

  match self {
    :other_device(opening) => {
      movable = Run { first: run.first, size: min(run.size, opening.pages) }
      device.batches.fit(movable, opening.gap).size
    }
    :own_frames => device.frames_by_slot.leading(run)
    :memory => run.size
  }
}

// Whether those pages have to be read from their device. Those that stay in their frames don't.
fn Route.takes_request(self, device: Device, run: Run) -> Bool {
  match self {
    :other_device(_) => true
    :own_frames => false
    :memory => device.frames_by_slot.leading(run) < run.size
  }
}

fn Route.leaves_first_in_frame(self, device: Device, run: Run) -> Bool {
  match self {
    :other_device(_) => false
    :own_frames => true
    :memory => device.frames_by_slot.get(run.first) is not none
  }
}
