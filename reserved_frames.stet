// Keeps the account of the frames that are reserved for retirements.
//
// A retirement has to be able to finish, so it reserves a frame for each page that no other device
// has a slot for. A claim on SwapSpace keeps this true:
//
//     uncached pages on retiring devices <= free slots on the others + reserved frames
//
// A cached page isn't counted, since it already has a frame. Any frames beyond those that the rule
// needs are *spare*, and go back to the kernel a few at a time.

part of swapspace

// Returns how many of the kernel's frames are reserved for retirements, or hold parked pages that
// have no clean entries.
pub fn SwapSpace.borrowed_frames(self) -> Size { @reserved.size + @parked }

// Returns how many more uncached pages are on retiring devices than the others have free slots for.
// It's negative if there are slots to spare.
fn SwapSpace.shortfall(self) -> Int {
  claim result == -@spare_slots()
  claim never panics

  @devices.sum(device => if device.state is :retiring {
    device.uncached_pages()
  } else {
    -device.room()
  })
}

// Takes some of the reserved frames, and frees the list with the last of them.
fn take_frames(edit reserved: List<Frame>, count: Size) -> List<Frame> {
  proved require count <= reserved.size

  frames = reserved.split_off(reserved.size - count)
  if reserved.is_empty() { reserved.shrink_to_fit() }
  frames
}

// Gives back up to `most` of the reserved frames that are no longer needed. A new device can make
// millions of them spare at once, so each call only gives back as many as it handles pages.
fn SwapSpace.return_spare_frames(edit self, edit memory: any Memory, most: Size) {
  claim @reserved.size == max(@needed_frames(), old @reserved.size - most)
  claim identical(@devices, old @devices)

  if @reserved.is_empty() { return }
  spare = @reserved.size - max(@shortfall(), 0)
  for frame in take_frames(edit @reserved, min(spare, most)) { memory.release(frame) }
}

// Takes a free frame, or else a reserved one that no retirement needs any more.
fn SwapSpace.frame_for_copy(edit self, edit memory: any Memory) -> Frame fails SwapError {
  claim fails
    == ((old memory).free_frames() == 0 and old @reserved.size <= (old self).needed_frames())
  claim identical(self, SwapSpace { ..old self, reserved: @reserved })
  claim if fails { identical(self, old self) }
  claim @reserved.size <= old @reserved.size

  if memory.free_frames() > 0 { return memory.allocate() }
  if @reserved.size <= max(@shortfall(), 0) { fail SwapError.out_of_memory }
  take_frames(edit @reserved, 1)[0]
}

// The frames that retirements can't finish without.
spec fn SwapSpace.needed_frames(self) -> Int { max(-@spare_slots(), 0) }

// Whether there's a page still to move for each reserved frame.
spec fn SwapSpace.has_page_for_each_frame(self) -> Bool {
  @reserved.size <= pages_to_move(@devices)
}

// Whether frames have only been reserved when they were needed, while some pages were let go. Each
// of those pages can have made one spare since.
spec fn SwapSpace.has_kept_needed_frames(self, before: SwapSpace, pages: Int) -> Bool {
  @spare_slots() <= before.spare_slots() + pages
    and before.reserved.size <= @reserved.size
    and (@reserved.size == before.reserved.size or @reserved.size + @spare_slots() <= pages)
}
