// The kernel's physical memory, as the swap layer sees it.

import ./entry { Frame }

pub trait Memory {
  // This has to be the SwapSpace's page size.
  page_size(self) -> Size

  // Says how many times `allocate` can be called.
  free_frames(self) -> Size
  allocate(edit self) -> Frame

  // Gives up one use of a frame. A kernel that maps a frame twice keeps its own count.
  release(edit self, frame: Frame)

  // These return and replace a frame's bytes, which are one page long.
  page(self, frame: Frame) -> [u8]
  fill(edit self, frame: Frame, page: [u8])
    require page.size == @page_size()
}

// A simple Memory, for a kernel that has no frame allocator yet. Each frame has one user.
pub unique type Ram { frame_size: Size, bytes: List<u8>, free: List<Frame>, is_used: List<Bool> }

pub fn Ram.new(frames: u32, page_size: Size = 4096) -> Ram {
  Ram {
    frame_size: page_size,
    bytes: List.filled(Int(frames) * page_size, 0),
    free: List.filled_by(frames, i => u32(Int(frames) - 1 - i)),
    is_used: List.filled(frames, false),
  }
}

pub Ram is Memory {
  fn page_size(self) -> Size { @frame_size }

  fn free_frames(self) -> Size { @free.size }

  fn allocate(edit self) -> Frame {
    frame = @free.pop() else panic("no frame is free")
    @is_used[frame] = true
    frame
  }

  fn release(edit self, frame: Frame) {
    if not @is_used[frame] { panic("a frame was released twice") }
    @is_used[frame] = false
    @free.push(frame)
  }

  fn page(self, frame: Frame) -> [u8] { @bytes.chunk(frame, @frame_size) }

  fn fill(edit self, frame: Frame, page: [u8]) { @bytes.chunk(frame, @frame_size).copy_from(page) }
}
