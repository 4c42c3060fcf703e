// Moves a run of pages that a step or `relink` has picked, and leaves a forwarding address in each
// slot that they came from.
//
// A run goes from one device to another, from a device to memory, or from memory back to a device.
// A page that's moved to memory is *parked* in a frame, which is then its forwarding address.

part of swapspace

// Moves a run to another device, in one request.
fn SwapSpace.move(edit self, number: u8, run: Run) {
  proved require number < @devices.size, @devices[number].is_next(run)
  proved require run.size <= usable_gap(@devices)
  proved require @devices[number].frames_by_slot.between(run.first, run.first + run.size) <= @room()
  claim @has_moved(old self, number, run.first, run.size)
  claim every named: Name { @names(named) == (old self).names(named) }

  cached = @devices[number].uncache(run)
  proof device_changes(old @devices, @devices, number)
  prove pages_to_move(@devices) == pages_to_move(old @devices) + cached.size
  prove total_room(@devices) == total_room(old @devices)
  prove usable_gap(@devices) == usable_gap(old @devices)
  copy_run(edit @devices, number, run)
  @follow_cached(cached)
}

// Copies a run from its disk to new slots, and forwards it to them.
fn copy_run(edit devices: [Device], number: u8, run: Run) {
  proved require number < devices.size <= max_devices, devices[number].is_next(run)
  proved require devices[number].is_uncached(run), run.size <= usable_gap(devices)
  claim has_passed(devices, old devices, number, run.first, run.size)
  claim has_kept_progress(devices, old devices)
  claim pages_to_move(devices) == pages_to_move(old devices) - run.size
  claim total_room(devices) == total_room(old devices) - run.size
  claim every named: Slot { names_in(devices, named) == names_in(old devices, named) }

  target = move_to_new_slots(edit devices, number, run, (edit source, edit pages) => {
    pages.copy_from(source.disk.read(run))
    source.mark_moved(run)
  })

  proof hand_over_keeps_names(old devices, devices, number, target)
}

// Reads a run into reserved frames, except that its cached pages stay in their own.
fn SwapSpace.park(edit self, edit memory: any Memory, number: u8, run: Run) {
  proved require number < @devices.size, @devices[number].is_next(run)
  proved require total_room(@devices) == 0
    or @devices[number].frames_by_slot.between(run.first, run.first + run.size) == run.size
  claim @has_moved(old self, number, run.first, run.size)
  claim every named: Name { @names(named) == (old self).names(named) }

  cached = @devices[number].uncache(run)
  proof pages_are_counted(@devices, number, run)
  edit device = @devices[number]
  var frames = take_frames(edit @reserved, run.size - cached.size)
  @parked += frames.size
  for frame in cached {
    frames.insert(Int(@slots_by_frame.slot(frame).offset) - run.first, frame)
  }

  if cached.size < run.size {
    edit pages = device.disk.read(run)
    for i, frame in frames {
      if @slots_by_frame.entries(frame) == 0 { memory.fill(frame, pages.chunk(i, @page_size)) }
    }
  }

  device.mark_moved(run)
  for i, frame in frames {
    invariant device.has_same_sharers((old @devices)[number])
    invariant device.awaits_slots(run)

    device.forward(run.first + i, :frame(frame))
  }
}

// Moves a parked run to a device in one request, and releases the frames with no clean entries.
fn SwapSpace.write_parked(edit self, edit memory: any Memory, number: u8, run: Run) {
  proved require number < @devices.size, @devices[number].awaits_slots(run)
  proved require 1 <= run.size <= min(usable_gap(@devices), @spare_slots())
  claim every offset in run.first..run.first + run.size {
    @devices[number].forwarded(offset) is some(:slot(_)) or @devices[number].is_forgotten()
  }

  claim pages_to_move(@devices) == pages_to_move(old @devices)
  claim every named: Name { @names(named) == (old self).names(named) }

  var cached = List<Frame>()
  target = move_to_new_slots(edit @devices, number, run, (edit source, edit pages) => {
    cached = empty_frames(edit memory, @slots_by_frame, source, run, edit pages)
  })

  proof hand_over_keeps_names(old @devices, @devices, number, target)
  @parked -= run.size - cached.size
  @follow_cached(cached)
}

// Copies out the pages of a parked run. It returns the frames that have clean entries, and releases
// the rest.
fn empty_frames(
  edit memory: any Memory,
  slots_by_frame: SlotsByFrame,
  device: Device,
  run: Run,
  edit pages: [u8],
) -> List<Frame> {
  var kept = List<Frame>()
  for i in 0..run.size {
    some(:frame(frame)) = device.forwarded(run.first + i) else panic("the run is parked")
    pages.chunk(i, memory.page_size()).copy_from(memory.page(frame))
    if slots_by_frame.entries(frame) > 0 { kept.push(frame) } else { memory.release(frame) }
  }

  kept
}

// Takes new slots for a run, writes them in one request, and forwards the run to them. Returns
// their device's number. `fill` gets the run's own device and the pages to fill in, and has to
// leave the run awaiting slots.
//
// This has no claims or proof steps, since those would have to hold for any `fill`.
inline fn move_to_new_slots(
  edit devices: [Device],
  number: u8,
  run: Run,
  fill: fn(edit Device, edit [u8]),
) -> u8 {
  (target_number, to) = allocate(edit devices, run.size)
  first_slot = Slot { device: target_number, offset: u32(to.first) }
  devices.edit_two(number, target_number, (edit source, edit target) => {
    fill(edit source, edit target.disk.write(to))
    hand_over(edit source, run, edit target, first_slot)
  })

  target_number
}

// Forwards a run to the slots that its pages were copied to, which each have one sharer so far.
// They get the run's sharers and its batches.
fn hand_over(edit source: Device, from: Run, edit target: Device, first_slot: Slot) {
  proved require source.awaits_slots(from), target.state is :active, first_slot.device < max_devices
  claim source.state == old source.state and source.slots() == (old source).slots()
  claim source.passed() == (old source).passed() and source.pages == old source.pages
  claim source.room() == (old source).room()
    and identical(source.frames_by_slot, old source.frames_by_slot)
  claim every offset in from.first..from.first + from.size {
    source.forwarded(offset) is some(:slot(_))
  }

  claim target.state is :active and target.room() == (old target).room()
  claim has_handed_over(source, old source, from.first, target, old target, first_slot, from.size)

  for i in 0..from.size {
    invariant has_handed_over(source, old source, from.first, target, old target, first_slot, i)
    invariant every offset in from.first..from.first + i {
      source.forwarded(offset) is some(:slot(_))
    }

    invariant source.awaits_slots(Run { first: from.first + i, size: from.size - i })

    source.forward(from.first + i, :slot(first_slot.plus(i)))
    target.share(Int(first_slot.offset) + i, more: source.sharers(from.first + i) - 1)
  }

  target.inherit_batches(Run { first: first_slot.offset, size: from.size }, source, from.first)
}

spec fn has_handed_over(
  source: Device,
  old_source: Device,
  first: Int,
  target: Device,
  old_target: Device,
  to: Slot,
  pages: Int,
) -> Bool {
  (every offset: Size { source.sharers_of(offset) == old_source.sharers_of(offset) })
    and (every offset: Size {
      i = offset - to.offset
      target.sharers_of(offset)
        == old_target.sharers_of(offset)
          + if 0 <= i < pages { source.sharers_of(first + i) - 1 } else { 0 }
    })
    and every slot: Slot {
      i = Int(slot.offset) - to.offset
      source.forwarded_to(slot)
        == old_source.forwarded_to(slot)
          + if slot.device == to.device and 0 <= i < pages {
            source.sharers_of(first + i)
          } else {
            0
          }
    }
}

// Whether a retirement has gone on as far as some pages, and has moved them.
spec fn SwapSpace.has_moved(self, before: SwapSpace, number: u8, first: Int, pages: Int) -> Bool {
  has_passed(@devices, before.devices, number, first, pages)
    and pages_to_move(before.devices) - pages <= pages_to_move(@devices)
    and @reserved.size + @parked == before.reserved.size + before.parked
    and @reserved.size <= before.reserved.size
}

spec fn has_passed(
  devices: [Device],
  before: [Device],
  number: u8,
  first: Int,
  pages: Int,
) -> Bool {
  number < devices.size
    and devices.size == before.size
    and devices[number].state is :retiring
    and devices[number].passed() == first + pages
    and devices[number].pages == before[number].pages - pages
    and devices[number].slots() == before[number].slots()
}
