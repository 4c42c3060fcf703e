// Records where the pages of a retiring device went, in five bytes for each slot.
//
// A device is emptied from its first slot to its last, so the table only covers the slots that have
// been passed. What it says about a slot that's free means nothing.
//
// There's no record for "not forwarded yet". A slot that has just been passed reads as parked, in a
// frame that nobody chose, until the step that passed it sets its record. That's on purpose. In
// both states a slot sends no sharers on to another, so passing it changes no count, and the code
// that forwards a run needn't know whether it came from a disk or from memory. It's safe because no
// call returns before those records are set, and nothing uses that frame meanwhile.

import ./entry { Frame, Slot, max_devices }

const record_size = 5

// No device has this number.
const in_memory: u8 = 255

pub type Destination = slot(Slot) | frame(Frame)

// A record is a device's number and an offset, or else `in_memory` and a frame.
pub type Forwarding { records: List<u8> = [] }
  claim @records.size % record_size == 0

// Whether a record can hold a destination.
pub spec fn fits(to: Destination) -> Bool {
  if to is :slot(slot) { slot.device < max_devices }
}

pub spec fn Forwarding.leads_to(self, offset: Int, slot: Slot) -> Bool {
  0 <= offset < @end() and @get(offset) is some(:slot(next)) and next == slot
}

pub fn Forwarding.new() -> Forwarding { Forwarding {} }

// Sets aside room for a whole device, so that no step has to copy the table.
pub fn Forwarding.reserve(edit self, slots: Size) { @records.reserve_exact(slots * record_size) }

// Returns the first slot that hasn't been passed.
pub fn Forwarding.end(self) -> Size { @records.size / record_size }

// Until they're set, the new records read as parked, and their frames mean nothing.
pub fn Forwarding.pass_to(edit self, end: Size) {
  claim @end() == max(end, (old self).end())
  claim every offset in 0..(old self).end() { @get(offset) == (old self).get(offset) }
  claim every offset in (old self).end()..end { @get(offset) is some(:frame(_)) }

  @records.grow_to(end * record_size, in_memory)
}

// Returns none for a slot that hasn't been passed.
pub fn Forwarding.get(self, offset: Size) -> Destination? {
  claim (result is none) == (offset >= @end())
  claim never panics

  at = offset * record_size
  if at >= @records.size { return none }
  device = @records[at]
  number = @records.load_le32(at + 1)
  if device == in_memory { :frame(number) } else { :slot(Slot { device, offset: number }) }
}

pub fn Forwarding.set(edit self, offset: Size, to: Destination) {
  require offset < @end()
  proved require fits(to)
  claim @end() == (old self).end() and @get(offset) == to
  claim every other in 0..@end() { other == offset or @get(other) == (old self).get(other) }
  claim never panics

  (device, number) = match to {
    :slot(slot) => (slot.device, slot.offset)
    :frame(frame) => (in_memory, frame)
  }

  @records[offset * record_size] = device
  @records.store_le32(offset * record_size + 1, number)
}
