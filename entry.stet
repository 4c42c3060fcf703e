// A page table entry is one 64-bit word, which says where its page is.
//
//     bits      52   51..44   43..12   11..2   1   0
//     private   0    0        frame    flags   0   1
//     clean     1    0        frame    flags   0   1
//     swapped   0    device   offset   flags   1   0
//     empty     0    0        0        0       0   0
//
// Private and clean entries are both *resident*.

const resident_bit: u64 = 1
const swapped_bit: u64 = 2
const clean_bit: u64 = 1 << 52
const flags_shift = 2
const flags_mask: u64 = 0x3ff
const address_shift = 12
const device_shift = 44

// An entry has 8 bits for a device's number, and one of their values is kept for memory.
pub const max_devices = 255

// The number of a page of physical memory.
pub type Frame = u32

// Ten bits for the kernel's own use, such as permissions. They stay with the entry while its page
// is away.
pub type Flags = u16 where it <= 0x3ff

// The address of a place for one page on a swap device.
pub data Slot { device: u8, offset: u32 }

internal fn Slot.plus(self, distance: Int) -> Slot {
  Slot { device: @device, offset: u32(Int(@offset) + distance) }
}

// An Entry can't be copied, and only this package can make one that's swapped or clean. So a kernel
// has no way to lead to a slot without being counted among its sharers.
pub unique type Entry { pub readonly bits: u64 }
  // No entry is both resident and swapped.
  claim @bits & (resident_bit | swapped_bit) != resident_bit | swapped_bit

pub fn Entry.empty() -> Entry {
  claim result.frame() is none and result.slot() is none

  Entry { bits: 0 }
}

// Returns a private entry for a frame. Clean entries are resident too, but only a SwapSpace can
// make those.
pub fn Entry.resident(frame: Frame, flags: Flags = 0) -> Entry {
  claim result.frame() == frame and result.slot() is none and result.flags() == flags
  claim result.is_private()

  Entry { bits: (u64(frame) << address_shift) | (u64(flags) << flags_shift) | resident_bit }
}

internal fn Entry.clean(frame: Frame, flags: Flags) -> Entry {
  claim result.frame() == frame and result.slot() is none and result.flags() == flags
  claim result.is_clean()

  Entry { bits: Entry.resident(frame, flags).bits | clean_bit }
}

internal fn Entry.swapped(slot: Slot, flags: Flags) -> Entry {
  claim result.slot() == slot and result.frame() is none and result.flags() == flags

  address = (u64(slot.device) << device_shift) | (u64(slot.offset) << address_shift)
  Entry { bits: address | (u64(flags) << flags_shift) | swapped_bit }
}

pub fn Entry.is_resident(self) -> Bool { @bits & resident_bit != 0 }

// Whether the entry is resident, and still shares its page. The kernel mustn't write through it.
pub fn Entry.is_clean(self) -> Bool {
  @bits & (resident_bit | clean_bit) == resident_bit | clean_bit
}

// Whether the entry is resident, and the kernel may write through it.
pub fn Entry.is_private(self) -> Bool { @bits & (resident_bit | clean_bit) == resident_bit }

pub fn Entry.is_swapped(self) -> Bool { @bits & swapped_bit != 0 }

// Returns the frame that holds the page, if it's in memory.
pub fn Entry.frame(self) -> Frame? {
  if @is_resident() { u32.wrap(@bits >> address_shift) } else { none }
}

internal fn Entry.clean_frame(self) -> Frame? {
  if @is_clean() { @frame() } else { none }
}

// Returns the slot that the entry names, if its page is swapped out.
pub fn Entry.slot(self) -> Slot? {
  if not @is_swapped() { return none }
  Slot { device: u8.wrap(@bits >> device_shift), offset: u32.wrap(@bits >> address_shift) }
}

pub fn Entry.flags(self) -> Flags { u16((@bits >> flags_shift) & flags_mask) }

pub fn Entry.set_flags(edit self, flags: Flags) {
  claim @flags() == flags and @frame() == (old self).frame() and @slot() == (old self).slot()
  claim @is_clean() == (old self).is_clean()

  @bits = (@bits & ~(flags_mask << flags_shift)) | (u64(flags) << flags_shift)
}

// Returns a page table with nothing mapped.
pub fn Entry.empty_table(pages: Size) -> List<Entry> { List.filled_by(pages, _ => Entry.empty()) }
