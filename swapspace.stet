// A swap layer for a teaching kernel.

pub module

import ./entry

pub type Entry = entry.Entry
pub type Flags = entry.Flags
pub type Frame = entry.Frame
pub type Slot = entry.Slot
