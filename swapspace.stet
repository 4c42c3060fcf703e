// A swap layer for a teaching kernel.

pub module
