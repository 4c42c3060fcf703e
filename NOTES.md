# Notes

## Open questions
- **Who owns the page tables and the memory?** SPEC.md doesn't say. Here the kernel does, and lends
  them to each call. A device is emptied and removed without them, but the records of where its
  pages went are kept until the entries fault, are discarded or are passed to `relink`.
- **Does a shared page stay shared when it comes back?** Here it doesn't. Each sharer that faults
  gets a private copy, as suits `fork`. Memory that several processes write needs one entry, in a
  table that they all use.
- **What is "remaining memory"?** Here it's every frame that the kernel says is free. A kernel that
  wants some headroom should report fewer.
- **May starting a retirement be one long call?** Here `retire` takes every frame that it needs, one
  `allocate` at a time, which is 40 ms for 16 million. It could be short if `Memory` could set aside a
  number of frames, but every kernel would have to provide that.
- **May a retirement part neighbors that a gap could have held?** Here it may. Nothing records where
  a batch ends, so two of 32 that lie side by side in a cluster are moved into gaps of 40 as 40 and 24.
  The alternative costs one more bit for each slot.
- **Should a kernel's misuse of an entry be caught?** Here it isn't. A swapped entry that's dropped
  keeps its slot for good, and one from another `SwapSpace` can free a slot that's still named. The
  alternatives are entries that can't be dropped, and a tag from the kernel in their 12 unused bits.

## Rules that always hold
1. A page comes back with the bytes that it left with, wherever it has been moved since.
2. A slot is never reused while any page table still names it, and is free once none does.
3. A slower device is chosen only when every faster one is full or retiring.
4. Retirement is refused if the remaining memory and devices can't hold the pages. One that's
   accepted can always finish, in small steps, whatever the programs do meanwhile.
5. Neighbors that leave together come back in one read, if their device had a gap for them. When
   they're moved, that gap has to hold the pages beside them in their cluster too, and a step's budget
   has to be at least 64.
6. Bookkeeping stays near a few bytes for each slot.

## Other rules
- Neighbors are consecutive entries of one table. A gap for them lies within one cluster of 64 slots.
- Speed comes before keeping neighbors together, so a faster device's last free slot splits a batch.
- Among devices of one speed, pages go to the lowest-numbered that keeps the most of them together.
- An eviction that doesn't all fit evicts nothing. It can't have the slots that a retirement needs.
- A retirement moves pages to other devices first, and to memory only when those are full. It takes
  the frames at the start. It can't be canceled. Several can run at once.
- Frames that a retirement stops needing go back a few at a time, with each step, fault and discard.
- A page that was moved to memory keeps a swapped entry until it faults or is relinked. If it's
  shared, `relink` puts it back on a device when there's room, and otherwise leaves it.
- A fault with no free frame may use a frame that a retirement holds, unless the page is shared.
- A removed device's number goes to a new device only once no entry leads through it.
- Simulated devices never fail.
