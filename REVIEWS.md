# Reviews

## 2027-01-07, at 88706dc
I found one bug, which costs an extra read and write. I found no lost or wrong page, leak or panic.

### Bug: a regrouping parts neighbors on a device that it has just emptied
**Input.** There's one device of 64 slots, and plenty of frames. A table has 24 neighbors, an empty entry
and 40 more neighbors.
1. Evict the table, and read it back in order with `read_fault`. That takes 2 device reads.
2. Make entry 1 private, evict the table, and read it back. That still takes 2.
3. Evict it with `regroup: true`, and read it back.

**Right answer.** Step 3 takes 2 writes and 2 reads, as step 1 did for the same pages as private ones.
Every clean entry gives up its place first, so all 64 slots are free, and there's a gap for each stretch.
Rule 5 of NOTES.md and the ticket say that they then come back in one read each.

**What it did.** It took 3 writes and 3 reads, so regrouping left the table worse than it was. The 24 went
to slots 2 to 25, and the 40 were parted between slots 26 to 63 and slots 0 and 1.

- Tables of 24 + 232 and 24 + 1000 pages, on devices that they fill, go from 5 reads to 6 and 17 to 18.
- The device needn't be full. With 64 slots and a table of 20 + 30, evict just the 20 and read them back.
  Regrouping the table then gives 3 reads, where an ordinary eviction gives 2.
- An ordinary eviction can do it too. With 64 slots, evict and discard 20 pages. A table of 8 + 40 then
  takes 3 reads from that empty device.
- I only saw it when no other cluster had a gap. If rule 5 is meant to count just the gaps that the same
  call's earlier stretches have left, it's kept, but neither it nor the ticket says so.

### For the owner to decide
- **The time for clean pages grows faster than their number.** Reading 16, 32 and 64 million in order took
  4, 15 and 54 s, and evicting them 13, 35 and 85 s, on a busy machine. Evicting 64 million private ones
  took 0.8 s. I don't count it as a bug, since that many 4 KiB frames are 256 GiB.
- **An eviction can succeed and free no frame, though a device has room.** With 8 frames, read 8 pages back,
  retire and remove their only device, and add one of 64 slots. Evicting them returns 8, and no frame is
  free. A kernel that's short of memory has to regroup them, or relink them and evict again.
- **A step can part a batch at a clean page that it later moves after all.** Evict two batches of 8, read
  page 4 with a limit of 1, and retire onto a device of 15 slots. A step of 8 moves pages 0 to 3 and stops.
  Add a faster device, and 4 to 7 go there. Rule 5 only excuses a page that's left in its frame.
- **A fault for writing stops at a clean neighbor.** Of 16 neighbors whose page 8 is clean, a `fault` on page
  0 brings 8, so the batch takes two reads. NOTES.md only says that a read goes past one.
- **The kernel's three mistakes do what README.md says, with no warning.** A write through a clean entry was
  lost. An entry from another `SwapSpace` brought back this one's page, and freed its slot. A dropped entry
  kept its slot.
- **The open question in NOTES.md.** The regrouping kept its 8 slots, 8 frames stayed borrowed, and the
  retirement finished.

### What else I tried
- 40,000 random runs of 1,500 steps, with a `Memory` that spoils freed frames, uses the highest frame numbers
  and keeps changing headroom. They used every call that changes anything, on empty and partial slices and
  reversed tables, with tied and extreme speeds, and limits and budgets from 1 to 2^56. Bytes, flags and
  frames were checked after each step, and leaks at the end.
- README.md's example, and the ticket's ten rounds of scattering on 256, 300 and 1024 slots, which all
  regrouped to 4 reads.
- A page with 70,001 sharers moved through 255 devices, and the retirement of a device of 2^32 slots.
- Eight ways to copy or forge an `Entry`, none of which compiles.
