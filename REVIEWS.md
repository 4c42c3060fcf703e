# Reviews

## 2027-01-07, at 88706dc
I found one bug, which costs an extra read and write. I found no lost or wrong page, leak or panic.

### Bug: a regrouping parts neighbors on a device that it has just emptied
**Input.** There's one device of 64 slots, and plenty of frames. A table has 24 neighbors, an empty entry
and 40 more neighbors.
1. Evict the table, and read it back in order with `read_fault`. That takes 2 device reads.
2. Make entry 1 private, evict the table, and read it back. That still takes 2.
3. Evict it with `regroup: true`, and read it back.

**Right answer.** Step 3 takes 2 writes and 2 reads, as step 1 did for the same pages as private ones.
Every clean entry gives up its place first, so all 64 slots are free, and there's a gap for each stretch.
Rule 5 of NOTES.md and the ticket say that they then come back in one read each.

**What it did.** It took 3 writes and 3 reads, so regrouping left the table worse than it was. The 24 went
to slots 2 to 25, and the 40 were parted between slots 26 to 63 and slots 0 and 1.

- Tables of 24 + 232 and 24 + 1000 pages, on devices that they fill, go from 5 reads to 6 and 17 to 18.
- The device needn't be full. With 64 slots and a table of 20 + 30, evict just the 20 and read them back.
  Regrouping the table then gives 3 reads, where an ordinary eviction gives 2.
- An ordinary eviction can do it too. With 64 slots, evict and discard 20 pages. A table of 8 + 40 then
  takes 3 reads from that empty device.
- I only saw it when no other cluster had a gap. If rule 5 is meant to count just the gaps that the same
  call's earlier stretches have left, it's kept, but neither it nor the ticket says so.

### For the owner to decide
- **The time for clean pages grows faster than their number.** Reading 16, 32 and 64 million in order took
  4, 15 and 54 s, and evicting them 13, 35 and 85 s, on a busy machine. Evicting 64 million private ones
  took 0.8 s. I don't count it as a bug, since that many 4 KiB frames are 256 GiB.
- **An eviction can succeed and free no frame, though a device has room.** With 8 frames, read 8 pages back,
  retire and remove their only device, and add one of 64 slots. Evicting them returns 8, and no frame is
  free. A kernel that's short of memory has to regroup them, or relink them and evict again.
- **A step can part a batch at a clean page that it later moves after all.** Evict two batches of 8, read
  page 4 with a limit of 1, and retire onto a device of 15 slots. A step of 8 moves pages 0 to 3 and stops.
  Add a faster device, and 4 to 7 go there. Rule 5 only excuses a page that's left in its frame.
- **A fault for writing stops at a clean neighbor.** Of 16 neighbors whose page 8 is clean, a `fault` on page
  0 brings 8, so the batch takes two reads. NOTES.md only says that a read goes past one.
- **The kernel's three mistakes do what README.md says, with no warning.** A write through a clean entry was
  lost. An entry from another `SwapSpace` brought back this one's page, and freed its slot. A dropped entry
  kept its slot.
- **The open question in NOTES.md.** The regrouping kept its 8 slots, 8 frames stayed borrowed, and the
  retirement finished.

### What else I tried
- 40,000 random runs of 1,500 steps, with a `Memory` that spoils freed frames, uses the highest frame numbers
  and keeps changing headroom. They used every call that changes anything, on empty and partial slices and
  reversed tables, with tied and extreme speeds, and limits and budgets from 1 to 2^56. Bytes, flags and
  frames were checked after each step, and leaks at the end.
- README.md's example, and the ticket's ten rounds of scattering on 256, 300 and 1024 slots, which all
  regrouped to 4 reads.
- A page with 70,001 sharers moved through 255 devices, and the retirement of a device of 2^32 slots.
- Eight ways to copy or forge an `Entry`, none of which compiles.

## 2027-01-07, a second review, at 538a65b
I found no new bug. The code is as it was at 88706dc, so the bug above is still there.

### For the owner to decide
- **A step can move one page of its budget, with no batch to keep whole.** Take a slow device of 8192 slots
  with every other one free. Evict 4096 pages one at a time to a faster device, and retire that with a budget
  of 16. It takes 3136 steps, where 256 would do, and the first moves 1 page. If the free half is chosen at
  random, it takes 1634. A budget of 32 takes 2112 and 1115, and the default of 64 takes just 64. So a kernel
  that takes one step for each timer tick waits up to 16 times as long. README.md only says that a step "may
  move fewer to keep a batch whole". I don't count it as a bug, since the budget is a limit and the steps finish.
- **One entry that's never relinked keeps the records of every device that its page has been on.** Fill a device
  of a million slots, and replace it again and again, relinking all but one entry each time. The bookkeeping was
  67 bytes a slot after 10 replacements and 1631 after 254, and then `add_device` failed as `:too_many_devices`
  with one device plugged in. Relinking that entry mended it, and relinking them all each time stayed at 6 bytes.
  README.md gives the cost for one device, and rule 6 of NOTES.md makes no exception.
- **The memory for clean frames stays near its peak.** Read a million pages, and evict all but one in 1024. The
  process still held 21 MB for them, as it did with one in 16 left. Reading 8 million pages, 4096 at a time, and
  keeping from all of them down to one in 1024 took 26 to 112 bytes a frame, so it doesn't grow with the slots.

### What I tried
- The first review's random runs checked bytes, flags and frames, so mine checked placement and traffic. There
  were 100,000 runs of 600 steps, which mixed regrouping, partly shared tables, both kinds of fault, overlapping
  retirements and `relink`. A separate account, written from NOTES.md, predicted each evicted piece's device and
  size, the writes, and just which neighbors each fault brings. It also said which batches, and which runs of
  batches, a step had to keep whole, and which batches `relink` had to. Nothing differed. It ran on a copy with
  three read-only calls added to see where pages are, and it caught a slip that I planted there.
- The time of the slowest call, through random reads, parking, relinking, moving and discarding, with 1 and 8
  million shared clean pages, and with 250 more devices. None took over 6 ms. The fault that frees the records of
  a removed device of 2^28 slots took 17 ms.
- A new project that gets the package by `stet add`. README.md's example prints 8 there. With a `Memory` of its
  own, `stet prove` and `stet prove deps` both pass, in 2 minutes each.
- Fifteen ways to copy, decode or forge an `Entry` or a `SwapSpace` from that project, such as `Frozen`, a
  constant, JSON and the private module. None compiles.
- The demo, the bench, and pages of 2 and 4 MiB. The bench's times in order are near README.md's, and its
  random ones were about two to three times as long here.
