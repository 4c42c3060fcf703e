# swapspace
A swap layer for a teaching kernel. It puts evicted pages on simulated devices, fastest first and
with neighbors side by side. It packs each slot's address into the page's table entry, counts the
entries that share it, and can empty a device in small steps while programs keep running.

Add it to a project with `stet add PATH/TO/THIS/FOLDER local/swapspace`.

```stet
import local/swapspace { Entry, Memory, Ram, SwapSpace }

fn main() {
  var ram = Ram.new(frames: 8), space = SwapSpace.new()
  ssd = space.add_device(slots: 1024, speed: 100)
  _ = space.add_device(slots: 4096, speed: 1)

  var parent = List.filled_by(8, _ => Entry.resident(ram.allocate()))
  space.evict(edit ram, edit parent)                   // One write, to the SSD.
  var child = parent.map(entry => space.share(entry))  // A fork.

  space.retire(edit ram, ssd)
  while space.retire_step(edit ram, ssd) > 0 {}  // Anything may run between steps.
  space.remove_device(ssd)

  pages = space.fault(edit ram, edit child, 3)
  Console.print("{pages} pages came back in one read")  // It prints 8.
  space.discard(edit ram, edit parent)                  // An exit.
}
```

demo/main.stet is a longer example. Build it with `stet build demo/main.stet -o tmp/demo`.

## Using it
The kernel keeps its own page tables, which are lists of `Entry`, and its own memory, which is any
type with the `Memory` trait. `Ram` is a simple one to start with. An `Entry` is one 64-bit word
with ten flag bits for the kernel. It can't be copied or forged, so a kernel can't name a slot without
being counted.

| Call | What it does |
|-|-|
| `add_device(slots, speed)` | Adds a device and returns its number. A higher speed is preferred. |
| `evict(memory, entries)` | Writes out the resident pages and releases their frames, or fails with `:swap_full`. `room()` says how many fit. |
| `fault(memory, entries, at, limit)` | Brings back a page, and up to 63 neighbors in the same read, or fails with `:out_of_memory`. |
| `share(entry)`, `sharers(entry)` | Make another entry for a swapped page, and count them. |
| `discard(memory, entries)` | Lets go of their slots and frames. A swapped entry that's just dropped keeps its slot for good. |
| `retire(memory, device)` | Starts a retirement, or fails with `:pages_wont_fit`. |
| `retire_step(memory, device, budget)` | Moves at most `budget` pages (64 by default), and returns how many are left. |
| `remove_device(device)` | Unplugs a device once it's empty. |
| `relink(memory, entries)` | Points entries at where their pages went, so that a retirement's records can be freed. |
| `info(device)`, `borrowed_frames()`, `forwarded_slots()` | Report use and traffic. |

To evict a frame that several entries map, evict one of them, and then discard each of the others and
replace it with a `share` of the first. Always give a `SwapSpace` the same memory, and no swapped entries
but its own. It has no lock, so a kernel with tasks keeps it behind one, as tests/tasks.tests does.

There can be 255 devices of 2^32 slots each. It panics past about 2^32 sharers of one page.

## What it costs
| Bytes for each slot | When |
|-|-|
| 1.4 | Always. The simulated disk's own index adds 0.4. |
| 5 more | From when retirement passes the slot until the device is removed and nothing names it |
| 5.2 more | In a cluster of 64 slots where one has over 255 sharers |

A frame that's reserved for a retirement takes 4 bytes until it's filled.

bench/main.stet times the calls on 16 million pages of 8 bytes, so that copying hardly counts. On one
server core, a page took about 17 ns to evict, 8 to share, 7 to discard, 10 to move and 30 to relink.
A random fault and its eviction took about 600 ns, mostly in cache misses, or 80 ns a page with
neighbors. With 4 KiB pages, copying takes most of the time.

## What's proved
- An entry gives back exactly the frame or slot and the flags that were packed into it.
- Each change to a slot's count of sharers is exact, past 255 too, and leaves the other counts alone.
  The slots that it reports as unused are just those that reached zero. That the calls above make the
  right changes is only tested.
- The device that's picked for some pages has room, and no faster one has. Keeping track of each
  device's room, which is none while it retires, is only tested.
- When a retirement is accepted, the free slots and reserved frames cover every page that has to
  move. A refusal changes nothing in the `SwapSpace`, and a device whose pages fit on the others is
  never refused. These rest on each device's tally of its pages, which is only tested.

**Checked each time:** a slot that's handed out is marked free and has no sharers.

**Only tested:** that pages keep their bytes, that a retirement's room lasts until it finishes, that
memory is borrowed exactly when it's needed, and that neighbors stay together. tests/model.tests
compares random work with a plain account of the pages, and test/large.stet measures the real
bookkeeping for 16 million slots.
