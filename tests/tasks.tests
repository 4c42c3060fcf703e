import sim
import swapspace { Entry, Memory }
import tasks
import ./helpers { Machine, numbers }

const processes = 3
const pages = 6

// A SwapSpace has no lock of its own, so a kernel with tasks keeps it behind one.
shared port Kernel = State { touch, read, write, evict, drain, is_clean }

type State { machine: Machine, tables: List<List<Entry>> }

// Every process starts out sharing the pages of a device that's retiring.
fn State.new(frames: u32 = 8, slow_slots: Int = 10) -> State {
  var machine = Machine.new(frames, [(pages, 9), (4, 1), (slow_slots, 0)])
  var parent = machine.swapped_table(pages)
  tables = List.filled_by(processes, _ => machine.fork(parent))
  machine.discard(edit parent)
  machine.retire(0)
  State { machine, tables }
}

// Reads a page. An even one is then evicted again, and an odd one is discarded.
fn State.touch(edit self, process: Int, at: Int) -> Int {
  edit entries = @tables[process]
  value = @machine.load(edit entries, at) catch error { panic("{error}") }
  if at % 2 == 1 {
    @machine.discard(edit entries[at..at + 1])
  } else {
    @machine.evict(edit entries[at..at + 1]) catch error { panic("{error}") }
  }

  value
}

fn State.read(edit self, process: Int, at: Int) -> Int {
  @machine.read(edit @tables[process], at) catch error { panic("{error}") }
}

fn State.write(edit self, process: Int, at: Int, value: Int) {
  @machine.write(edit @tables[process], at, value) catch error { panic("{error}") }
}

fn State.evict(edit self, process: Int, regroup: Bool) {
  _ = @machine.space.evict(edit @machine.ram, edit @tables[process], regroup) catch error {
    panic("{error}")
  }
}

fn State.drain(edit self) -> Int {
  @machine.step(0, budget: 1) catch error { panic("{error}") }
}

fn State.is_clean(self) -> Bool {
  @machine.space.forwarded_slots() == 0
    and @machine.ram.free_frames() == 8
    and @machine.space.room() == 14 - processes * pages / 2
}

fn pause() { _ = tasks.sleep(1ms * Sim.below(4)) }

test "processes read their shared pages while another task empties the device"
    with Kernel = State.new() {
  simulate(only: [], () => {
    _ = tasks.map_index(processes + 1, task => {
      if task == processes {
        while Kernel.drain() > 0 { pause() }
      } else {
        for at in 0..pages {
          pause()
          expect Kernel.touch(task, at) == at
        }
      }
    })
  })

  expect Kernel.is_clean()
}

test "each process sees its own writes and no others, while the device is emptied"
    with Kernel = State.new(frames: 16) {
  simulate(only: [], () => {
    _ = tasks.map_index(processes + 1, task => {
      if task == processes {
        while Kernel.drain() > 0 { pause() }
      } else {
        for at in 0..2 {
          expect Kernel.read(task, at) == at
          pause()
          Kernel.write(task, at, 100 + task)
          pause()
          if Sim.below(2) == 0 { Kernel.evict(task, regroup: false) }
        }

        for at in 0..pages {
          pause()
          expect Kernel.read(task, at) == if at < 2 { 100 + task } else { at }
        }
      }
    })
  })
}

test "processes regroup the pages that they share, while the device is emptied"
    with Kernel = State.new(frames: processes * pages, slow_slots: processes * pages) {
  simulate(only: [], () => {
    _ = tasks.map_index(processes + 1, task => {
      if task == processes {
        while Kernel.drain() > 0 { pause() }
      } else {
        for round in 0..3 {
          for at in 0..pages {
            expect Kernel.read(task, at) == if at < round { 100 + task } else { at }
          }

          pause()
          Kernel.write(task, round, 100 + task)
          pause()
          Kernel.evict(task, regroup: true)
          pause()
        }
      }
    })
  })
}
