// A simulated swap device's storage. It counts requests, since those are what a real one charges
// for.

import ./runs { Run, cluster_size }

pub data Traffic { reads: Int = 0, pages_read: Int = 0, writes: Int = 0, pages_written: Int = 0 }

// A cluster gets its bytes when it's first written, so a large device costs little until it's used.
pub type Disk { page_size: Size, clusters: List<List<u8>>, pub readonly traffic: Traffic }

pub fn Disk.new(slots: Size, page_size: Size) -> Disk {
  Disk { page_size, clusters: List.filled(slots.ceil_div(cluster_size), []), traffic: Traffic {} }
}

// Makes one request, and returns the run's pages end to end.
pub fn Disk.read(edit self, run: Run) -> edit [u8] {
  @traffic.reads += 1
  @traffic.pages_read += run.size
  @bytes(run)
}

// Makes one request, and returns the run's pages for the caller to fill.
pub fn Disk.write(edit self, run: Run) -> edit [u8] {
  @traffic.writes += 1
  @traffic.pages_written += run.size
  if @clusters[run.cluster()].is_empty() {
    @clusters[run.cluster()] = List.filled(cluster_size * @page_size, 0)
  }

  @bytes(run)
}

pub fn Disk.erase(edit self, cluster: Size) { @clusters[cluster] = [] }

fn Disk.bytes(self, run: Run) -> edit [u8] {
  start = run.first % cluster_size * @page_size
  @clusters[run.cluster()][start..start + run.size * @page_size]
}
