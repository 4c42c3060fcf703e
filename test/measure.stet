// Measures the memory that a script really takes.
import io

// Returns true, and tells the test runner why, if this machine can't measure it.
pub fn skip_if_unmeasurable() -> Bool {
  if io.exists("/proc/self/status") { return false }
  io.save("{Env.get("SKIP_FILE") else panic("no SKIP_FILE")}", "it measures memory through /proc")
  true
}

pub fn resident_bytes() -> Int {
  status = io.read("/proc/self/status").utf8_lossy()
  line = status.lines().first_where(line => line.starts_with("VmRSS:")) else panic("no VmRSS")
  1024 * (line.words().get(1)?.to_int() else panic("VmRSS isn't a number"))
}

pub fn check_bookkeeping(stage: Str, bytes: Int, units: Int, most: F64, unit: Str = "slot") {
  bytes_each = F64(bytes) / F64(units)
  Console.print("{stage}: {bytes_each.to_fixed(2)} bytes a {unit}")
  if bytes_each > most { panic("the bookkeeping is too large") }
}
