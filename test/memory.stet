// Holds a script to a limit on its memory.

import io
import ./helpers { TooCostly }

// `Process.resource_usage` would include the peak of the compiler that started this program.
fn peak_memory() -> Int? {
  status = io.read_text("/proc/self/status") catch e {
    if e.reason is :missing { return none }
    fail e
  }

  for line in status.lines() {
    if line.words().list() is ["VmHWM:", number, "kB"] { return 1024 * try number.to_int() }
  }

  none
}

// Fails if the program has ever held that many bytes.
pub fn check_peak(limit: Int) {
  peak = peak_memory() else {
    Console.print("the answers are right, but memory can only be measured on Linux")
    return
  }

  Console.print("peak memory: {peak.with_commas()} bytes")
  if peak >= limit { fail TooCostly { what: "memory" } }
}
