// A limit of a million keys should keep the whole program under 200 MB, however many keys come.

import io
import streamprint { KeyLimit, Record, Tally }

const key_limit = 1_000_000

data WrongAnswer {}
data TooMuchMemory {}

fn tally_of(key_count: Int, tracks_key_order: Bool, limit: KeyLimit?) -> Tally {
  var tally = Tally.new(256, tracks_key_order, 10, limit)
  for n in 0..key_count { tally.add(Record { key: u64(n), hash: u64(n) }) }
  tally
}

// `Process.resource_usage` would include the peak of the compiler that started this program.
fn peak_memory() -> Int? {
  status = io.read_text("/proc/self/status") catch e {
    if e.reason is :missing { return none }
    fail e
  }

  for line in status.lines() {
    if line.words().list() is ["VmHWM:", number, "kB"] { return 1024 * try number.to_int() }
  }

  none
}

fn main() {
  limited = tally_of(50_000_000, true, key_limit).summary()
  if limited.encode() != tally_of(50_000_000, false, none).summary().encode() {
    fail WrongAnswer {}
  }

  // Each of these had a table of 50 MB, so they only fit together if those were freed.
  kept = List.filled_by(8, _ => tally_of(key_limit + 1, true, key_limit))
  if kept.any(tally => tally.tracks_key_order()) { fail WrongAnswer {} }

  peak = peak_memory() else {
    Console.print("the answers are right, but memory can only be measured on Linux")
    return
  }

  Console.print("peak memory: {peak.with_commas()} bytes")
  if peak >= 200_000_000 { fail TooMuchMemory {} }
}
