// A limit of a million keys should keep the whole program under 200 MB, however many keys come.

import streamprint { KeyLimit, Record, Tally, no_key_limit }
import ./memory

const key_limit = 1_000_000

data WrongAnswer {}

fn tally_of(key_count: Int, tracks_key_order: Bool, limit: KeyLimit) -> Tally {
  var tally = Tally.new(256, tracks_key_order, 10, limit)
  for n in 0..key_count { tally.add(Record { key: u64(n), hash: u64(n) }) }
  tally
}

fn main() {
  limited = tally_of(50_000_000, true, key_limit).summary()
  if limited.encode() != tally_of(50_000_000, false, no_key_limit).summary().encode() {
    fail WrongAnswer {}
  }

  // Each of these had a table of 50 MB, so they only fit together if those were freed.
  kept = List.filled_by(8, _ => tally_of(key_limit + 1, true, key_limit))
  if kept.any(tally => tally.tracks_key_order()) { fail WrongAnswer {} }

  memory.check_peak(200_000_000)
}
