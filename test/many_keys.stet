// A limit of a million keys should keep the whole program under 200 MB, however many keys come.

import streamprint { Tally }
import ./helpers { WrongAnswer, numbered_tally }
import ./memory

const key_limit = 1_000_000

fn main() {
  limited = Tally.new(allowance: 10, key_limit: key_limit)
  untracked = Tally.new(tracks_key_order: false, allowance: 10)
  summary = numbered_tally(0, 50_000_000, limited).summary()
  if summary.encode() != numbered_tally(0, 50_000_000, untracked).summary().encode() {
    fail WrongAnswer { about: "the summary past the limit" }
  }

  // Each of these had a table of 50 MB, so they only fit together if those were freed.
  kept = List.filled_by(8, _ => numbered_tally(0, key_limit + 1, limited))
  if kept.any(tally => tally.tracks_key_order()) { fail WrongAnswer { about: "one key too many" } }

  memory.check_peak(200_000_000)
}
