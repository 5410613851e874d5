// A smaller run of slow/billion.stet, which still grows and joins tables of a million keys.

import streamprint { Record, Tally }
import ../slow/trial
import ./helpers { WrongAnswer, tally_of }

// Two workers have half of their keys in common, and send their tallies as bytes.
fn send_large_tallies() {
  var source = Tally.new(), received = Tally.new()
  for first_key in [0, 500_000] {
    chunk = List.filled_by(1_000_000, n => Record { key: u64(first_key + n), hash: u64(n) })
    source.add_all(chunk)
    received.join(Tally.decode(tally_of(chunk).encode()))
  }

  if received.summary().encode() != source.summary().encode() {
    fail WrongAnswer { about: "the joined tally" }
  }
}

fn main() {
  trial.run(5_000_000, key_count: 1_000_000, tracks_key_order: true)
  trial.run(5_000_000, key_count: u64.max_value(), tracks_key_order: false)
  send_large_tallies()
}
