// Measures what an allowance costs, for the table in README.md, and checks the promised limits.

import splitmix
import streamprint { Allowance, Record, Tally }
import ./helpers { TooCostly, WrongAnswer, doubled, tally_of }

fn stream(size: Int, key_count: Int) -> List<Record> {
  List.filled_by(size, n => Record { key: u64(n % key_count), hash: splitmix.mix(u64(n)) })
}

fn time_to_add(edit tally: Tally, batch: [Record]) -> Duration {
  start = Clock.monotonic()
  tally.add_all(batch)
  Clock.monotonic() - start
}

// Returns how many times as long adding takes with this allowance. The two tallies take turns, and
// only their best turns count, so that a busy machine doesn't matter.
fn slowdown(allowance: Allowance, tracks_key_order: Bool) -> F64 {
  batch = stream(100_000, 1000)
  var plain = Tally.new(tracks_key_order: tracks_key_order)
  var sketched = Tally.new(tracks_key_order: tracks_key_order, allowance: allowance)
  var without = 1h, within = 1h
  for _ in 0..50 {
    without = min(without, time_to_add(edit plain, batch))
    within = min(within, time_to_add(edit sketched, batch))
  }

  within.float_seconds() / without.float_seconds()
}

// Comparing takes longest when a sketch is nearly too full to read, so this tries several loads.
fn longest_comparison(allowance: Allowance) -> Duration {
  var longest = 0s
  for percent in [100, 120, 130, 300] {
    size = allowance * percent / 100
    full = tally_of(stream(size, size), Tally.new(allowance: allowance)).summary()
    empty = Tally.new(allowance: allowance).summary()
    start = Clock.monotonic()
    comparison = streamprint.compare(full, empty)
    longest = max(longest, Clock.monotonic() - start)
    if percent == 100 and comparison.records is :gave_up {
      fail WrongAnswer { about: "an allowance of {allowance}" }
    }
  }

  longest
}

fn main() {
  for allowance in [10, 100, 1000, 10_000, 100_000] {
    // Small sums are saved in fewer bytes, so this stream fills the cells and is then made huge.
    count = allowance + 10_000
    filled = tally_of(stream(count, count), Tally.new(allowance: allowance))
    size = doubled(filled, times: 46).summary().encode().size
    (tracked, untracked) = (slowdown(allowance, true), slowdown(allowance, false))
    comparing = longest_comparison(allowance)
    Console.print("allowance {allowance}: up to {size} bytes, and {comparing} to compare")
    Console.print(
      "  adding: {tracked.to_fixed(1)} times, or {untracked.to_fixed(1)} without key order"
    )

    if comparing >= 1s { fail TooCostly { what: "comparing" } }
    if allowance == 1000 and size >= 400_000 { fail TooCostly { what: "the summary" } }
    if allowance == 1000 and max(tracked, untracked) > 5.0 { fail TooCostly { what: "adding" } }
  }
}
