// Joining a stream's chunks should take about as long as reading it, whichever are joined first.

import random
import streamprint { Summary, Tally }
import ./helpers { TooCostly, WrongAnswer, join_time_limit, numbered_tally }

const chunk_count = 4000
const chunk_size = 50

// Each record has a key of its own, so a run of chunks has more keys the longer it gets.
fn run_of_chunks(from: Int, to: Int) -> Tally {
  numbered_tally(from * chunk_size, to * chunk_size, Tally.new(bucket_count: 4))
}

// Any grouping of joins is an order in which to close the cuts, where cut n comes just before chunk
// n. This draws one that spreads outward from `origin`, with each cut up to `jitter` places late.
fn drawn_cuts(edit rng: random.Rng, origin: Int, jitter: Int) -> List<Int> {
  turns = List.filled_by(chunk_count, cut => (cut - origin).abs() + rng.below(jitter + 1))
  List.filled_by(chunk_count - 1, n => n + 1).sorted_by(cut => turns[cut])
}

fn joined_at(cuts: [Int]) -> Summary {
  // A run of joined chunks has its tally at its first chunk, and each of its ends knows the other.
  var tallies: List<Tally?> = List.filled_by(chunk_count, at => some(run_of_chunks(at, at + 1)))
  var other_end = List.filled_by(chunk_count, at => at)
  for cut in cuts {
    (first, last) = (other_end[cut - 1], other_end[cut])
    later = tallies[cut].take() else panic("a run starts at each open cut")
    edit earlier = tallies[first] else panic("a run ends at each open cut")
    earlier.join(later)
    other_end[first] = last
    other_end[last] = first
  }

  tallies[0]?.summary() else panic("one run is left")
}

fn main() {
  start = Clock.monotonic()
  expected = run_of_chunks(0, chunk_count).summary()
  limit = join_time_limit(Clock.monotonic() - start)

  var rng = random.new(1), slowest = 0s
  for origin in [0, rng.below(chunk_count), chunk_count / 2, chunk_count] {
    for jitter in [0, 16, 1000, 1_000_000] {
      cuts = drawn_cuts(edit rng, origin, jitter)
      began = Clock.monotonic()
      summary = joined_at(cuts)
      elapsed = Clock.monotonic() - began
      Console.print("from chunk {origin}, up to {jitter} late: {elapsed} of {limit}")
      if summary.encode() != expected.encode() { fail WrongAnswer { about: "the joined tally" } }
      slowest = max(slowest, elapsed)
    }
  }

  if slowest > limit { fail TooCostly { what: "joining" } }
}
