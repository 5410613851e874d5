// Joining a stream's chunks should take about as long as reading it, whichever are joined first.

import streamprint { Record, Summary, Tally }

const chunk_count = 4000
const chunk_size = 50

data WrongAnswer {}
data TooSlow {}

// Each record has a key of its own, so a run of chunks has more keys the longer it gets.
fn tally_of(from: Int, to: Int) -> Tally {
  var tally = Tally.new(4)
  for n in from * chunk_size..to * chunk_size { tally.add(Record { key: u64(n), hash: 7 }) }
  tally
}

fn joined_backward() -> Summary {
  var later = Tally.new(4)
  for at in reverse 0..chunk_count {
    var chunk = tally_of(at, at + 1)
    chunk.join(later)
    later = chunk
  }

  later.summary()
}

fn main() {
  start = Clock.monotonic()
  expected = tally_of(0, chunk_count).summary()
  one_pass = Clock.monotonic() - start

  // This leaves room for a busy machine. Reading the longer side at each join takes several times
  // as long again.
  limit = one_pass * 20 + 1s

  began = Clock.monotonic()
  summary = joined_backward()
  elapsed = Clock.monotonic() - began
  Console.print("backward: {elapsed}, and one pass took {one_pass}")
  if summary.encode() != expected.encode() { fail WrongAnswer {} }
  if elapsed > limit { fail TooSlow {} }
}
