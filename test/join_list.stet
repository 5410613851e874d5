// Joining a list of tallies as README.md shows should take time and memory in step with the keys.

import streamprint { Record, Tally }
import ../demo/join_list { join_all }
import ./memory

data WrongAnswer {}
data TooSlow {}

// Each record has a key of its own.
fn tally_of(from: Int, to: Int) -> Tally {
  var tally = Tally.new()
  for n in from..to { tally.add(Record { key: u64(n), hash: 1 }) }
  tally
}

// Joins a list whose tallies have these numbers of keys.
fn check(sizes: [Int]) {
  start = Clock.monotonic()
  expected = tally_of(0, sizes.sum()).summary()

  // This leaves room for a busy machine.
  limit = (Clock.monotonic() - start) * 20 + 1s

  var tallies = List<Tally>(), count = 0
  for size in sizes {
    tallies.push(tally_of(count, count + size))
    count += size
  }

  began = Clock.monotonic()
  whole = join_all(tallies) else fail WrongAnswer {}
  elapsed = Clock.monotonic() - began
  Console.print("{sizes.size} tallies: {elapsed} of {limit}")
  if whole.record_count() != count or whole.summary() != expected { fail WrongAnswer {} }
  memory.check_peak(150_000_000)
  if elapsed > limit { fail TooSlow {} }
}

// The same 400,000 keys have to fit the same limits, however they're shared out.
fn main() {
  check(List.filled(400, 1000))
  check(List.filled(4000, 100))

  small = List.filled(2000, 50)
  for at in [0, small.size / 2, small.size] { check(small[..at] + [300_000] + small[at..]) }
}
