// Joining a list of tallies as README.md shows should take time and memory in step with the keys.

import streamprint { Tally }
import ../demo/join_list { join_all }
import ./helpers { TooCostly, WrongAnswer, join_time_limit, numbered_tally }
import ./memory

// Joins a list whose tallies have these numbers of keys.
fn check(sizes: [Int]) {
  start = Clock.monotonic()
  expected = numbered_tally(0, sizes.sum()).summary()
  limit = join_time_limit(Clock.monotonic() - start)

  var tallies = List<Tally>(), count = 0
  for size in sizes {
    tallies.push(numbered_tally(count, count + size))
    count += size
  }

  began = Clock.monotonic()
  whole = join_all(tallies) else fail WrongAnswer { about: "no tally" }
  elapsed = Clock.monotonic() - began
  Console.print("{sizes.size} tallies: {elapsed} of {limit}")
  if whole.record_count() != count or whole.summary() != expected {
    fail WrongAnswer { about: "the joined tally" }
  }

  memory.check_peak(150_000_000)
  if elapsed > limit { fail TooCostly { what: "joining" } }
}

// The same 400,000 keys have to fit the same limits, however they're shared out.
fn main() {
  check(List.filled(400, 1000))
  check(List.filled(4000, 100))

  small = List.filled(2000, 50)
  for at in [0, small.size / 2, small.size] { check(small[..at] + [300_000] + small[at..]) }
}
