// Joining a whole list of tallies should take time and memory in step with their keys.

import streamprint { Record, Tally }
import ./memory

data WrongAnswer {}

fn join_all(take tallies: List<Tally>) -> Tally? {
  for at in reverse 1..tallies.size { tallies[at - 1].join(tallies[at]) }
  tallies.first()
}

// Each record has a key of its own.
fn tally_of(from: Int, to: Int) -> Tally {
  var tally = Tally.new()
  for n in from..to { tally.add(Record { key: u64(n), hash: 1 }) }
  tally
}

fn main() {
  tallies = List.filled_by(400, chunk => tally_of(1000 * chunk, 1000 * (chunk + 1)))
  whole = join_all(tallies) else fail WrongAnswer {}
  if whole.record_count() != 400_000 or whole.summary() != tally_of(0, 400_000).summary() {
    fail WrongAnswer {}
  }

  memory.check_peak(150_000_000)
}
