// Joins a whole list of tallies. README.md shows this program.

import streamprint { Record, Tally }

// Joins the tallies of consecutive chunks, and returns none if there aren't any.
pub fn join_all(take tallies: List<Tally>) -> Tally? {
  if tallies.is_empty() { return none }

  // Starting from the first keeps its settings, and `take` frees each of the rest once it's joined.
  var whole = tallies.remove(0)
  for next in take tallies { whole.join(next) }
  whole
}

fn main() {
  tallies = List.filled_by(400, chunk => {
    var tally = Tally.new()
    for n in 0..1000 { tally.add(Record { key: u64(1000 * chunk + n), hash: 1 }) }
    tally
  })

  if join_all(tallies) is some(whole) { Console.print("{whole.record_count()} records") }
}
