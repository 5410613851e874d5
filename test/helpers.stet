// What the tests and the scripts share. A helper has no settings of its own. It takes them as
// `start`, an empty tally, and without one it has those of `Tally.new()`.

import streamprint { Comparison, Record, Tally }

// Each pair is a key hash and a record hash.
pub fn stream_of(pairs: [(u64, u64)]) -> List<Record> {
  pairs.map(((key, hash)) => Record { key, hash })
}

pub fn tally_of(stream: [Record], start: Tally = Tally.new()) -> Tally {
  var tally = copy start
  tally.add_all(stream)
  tally
}

pub fn compared(a: [Record], b: [Record], start: Tally = Tally.new()) -> Comparison {
  streamprint.compare(tally_of(a, start).summary(), tally_of(b, start).summary())
}

// Tallies the record (n, n) for each n in from..to, without holding the stream in memory.
pub fn numbered_tally(from: Int, to: Int, start: Tally = Tally.new()) -> Tally {
  var tally = copy start
  for n in from..to { tally.add(Record { key: u64(n), hash: u64(n) }) }
  tally
}

// Joins a tally to itself that many times.
pub fn doubled(take tally: Tally, times: Int) -> Tally {
  for _ in 0..times { tally.join(tally) }
  tally
}

// How a script fails.
pub data WrongAnswer { about: Text }
pub data TooCostly { what: Text }

// How long joining may take, given how long one pass over the same records took. This leaves room
// for a busy machine. Reading the longer side at each join takes several times as long again.
pub fn join_time_limit(one_pass: Duration) -> Duration { one_pass * 20 + 1s }
