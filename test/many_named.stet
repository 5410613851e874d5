// Names differences in streams that are too long for the ordinary tests.

import streamprint { Allowance, Comparison, Record, Summary, Surplus, Tally, compare }
import ./helpers { WrongAnswer, tally_of }

fn sent(tally: Tally) -> Summary { Summary.decode(tally.summary().encode()) }

fn lost(key: u64, hash: u64) -> Surplus {
  Surplus { record: Record { key, hash }, side: :first, copies: 1 }
}

fn three_lost_and_two_swapped() {
  source = List.filled_by(2_000_000, n => Record { key: u64(n % 50_000), hash: u64(n) })
  var copied = copy source
  copied.swap(12, 50_012)
  for at in [1_999_999, 1_000_007, 7] { _ = copied.remove(at) }

  start = Tally.new(allowance: 10)
  chunks = copied.chunks(250_000).map(chunk => tally_of(chunk, start).encode())
  var joined = copy start
  for chunk in reverse chunks {
    var earlier = Tally.decode(chunk)
    earlier.join(joined)
    joined = earlier
  }

  comparison = compare(sent(tally_of(source, start)), sent(joined))
  if comparison.records != :probably([lost(7, 7), lost(7, 1_000_007), lost(49_999, 1_999_999)])
      or comparison.keys != :probably([7, 12, 49_999]) {
    fail WrongAnswer { about: "{comparison}" }
  }
}

fn half_lost(allowance: Allowance) -> Comparison {
  source = List.filled_by(200_000, n => Record { key: u64(n), hash: u64(n) })
  copied = source.filter(record => record.key % 2 == 0)
  start = Tally.new(allowance: allowance)
  compare(sent(tally_of(source, start)), sent(tally_of(copied, start)))
}

fn a_hundred_thousand_lost() {
  plain = half_lost(0)
  if half_lost(10) != (Comparison { ..plain, records: :gave_up, keys: :gave_up }) {
    fail WrongAnswer { about: "an allowance of 10" }
  }

  odd = List.filled_by(100_000, n => u64(2 * n + 1))
  named = half_lost(100_000)
  if named != (Comparison {
    ..plain,
    records: :probably(odd.map(n => lost(n, n))),
    keys: :probably(odd),
  }) {
    fail WrongAnswer { about: "an allowance of 100,000" }
  }

  record_lines = odd[..10].map(n => "\n  ({n}, {n}): the first has 1 more").join("")
  key_lines = odd[..10].map(n => "\n  {n}").join("")
  rest = "\n  and 99,990 more"
  if "{named}"
      != "{plain}\nrecords, probably:{record_lines}{rest}\nkeys, probably:{key_lines}{rest}" {
    fail WrongAnswer { about: "{named}" }
  }
}

fn main() {
  three_lost_and_two_swapped()
  a_hundred_thousand_lost()
}
