// Counts how often a list gives up with exactly as many entries as its allowance, in one bucket.
// Give it a number to run that many times as many comparisons.

import parallel
import splitmix
import streamprint { Allowance, Listing, Record, Tally }
import ./helpers { WrongAnswer }

data TooOften {}
data BadArgument {}

// Real hashes are often plain numbers, so most of these aren't mixed.
type Pattern = one_key | one_hash | diagonal | high_bits | mixed

fn Pattern.record_at(self, n: u64) -> Record {
  match self {
    :one_key => Record { key: 1, hash: n }
    :one_hash => Record { key: n, hash: 0 }
    :diagonal => Record { key: n, hash: n }
    :high_bits => Record { key: n << 24, hash: n << 24 }
    :mixed => Record { key: splitmix.mix(n), hash: splitmix.mix(~n) }
  }
}

fn gave_up<Item>(listing: Listing<Item>, expected_size: Int) -> Bool fails WrongAnswer {
  match listing {
    :probably(items) if items.size == expected_size => false
    :gave_up => true
    else => fail WrongAnswer { about: "a list of {expected_size}" }
  }
}

// Returns the number of comparisons in which either list gave up.
fn count_give_ups(pattern: Pattern, allowance: Allowance, comparisons: Int) -> Int {
  var count = 0
  for round in 0..comparisons {
    var sides = List.filled(2, Tally.new(bucket_count: 1, allowance: allowance))
    for n in round * allowance..(round + 1) * allowance {
      sides[n % 2].add(pattern.record_at(u64(n)))
    }

    comparison = streamprint.compare(sides[0].summary(), sides[1].summary())
    key_count = if pattern is :one_key { 1 } else { allowance }
    if gave_up(comparison.records, allowance) | gave_up(comparison.keys, key_count) { count += 1 }
  }

  count
}

fn main() {
  scale = if Env.args() is [arg] { arg.to_int() else fail BadArgument {} } else { 1 }
  plan = [
    (1, 20_000),
    (2, 40_000),
    (3, 40_000),
    (10, 20_000),
    (100, 4000),
    (1600, 400),
    (100_000, 1),
  ]
  for (allowance, share) in plan {
    counts = parallel.map(Pattern.all, pattern => count_give_ups(pattern, allowance, share * scale))
    comparisons = counts.size * share * scale
    Console.print(
      "allowance {allowance}: {counts.sum()} of {comparisons.with_commas()} gave up {counts}"
    )
    if counts.sum() * 10_000 > comparisons { fail TooOften {} }
  }
}
