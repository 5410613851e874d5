// Which tallies may be joined, and what a join gives. key_limit.tests has the joins that pass a
// limit.

import streamprint { KeyLimit, Record, Tally, no_key_limit }
import ../test/helpers { doubled, numbered_tally, stream_of, tally_of }

const three_buckets = Tally.new(bucket_count: 3)

test "a stream has one summary, wherever it's cut" (chunks: List<List<Record>>) {
  start = Tally.new(bucket_count: 3, allowance: each(0, 2))
  var whole = copy start, forward = copy start, backward = copy start
  for chunk in chunks {
    for record in chunk { whole.add(record) }
    forward.join(tally_of(chunk, start))
  }

  for chunk in reverse chunks {
    var earlier = tally_of(chunk, start)
    earlier.join(backward)
    backward = earlier
  }

  expect forward.summary() == whole.summary()
  expect backward.summary() == whole.summary()
  expect whole.record_count() == chunks.sum(chunk => chunk.size)
}

test "tallies with different buckets aren't joined" {
  var tally = tally_of(stream_of([(1, 2)]), three_buckets)
  before = tally.summary()
  next = tally_of(stream_of([(3, 4)]), Tally.new(bucket_count: 4))
  expect tally.join(next) fails :different_bucket_counts
  expect tally.summary() == before
}

test "a join never drops the key order of one side" {
  tracks = each(false, true)
  var tally = Tally.new(bucket_count: 3, tracks_key_order: tracks)
  next = tally_of(stream_of([(3, 4)]), Tally.new(bucket_count: 3, tracks_key_order: not tracks))
  before = tally.summary()
  expect tally.join(next) fails :different_key_tracking
  expect tally.summary() == before
}

test "tallies with different allowances aren't joined" {
  (own, other) = each((10, 20), (20, 10), (0, 1), (1, 0))
  var tally = tally_of(stream_of([(1, 2)]), Tally.new(bucket_count: 3, allowance: own))
  next = tally_of(stream_of([(3, 4)]), Tally.new(bucket_count: 3, allowance: other))
  before = tally.encode()
  expect tally.join(next) fails :different_allowances(own, other)
  expect tally.encode() == before
}

test "tallies with different limits aren't joined, whether or not they've passed them" {
  // A refusal reports no limit as none.
  limits: (KeyLimit?, KeyLimit?) = each((5, 6), (6, 5), (5, none), (none, 5))
  (own, other) = limits
  var tally =
    numbered_tally(0, each(0, 2, 7), Tally.new(allowance: 10, key_limit: own else no_key_limit))
  next =
    numbered_tally(0, each(0, 2, 7), Tally.new(allowance: 10, key_limit: other else no_key_limit))
  before = tally.encode()
  expect tally.join(next) fails :different_key_limits(own, other)
  expect tally.encode() == before
}

test "a join is refused once the records can't be counted" {
  // Doubling and adding one, 63 times over, makes a stream of 2^63 - 1 records.
  record = Record { key: 1, hash: 2 }
  var tally = copy three_buckets
  for _ in 0..63 {
    tally.join(tally)
    tally.add(record)
  }

  before = tally.summary()
  expect before.record_count() == Int.max_value()
  expect tally.join(tally_of([record], three_buckets)) fails :too_many_records
  expect tally.summary() == before
}

test "a join reports the key limits after every other setting" {
  var tally = Tally.new(key_limit: 5)
  other_buckets = Tally.new(bucket_count: 4, allowance: 1, key_limit: 6)
  other_tracking = Tally.new(tracks_key_order: false, allowance: 1, key_limit: 6)
  expect tally.join(other_buckets) fails :different_bucket_counts
  expect tally.join(other_tracking) fails :different_key_tracking
  expect tally.join(Tally.new(allowance: 1, key_limit: 6)) fails :different_allowances(0, 1)
}

fn half_full(key_limit: KeyLimit) -> Tally {
  doubled(tally_of(stream_of([(1, 10)]), Tally.new(key_limit: key_limit)), times: 62)
}

test "a join reports the key limits before too many records" {
  var tally = half_full(key_limit: 5)
  expect tally.join(half_full(key_limit: 6)) fails :different_key_limits(5, 6)
  expect tally.join(half_full(key_limit: 5)) fails :too_many_records
  expect tally.record_count() == 1 << 62
}

test "a tally that was started without key order only joins one that has passed its limit" {
  ordered = stream_of([(1, 10), (1, 11), (2, 20), (3, 30)])
  swapped = stream_of([(1, 11), (1, 10), (2, 20), (3, 30)])
  untracked = Tally.new(tracks_key_order: false, allowance: 10)
  limited = Tally.new(allowance: 10, key_limit: 2)

  var tally = tally_of(ordered, untracked), past = tally_of(ordered, limited)
  var within = tally_of(ordered, Tally.new(allowance: 10, key_limit: 3))
  expect tally.join(within) fails :different_key_tracking
  expect within.join(tally) fails :different_key_tracking

  tally.join(tally_of(swapped, limited))
  past.join(tally_of(swapped, untracked))
  expect tally.encode() == tally_of(ordered + swapped, untracked).encode()
  expect past.summary() == tally.summary() and past.key_limit() == 2
}

test "a join keeps the settings of the tally that's joined into, so its grouping can matter" {
  past = tally_of(stream_of([(1, 10), (2, 20), (3, 30)]), Tally.new(key_limit: 2))
  plain = tally_of(stream_of([(4, 40)]), Tally.new(tracks_key_order: false))
  within = tally_of(stream_of([(5, 50)]), Tally.new(key_limit: 2))

  var tally = copy past
  tally.join(plain)
  tally.join(within)
  expect tally.record_count() == 5 and not tally.tracks_key_order() and tally.key_limit() == 2

  tally = plain
  tally.join(past)
  expect tally.record_count() == 4 and tally.key_limit() is none
  expect tally.join(within) fails :different_key_tracking
}

test "a tally that passed its limit joins as before once it's been sent as bytes" {
  start = Tally.new(key_limit: 2)
  var past = Tally.decode(tally_of(stream_of([(1, 10), (2, 20), (3, 30)]), start).encode())
  expect past.join(Tally.new(key_limit: Int.max_value())) fails :different_key_limits(2, none)

  var tally = tally_of(stream_of([(1, 11)]), start)
  tally.join(past)
  expect tally.record_count() == 4 and not tally.tracks_key_order() and tally.key_limit() == 2
}
