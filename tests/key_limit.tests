// What a key limit does, in the cases that it was asked for with, and where it meets a join.

import streamprint { KeyLimit, Record, Surplus, Tally, compare, no_key_limit }

fn tally_of(pairs: [(u64, u64)], key_limit: KeyLimit?, tracks_key_order: Bool = true) -> Tally {
  var tally = Tally.new(256, tracks_key_order, 10, key_limit else no_key_limit)
  tally.add_all(pairs.map(((key, hash)) => Record { key, hash }))
  tally
}

fn untracked(pairs: [(u64, u64)]) -> Tally { tally_of(pairs, none, tracks_key_order: false) }

const ordered: List<(u64, u64)> = [(1, 10), (1, 11), (2, 20), (3, 30)]
const swapped: List<(u64, u64)> = [(1, 11), (1, 10), (2, 20), (3, 30)]

test "a key limit is 1 or more, and there's none by default" {
  expect KeyLimit.of(0) is none and KeyLimit.of(-1) is none
  expect Tally.new().key_limit() is none
  limit = each(1, Int.max_value() - 1)
  expect Tally.new(key_limit: limit).key_limit() == limit
}

test "the largest limit counts as none, and leaves no trace in the bytes" {
  records = [u64(1), 2, 3].map(key => Record { key, hash: 10 * key })
  var limited = Tally.new(key_limit: 2), plain = Tally.new()
  var unlimited = Tally.new(key_limit: each(no_key_limit, Int.max_value()))
  limited.add_all(records)
  plain.add_all(records)
  unlimited.add_all(records)
  expect not limited.tracks_key_order() and unlimited.tracks_key_order()
  expect unlimited.key_limit() is none and unlimited.encode() == plain.encode()
}

test "at its limit, a tally has the summary that it would have with none" {
  (first, second) = (tally_of(ordered, 3), tally_of(swapped, 3))
  expect first.tracks_key_order() and second.tracks_key_order()

  comparison = compare(first.summary(), second.summary())
  expect "{comparison}".starts_with("key order differs in bucket 53; contents probably match")
  expect comparison.keys == :probably([1])
  expect first.summary().encode() == tally_of(ordered, none).summary().encode()
  expect second.summary().encode() == tally_of(swapped, none).summary().encode()
}

test "the record that brings one key too many still counts" {
  pairs = each(ordered, swapped)
  var tally = tally_of(pairs[..3], 2)
  expect tally.tracks_key_order()
  tally.add(Record { key: 3, hash: 30 })
  expect not tally.tracks_key_order() and tally.record_count() == 4 and tally.key_limit() == 2
  expect tally.summary().encode() == untracked(pairs).summary().encode()
}

test "past the limit, a swap only shows in the order" {
  comparison = compare(tally_of(ordered, 2).summary(), tally_of(swapped, 2).summary())
  expect comparison.key_order is none
  expect "{comparison}"
    == "order differs in bucket 53; contents probably match; key order wasn't checked"
  expect comparison.records == :probably([]) and comparison.keys == :not_kept
}

// Compares a stream of 100,000 keys with a copy that four workers split by key.
fn text_for_split_copy(key_limit: KeyLimit, has_swap: Bool) -> Text {
  var stream = List.filled_by(300_000, n => Record { key: u64(n % 100_000), hash: u64(n) })
  var source = Tally.new(key_limit: key_limit), copied = Tally.new(key_limit: key_limit)
  source.add_all(stream)

  if has_swap { stream.swap(7, 100_007) }
  for worker in 0..4 {
    var tally = Tally.new(key_limit: key_limit)
    tally.add_all(stream.filter(record => record.key % 4 == u64(worker)))
    copied.join(tally)
  }

  "{compare(source.summary(), copied.summary())}"
}

test "workers that split by key are told when their limit leaves key order unchecked" {
  expect text_for_split_copy(100_000, has_swap: true)
    == "key order differs in bucket 1; contents probably match"
  expect text_for_split_copy(99_999, has_swap: each(false, true))
    == "order differs in buckets 0, 1, 2, 3, 4, 5, 6, 7, 8, 9 and 246 more; "
      + "contents probably match; key order wasn't checked"
}

test "a limit counts keys and not records, and key order never comes back" {
  var tally = tally_of([], 1), batched = tally_of([], 1)
  repeated = List.filled_by(1_000_000, n => Record { key: 7, hash: u64(n) })
  for record in repeated { tally.add(record) }
  expect tally.tracks_key_order()

  last = [Record { key: 8, hash: 0 }, Record { key: 7, hash: 0 }]
  for record in last {
    tally.add(record)
    expect not tally.tracks_key_order()
  }

  batched.add_all(repeated + last)
  expect batched.summary().encode() == tally.summary().encode()
}

test "a lost record is named when only one side has passed its limit" {
  first = tally_of([(1, 10), (2, 20), (3, 30)], 2)
  second = tally_of([(1, 10), (3, 30)], each(some(2), none))
  expect not first.tracks_key_order() and second.tracks_key_order()

  comparison = compare(first.summary(), second.summary())
  expect comparison.contents == :differs([144]) and comparison.key_order is none
  expect comparison.records
    == :probably([Surplus { record: Record { key: 2, hash: 20 }, side: :first, copies: 1 }])
  expect comparison.keys == :not_kept
}

test "a tally that's sent as bytes keeps its limit" {
  var tally = Tally.decode(tally_of([(1, 10), (2, 20)], 2).encode())
  expect tally.tracks_key_order()
  tally.add(Record { key: 2, hash: 21 })
  expect tally.tracks_key_order()
  tally.add(Record { key: 3, hash: 30 })
  expect not tally.tracks_key_order()

  received = Tally.decode(tally.encode())
  expect not received.tracks_key_order() and received.key_limit() == 2
}

test "a tally that's started without key order ignores its limit" {
  var tally = tally_of(ordered, 2, tracks_key_order: false)
  expect tally.key_limit() is none and tally.encode() == untracked(ordered).encode()
  tally.join(tally_of(swapped, each(some(2), 6, none), tracks_key_order: false))
  expect tally.encode() == untracked(ordered + swapped).encode()
}

test "tallies with different limits aren't joined, whether or not they've passed them" {
  limits: (KeyLimit?, KeyLimit?) = each((5, 6), (6, 5), (5, none), (none, 5))
  (own, other) = limits
  many = List.filled_by(7, n => (u64(n), u64(0)))
  var tally = tally_of(many[..each(0, 2, 7)], own)
  before = tally.encode()
  expect tally.join(tally_of(many[..each(0, 2, 7)], other)) fails :different_key_limits(own, other)
  expect tally.encode() == before
}

test "a join reports the key limits after every other setting" {
  var tally = Tally.new(3, key_limit: 5)
  expect tally.join(Tally.new(4, true, 1, 6)) fails :different_bucket_counts
  expect tally.join(Tally.new(3, false, 1, 6)) fails :different_key_tracking
  expect tally.join(Tally.new(3, true, 1, 6)) fails :different_allowances(0, 1)
}

test "a join counts a key once if both sides have it" {
  limit = each(3, 5)
  var tally = tally_of([(1, 10), (2, 20)], limit)
  tally.join(tally_of([(2, 21), (3, 30)], limit))
  expect tally.tracks_key_order()
  expect tally.summary() == tally_of([(1, 10), (2, 20), (2, 21), (3, 30)], none).summary()
}

test "a stream that passes its limit has one summary, wherever it's cut" {
  pairs = ordered + swapped
  cut = each(0..=pairs.size)
  var tally = tally_of(pairs[..cut], 2)
  tally.join(tally_of(pairs[cut..], 2))
  expect not tally.tracks_key_order()
  expect tally.summary().encode() == untracked(pairs).summary().encode()
}

test "two chunks that are each within the limit can pass it between them" {
  cut = each(2, 3)
  var tally = tally_of(ordered[..cut], 2)
  next = tally_of(ordered[cut..], 2)
  expect tally.tracks_key_order() and next.tracks_key_order()
  tally.join(next)
  expect tally.summary().encode() == untracked(ordered).summary().encode()
}

test "a tally that was started without key order only joins one that has passed its limit" {
  var tally = untracked(ordered), within = tally_of(ordered, 3), past = tally_of(ordered, 2)
  expect tally.join(within) fails :different_key_tracking
  expect within.join(tally) fails :different_key_tracking

  tally.join(tally_of(swapped, 2))
  past.join(untracked(swapped))
  expect tally.encode() == untracked(ordered + swapped).encode()
  expect past.summary() == tally.summary() and past.key_limit() == 2
}

test "a join keeps the settings of the tally that's joined into, so its grouping can matter" {
  past = tally_of([(1, 10), (2, 20), (3, 30)], 2)
  (plain, within) = (untracked([(4, 40)]), tally_of([(5, 50)], 2))

  var tally = copy past
  tally.join(plain)
  tally.join(within)
  expect tally.record_count() == 5 and not tally.tracks_key_order() and tally.key_limit() == 2

  tally = plain
  tally.join(past)
  expect tally.record_count() == 4 and tally.key_limit() is none
  expect tally.join(within) fails :different_key_tracking
}

test "a tally that passed its limit joins as before once it's been sent as bytes" {
  var past = Tally.decode(tally_of([(1, 10), (2, 20), (3, 30)], 2).encode())
  expect past.join(tally_of([], Int.max_value())) fails :different_key_limits(2, none)

  var tally = tally_of([(1, 11)], 2)
  tally.join(past)
  expect tally.record_count() == 4 and not tally.tracks_key_order() and tally.key_limit() == 2
}

fn half_full(key_limit: KeyLimit) -> Tally {
  var tally = tally_of([(1, 10)], key_limit)
  for _ in 0..62 { tally.join(tally) }
  tally
}

test "a join reports the key limits before too many records" {
  var tally = half_full(key_limit: 5)
  expect tally.join(half_full(key_limit: 6)) fails :different_key_limits(5, 6)
  expect tally.join(half_full(key_limit: 5)) fails :too_many_records
  expect tally.record_count() == 1 << 62
}
