// When a key limit is passed, and what a tally and a comparison are like on each side of it.

import streamprint { KeyLimit, Record, Surplus, Tally, compare, no_key_limit }
import ../test/helpers { compared, stream_of, tally_of }

// These tallies have an allowance, so that the lists are checked too.
fn limited(key_limit: KeyLimit) -> Tally { Tally.new(allowance: 10, key_limit: key_limit) }

const untracked = Tally.new(tracks_key_order: false, allowance: 10)

const ordered = stream_of([(1, 10), (1, 11), (2, 20), (3, 30)])
const swapped = stream_of([(1, 11), (1, 10), (2, 20), (3, 30)])

test "a key limit is 1 or more, and there's none by default" {
  expect KeyLimit.of(0) is none and KeyLimit.of(-1) is none
  expect Tally.new().key_limit() is none
  limit = each(1, Int.max_value() - 1)
  expect Tally.new(key_limit: limit).key_limit() == limit
}

test "the largest limit counts as none, and leaves no trace in the bytes" {
  stream = stream_of([(1, 10), (2, 20), (3, 30)])
  unlimited = tally_of(stream, Tally.new(key_limit: each(no_key_limit, Int.max_value())))
  expect not tally_of(stream, Tally.new(key_limit: 2)).tracks_key_order()
  expect unlimited.tracks_key_order()
  expect unlimited.key_limit() is none and unlimited.encode() == tally_of(stream).encode()
}

test "at its limit, a tally has the summary that it would have with none" {
  (first, second) = (tally_of(ordered, limited(3)), tally_of(swapped, limited(3)))
  expect first.tracks_key_order() and second.tracks_key_order()

  comparison = compare(first.summary(), second.summary())
  expect comparison.contents == :probably_same and comparison.key_order == :differs([53])
  expect comparison.keys == :probably([1])
  expect first.summary().encode() == tally_of(ordered, limited(no_key_limit)).summary().encode()
  expect second.summary().encode() == tally_of(swapped, limited(no_key_limit)).summary().encode()
}

test "the record that brings one key too many still counts" {
  stream = each(ordered, swapped)
  var tally = tally_of(stream[..3], limited(2))
  expect tally.tracks_key_order()
  tally.add(Record { key: 3, hash: 30 })
  expect not tally.tracks_key_order() and tally.record_count() == 4 and tally.key_limit() == 2
  expect tally.summary().encode() == tally_of(stream, untracked).summary().encode()
}

test "past the limit, a swap only shows in the order" {
  comparison = compared(ordered, swapped, limited(2))
  expect comparison.contents == :probably_same and comparison.key_order is none
  expect comparison.order == :differs([53])
  expect comparison.records == :probably([]) and comparison.keys == :not_kept
}

test "a limit counts keys and not records, and key order never comes back" {
  var tally = limited(1), batched = limited(1)
  repeated = List.filled_by(1_000_000, n => Record { key: 7, hash: u64(n) })
  for record in repeated { tally.add(record) }
  expect tally.tracks_key_order()

  last = [Record { key: 8, hash: 0 }, Record { key: 7, hash: 0 }]
  for record in last {
    tally.add(record)
    expect not tally.tracks_key_order()
  }

  batched.add_all(repeated + last)
  expect batched.summary().encode() == tally.summary().encode()
}

test "a lost record is named when only one side has passed its limit" {
  first = tally_of(stream_of([(1, 10), (2, 20), (3, 30)]), limited(2))
  second = tally_of(stream_of([(1, 10), (3, 30)]), limited(each(2, no_key_limit)))
  expect not first.tracks_key_order() and second.tracks_key_order()

  comparison = compare(first.summary(), second.summary())
  expect comparison.contents == :differs([144]) and comparison.key_order is none
  expect comparison.records
    == :probably([Surplus { record: Record { key: 2, hash: 20 }, side: :first, copies: 1 }])
  expect comparison.keys == :not_kept
}

test "a tally that's sent as bytes keeps its limit" {
  var tally = Tally.decode(tally_of(stream_of([(1, 10), (2, 20)]), limited(2)).encode())
  expect tally.tracks_key_order()
  tally.add(Record { key: 2, hash: 21 })
  expect tally.tracks_key_order()
  tally.add(Record { key: 3, hash: 30 })
  expect not tally.tracks_key_order()

  received = Tally.decode(tally.encode())
  expect not received.tracks_key_order() and received.key_limit() == 2
}

test "a tally that's started without key order ignores its limit" {
  var tally = tally_of(ordered, Tally.new(tracks_key_order: false, allowance: 10, key_limit: 2))
  expect tally.key_limit() is none and tally.encode() == tally_of(ordered, untracked).encode()
  start = Tally.new(tracks_key_order: false, allowance: 10, key_limit: each(2, 6, no_key_limit))
  tally.join(tally_of(swapped, start))
  expect tally.encode() == tally_of(ordered + swapped, untracked).encode()
}

test "a join counts a key once if both sides have it" {
  limit = each(3, 5)
  var tally = tally_of(stream_of([(1, 10), (2, 20)]), limited(limit))
  tally.join(tally_of(stream_of([(2, 21), (3, 30)]), limited(limit)))
  expect tally.tracks_key_order()
  expect tally.summary()
    == tally_of(stream_of([(1, 10), (2, 20), (2, 21), (3, 30)]), limited(no_key_limit)).summary()
}

test "a stream that passes its limit has one summary, wherever it's cut" {
  stream = ordered + swapped
  cut = each(0..=stream.size)
  var tally = tally_of(stream[..cut], limited(2))
  tally.join(tally_of(stream[cut..], limited(2)))
  expect not tally.tracks_key_order()
  expect tally.summary().encode() == tally_of(stream, untracked).summary().encode()
}

test "two chunks that are each within the limit can pass it between them" {
  cut = each(2, 3)
  var tally = tally_of(ordered[..cut], limited(2))
  next = tally_of(ordered[cut..], limited(2))
  expect tally.tracks_key_order() and next.tracks_key_order()
  tally.join(next)
  expect tally.summary().encode() == tally_of(ordered, untracked).summary().encode()
}
