// Sending tallies and summaries as bytes, and refusing those that were damaged on the way.

import streamprint { KeyLimit, Record, Summary, Tally, Unreadable, no_key_limit }
import ../test/helpers { numbered_tally, stream_of, tally_of }

test "tallies that were sent as bytes can be added to and joined" (
  a: List<Record>,
  b: List<Record>,
  tracks_key_order: Bool,
) {
  start = Tally.new(bucket_count: 2, tracks_key_order: tracks_key_order, allowance: each(0, 2))
  var received = Tally.decode(tally_of(a, start).encode())
  received.add_all(a)
  received.join(Tally.decode(tally_of(b, start).encode()))
  expect received.summary().encode() == tally_of(a + a + b, start).summary().encode()
}

test "a summary that was sent as bytes compares as it did" (
  a: List<Record>,
  b: List<Record>,
  tracks_key_order: Bool,
) {
  allowance = each(0, 2)
  start = Tally.new(bucket_count: 2, tracks_key_order: tracks_key_order, allowance: allowance)
  sent = tally_of(a, start).summary()
  received = Summary.decode(sent.encode())
  other =
    tally_of(each(a, b, a.reversed()), Tally.new(bucket_count: 2, allowance: allowance)).summary()
  expect received.record_count() == a.size and received.bucket_count() == 2
  expect received.allowance() == allowance
  expect streamprint.compare(received, other) == streamprint.compare(sent, other)
}

const sample = stream_of([(0, 10), (2, 20), (1, 30), (0, u64.max_value())])

// Returns every copy that has one bit flipped or its end cut off, and one with a byte added.
fn damaged_copies(encoded: [u8]) -> List<List<u8>> {
  var copies: List<List<u8>> = [concat([encoded, [u8(0)]])]
  for at in 0..encoded.size {
    copies.push(copy encoded[..at])
    for bit in 0..8 {
      var flipped = copy encoded
      flipped[at] ^= u8(1) << bit
      copies.push(flipped)
    }
  }

  copies
}

test "damage on the way is refused, and not reported as a difference" {
  start = Tally.new(bucket_count: 2, allowance: each(0, 1), key_limit: each(no_key_limit, 3))
  tally = tally_of(sample, start)
  for encoded in damaged_copies(tally.encode()) { expect Tally.decode(encoded) fails Unreadable {} }
  for encoded in damaged_copies(tally.summary().encode()) {
    expect Summary.decode(encoded) fails Unreadable {}
  }
}

test "a tally isn't read as a summary, or a summary as a tally" {
  start = Tally.new(
    bucket_count: 2,
    tracks_key_order: each(false, true),
    allowance: each(0, 1),
    key_limit: each(no_key_limit, 3),
  )
  tally = tally_of(sample, start)
  expect Summary.decode(tally.encode()) fails Unreadable {}
  expect Tally.decode(tally.summary().encode()) fails Unreadable {}
}

test "a summary stays small, however many keys there are" {
  expect numbered_tally(0, 20_000).summary().encode().size < 12_000
}

test "any key limit arrives as it was sent" (key_limit: KeyLimit) {
  limit = each(key_limit, no_key_limit - 1, no_key_limit)
  start = Tally.new(bucket_count: 2, allowance: each(0, 1), key_limit: limit)
  sent = tally_of(sample, start)
  received = Tally.decode(sent.encode())
  expect received.key_limit() == sent.key_limit() and received.summary() == sent.summary()
}
