import streamprint {
  Comparison, KeyLimit, Record, Summary, Surplus, Tally, Unreadable, no_key_limit,
}
import ../test/helpers { numbered_tally, stream_of, tally_of }

test "tallies that were sent as bytes can be added to and joined" (
  a: List<Record>,
  b: List<Record>,
  tracks_key_order: Bool,
) {
  start = Tally.new(bucket_count: 2, tracks_key_order: tracks_key_order, allowance: each(0, 2))
  var received = Tally.decode(tally_of(a, start).encode())
  received.add_all(a)
  received.join(Tally.decode(tally_of(b, start).encode()))
  expect received.summary().encode() == tally_of(a + a + b, start).summary().encode()
}

test "a summary that was sent as bytes compares as it did" (
  a: List<Record>,
  b: List<Record>,
  tracks_key_order: Bool,
) {
  allowance = each(0, 2)
  start = Tally.new(bucket_count: 2, tracks_key_order: tracks_key_order, allowance: allowance)
  sent = tally_of(a, start).summary()
  received = Summary.decode(sent.encode())
  other =
    tally_of(each(a, b, a.reversed()), Tally.new(bucket_count: 2, allowance: allowance)).summary()
  expect received.record_count() == a.size and received.bucket_count() == 2
  expect received.allowance() == allowance
  expect streamprint.compare(received, other) == streamprint.compare(sent, other)
}

const sample = stream_of([(0, 10), (2, 20), (1, 30), (0, u64.max_value())])

// Returns every copy that has one bit flipped or its end cut off, and one with a byte added.
fn damaged_copies(encoded: [u8]) -> List<List<u8>> {
  var copies: List<List<u8>> = [concat([encoded, [u8(0)]])]
  for at in 0..encoded.size {
    copies.push(copy encoded[..at])
    for bit in 0..8 {
      var flipped = copy encoded
      flipped[at] ^= u8(1) << bit
      copies.push(flipped)
    }
  }

  copies
}

test "damage on the way is refused, and not reported as a difference" {
  start = Tally.new(bucket_count: 2, allowance: each(0, 1), key_limit: each(no_key_limit, 3))
  tally = tally_of(sample, start)
  for encoded in damaged_copies(tally.encode()) { expect Tally.decode(encoded) fails Unreadable {} }
  for encoded in damaged_copies(tally.summary().encode()) {
    expect Summary.decode(encoded) fails Unreadable {}
  }
}

test "a tally isn't read as a summary, or a summary as a tally" {
  start = Tally.new(
    bucket_count: 2,
    tracks_key_order: each(false, true),
    allowance: each(0, 1),
    key_limit: each(no_key_limit, 3),
  )
  tally = tally_of(sample, start)
  expect Summary.decode(tally.encode()) fails Unreadable {}
  expect Tally.decode(tally.summary().encode()) fails Unreadable {}
}

test "a summary stays small, however many keys there are" {
  expect numbered_tally(0, 20_000).summary().encode().size < 12_000
}

const first_settings = Tally.new(bucket_count: 2)
const first_tally: [u8] = embed "golden/tally.bin"
const first_summary: [u8] = embed "golden/summary.bin"

test "what the first version saved still matches its stream" {
  saved = each(Summary.decode(first_summary), Tally.decode(first_tally).summary())
  expect streamprint.compare(saved, tally_of(sample, first_settings).summary())
    == Comparison { contents: :probably_same, key_order: :probably_same, order: :probably_same }
}

test "without an allowance, the bytes are the first version's" {
  expect tally_of(sample, first_settings).encode() == first_tally
  expect tally_of(sample, first_settings).summary().encode() == first_summary
  expect Tally.decode(first_tally).allowance() == 0
  expect Summary.decode(first_summary).allowance() == 0
}

const sketched_settings = Tally.new(bucket_count: 2, allowance: 1)
const sketched_tally: [u8] = embed "golden/sketched_tally.bin"
const sketched_summary: [u8] = embed "golden/sketched_summary.bin"

test "what the first version with allowances saved still names a lost record" {
  saved = each(Summary.decode(sketched_summary), Tally.decode(sketched_tally).summary())
  comparison = streamprint.compare(saved, tally_of(sample[1..], sketched_settings).summary())
  expect comparison.records == :probably([Surplus { record: sample[0], side: :first, copies: 1 }])
  expect comparison.keys == :probably([0])
}

test "without a key limit, the bytes are those of the version before limits" {
  expect tally_of(sample, sketched_settings).encode() == sketched_tally
  expect tally_of(sample, sketched_settings).summary().encode() == sketched_summary
  expect Tally.decode(each(first_tally, sketched_tally)).key_limit() is none
}

test "a program can choose between a limit and none as it runs" {
  is_limited = each(false, true)
  start = Tally.new(bucket_count: 2, key_limit: if is_limited { 2 } else { no_key_limit })
  tally = tally_of(sample, start)
  expect tally.tracks_key_order() == not is_limited
  expect (tally.encode() == first_tally) == not is_limited
}

test "a key limit is saved as a number, ahead of the bytes that there would be without it" {
  allowance = each(0, 1)
  plain = tally_of(sample, Tally.new(bucket_count: 2, allowance: allowance)).encode()
  start = Tally.new(bucket_count: 2, allowance: allowance, key_limit: 300)
  limited = tally_of(sample, start).encode()
  expect limited[..limited.size - 8] == concat([[u8(25), 44, 1], plain[..plain.size - 8]])
}

test "any key limit arrives as it was sent" (key_limit: KeyLimit) {
  limit = each(key_limit, no_key_limit - 1, no_key_limit)
  start = Tally.new(bucket_count: 2, allowance: each(0, 1), key_limit: limit)
  sent = tally_of(sample, start)
  received = Tally.decode(sent.encode())
  expect received.key_limit() == sent.key_limit() and received.summary() == sent.summary()
}
