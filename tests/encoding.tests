import streamprint {
  Allowance, Comparison, KeyLimit, Record, Summary, Surplus, Tally, Unreadable, no_key_limit,
}

fn tally_of(
  stream: [Record],
  tracks_key_order: Bool = true,
  allowance: Allowance = 0,
  key_limit: KeyLimit = no_key_limit,
) -> Tally {
  var tally = Tally.new(2, tracks_key_order, allowance, key_limit)
  tally.add_all(stream)
  tally
}

test "tallies that were sent as bytes can be added to and joined" (
  a: List<Record>,
  b: List<Record>,
  tracks_key_order: Bool,
) {
  allowance = each(0, 2)
  var received = Tally.decode(tally_of(a, tracks_key_order, allowance).encode())
  received.add_all(a)
  received.join(Tally.decode(tally_of(b, tracks_key_order, allowance).encode()))
  expect received.summary().encode()
    == tally_of(a + a + b, tracks_key_order, allowance).summary().encode()
}

test "a summary that was sent as bytes compares as it did" (
  a: List<Record>,
  b: List<Record>,
  tracks_key_order: Bool,
) {
  allowance = each(0, 2)
  sent = tally_of(a, tracks_key_order, allowance).summary()
  received = Summary.decode(sent.encode())
  other = tally_of(each(a, b, a.reversed()), allowance: allowance).summary()
  expect received.record_count() == a.size and received.bucket_count() == 2
  expect received.allowance() == allowance
  expect streamprint.compare(received, other) == streamprint.compare(sent, other)
}

fn sample() -> List<Record> {
  [
    Record { key: 0, hash: 10 },
    Record { key: 2, hash: 20 },
    Record { key: 1, hash: 30 },
    Record { key: 0, hash: u64.max_value() },
  ]
}

// Returns every copy that has one bit flipped or its end cut off, and one with a byte added.
fn damaged_copies(encoded: [u8]) -> List<List<u8>> {
  var copies: List<List<u8>> = [concat([encoded, [u8(0)]])]
  for at in 0..encoded.size {
    copies.push(copy encoded[..at])
    for bit in 0..8 {
      var flipped = copy encoded
      flipped[at] ^= u8(1) << bit
      copies.push(flipped)
    }
  }

  copies
}

test "damage on the way is refused, and not reported as a difference" {
  tally = tally_of(sample(), allowance: each(0, 1), key_limit: each(no_key_limit, 3))
  for encoded in damaged_copies(tally.encode()) { expect Tally.decode(encoded) fails Unreadable {} }
  for encoded in damaged_copies(tally.summary().encode()) {
    expect Summary.decode(encoded) fails Unreadable {}
  }
}

test "a tally isn't read as a summary, or a summary as a tally" {
  tally = tally_of(sample(), each(false, true), each(0, 1), each(no_key_limit, 3))
  expect Summary.decode(tally.encode()) fails Unreadable {}
  expect Tally.decode(tally.summary().encode()) fails Unreadable {}
}

test "a summary stays small, however many keys there are" {
  var tally = Tally.new()
  for n in 0..20_000 { tally.add(Record { key: u64(n), hash: 0 }) }
  expect tally.summary().encode().size < 12_000
}

const first_tally: [u8] = embed "golden/tally.bin"
const first_summary: [u8] = embed "golden/summary.bin"

test "what the first version saved still matches its stream" {
  saved = each(Summary.decode(first_summary), Tally.decode(first_tally).summary())
  expect streamprint.compare(saved, tally_of(sample()).summary())
    == Comparison { contents: :probably_same, key_order: :probably_same, order: :probably_same }
}

test "without an allowance, the bytes are the first version's" {
  expect tally_of(sample()).encode() == first_tally
  expect tally_of(sample()).summary().encode() == first_summary
  expect Tally.decode(first_tally).allowance() == 0
  expect Summary.decode(first_summary).allowance() == 0
}

const sketched_tally: [u8] = embed "golden/sketched_tally.bin"
const sketched_summary: [u8] = embed "golden/sketched_summary.bin"

test "what the first version with allowances saved still names a lost record" {
  saved = each(Summary.decode(sketched_summary), Tally.decode(sketched_tally).summary())
  comparison = streamprint.compare(saved, tally_of(sample()[1..], allowance: 1).summary())
  expect comparison.records == :probably([Surplus { record: sample()[0], side: :first, copies: 1 }])
  expect comparison.keys == :probably([0])
}

test "without a key limit, the bytes are those of the version before limits" {
  expect tally_of(sample(), allowance: 1).encode() == sketched_tally
  expect tally_of(sample(), allowance: 1).summary().encode() == sketched_summary
  expect Tally.decode(each(first_tally, sketched_tally)).key_limit() is none
}

test "a program can choose between a limit and none as it runs" {
  is_limited = each(false, true)
  tally = tally_of(sample(), key_limit: if is_limited { 2 } else { no_key_limit })
  expect tally.tracks_key_order() == not is_limited
  expect (tally.encode() == first_tally) == not is_limited
}

test "a key limit is saved as a number, ahead of the bytes that there would be without it" {
  allowance = each(0, 1)
  plain = tally_of(sample(), allowance: allowance).encode()
  limited = tally_of(sample(), allowance: allowance, key_limit: 300).encode()
  expect limited[..limited.size - 8] == concat([[u8(25), 44, 1], plain[..plain.size - 8]])
}

test "any key limit arrives as it was sent" (key_limit: KeyLimit) {
  limit = each(key_limit, no_key_limit - 1, no_key_limit)
  sent = tally_of(sample(), allowance: each(0, 1), key_limit: limit)
  received = Tally.decode(sent.encode())
  expect received.key_limit() == sent.key_limit() and received.summary() == sent.summary()
}
