// The bytes in these tests have good checksums, but nothing that `encode` could have written.

import ./test/helpers { stream_of, tally_of }

fn counting(count: Count) -> Polynomial { Polynomial { count, value: 5 } }

fn decode_tally(total: Count, bucket_counts: [Count], keys: [(u64, Count)]) -> Tally {
  saved = SavedTally {
    order: counting(total),
    buckets: bucket_counts.map(count => Bucket { order: counting(count) }),
    keys: keys.map(((key, count)) => Slot { key, order: counting(count) }),
  }

  Tally.decode(with_checksum(bytes.encode(saved), tally_seed))
}

test "a tally whose counts don't add up is refused" {
  most = Int.max_value()
  expect decode_tally(3, [1, 2], [(7, 2), (8, 1)]).record_count() == 3
  expect decode_tally(0, [], []) fails Unreadable {}
  expect decode_tally(3, [1, 1], [(7, 3)]) fails Unreadable {}
  expect decode_tally(3, [3], [(7, 2)]) fails Unreadable {}
  expect decode_tally(3, [3], [(7, 2), (7, 1)]) fails Unreadable {}
  expect decode_tally(3, [3], [(7, 3), (8, 0)]) fails Unreadable {}
  expect decode_tally(0, [most, most, 2], []) fails Unreadable {}
  expect decode_tally(0, [0], [(7, most), (7, most), (8, 2)]) fails Unreadable {}
}

test "a summary whose parts don't fit together is refused" {
  saved = each(
    SavedSummary { order: counting(0), buckets: [], key_order: none },
    SavedSummary { order: counting(1), buckets: [Bucket {}], key_order: none },
    SavedSummary { order: counting(0), buckets: [Bucket {}], key_order: [0, 0] },
  )

  expect Summary.decode(with_checksum(bytes.encode(saved), summary_seed)) fails Unreadable {}
}

// A sketch's fields, without its rules.
data LooseCell { copies: Int }
data LooseSketch is Bytes { allowance: Int, cells: List<LooseCell> }

fn decode_sketched_tally(allowance: Int, cell_count: Size, extra: [u8] = []) -> Tally {
  saved = SavedTally { order: Polynomial {}, buckets: [Bucket {}], keys: none }
  sketch = LooseSketch { allowance, cells: List.filled(cell_count, LooseCell { copies: 0 }) }
  Tally.decode(
    with_checksum(concat([bytes.encode(saved), bytes.encode(sketch), extra]), tally_seed)
  )
}

test "a sketch that doesn't fit its allowance is refused" {
  expect decode_sketched_tally(1, 64).allowance() == 1
  expect decode_sketched_tally(1, 64, [0]) fails Unreadable {}
  expect decode_sketched_tally(1, each(0, 60, 63, 65)) fails Unreadable {}
  expect decode_sketched_tally(each(-1, 0, 2, 100_001), each(0, 64)) fails Unreadable {}
}

fn decode_limited_tally(key_limits: [Int]) -> Tally {
  two_keys = tally_of(stream_of([(1, 0), (2, 0)]), Tally.new(bucket_count: 3)).encode()
  start = key_limits.flat_map(limit => bytes.encode(limit))
  Tally.decode(with_checksum(start + without_checksum(two_keys, tally_seed), tally_seed))
}

test "a key limit that's below 1, below the tally's keys, repeated or alone is refused" {
  expect decode_limited_tally([2]).key_limit() == 2
  expect decode_limited_tally([each(-1, 0, 1)]) fails Unreadable {}
  expect decode_limited_tally([2, 2]) fails Unreadable {}
  expect Tally.decode(with_checksum(bytes.encode(2), tally_seed)) fails Unreadable {}
}

test "a tally that was saved with a limit of 2^63 - 1 opens with none, and still joins its like" {
  var tally = decode_limited_tally([Int.max_value()])
  expect tally.key_limit() is none
  tally.join(Tally.new(bucket_count: 3, key_limit: Int.max_value()))
  expect tally.tracks_key_order() and tally.record_count() == 2
}

test "a good checksum on bytes of another shape is refused" {
  body = bytes.encode("not a fingerprint")
  expect Tally.decode(with_checksum(body, tally_seed)) fails Unreadable {}
  expect Summary.decode(with_checksum(body, summary_seed)) fails Unreadable {}
}

data LooseSketches is Bytes { records: Sketch, keys: Sketch? }

fn decode_sketched_summary(key_order: List<Residue>?, keys: Sketch?) -> Summary {
  saved = SavedSummary { order: Polynomial {}, buckets: [Bucket {}], key_order }
  body = bytes.encode(saved) + bytes.encode(LooseSketches { records: Sketch.new(1), keys })
  Summary.decode(with_checksum(body, summary_seed))
}

test "a sketch of keys that doesn't fit its summary is refused" {
  expect decode_sketched_summary([0], Sketch.new(1)).allowance() == 1
  expect decode_sketched_summary([0], Sketch.new(2)) fails Unreadable {}
  expect decode_sketched_summary([0], none) fails Unreadable {}
  expect decode_sketched_summary(none, Sketch.new(1)) fails Unreadable {}
}
