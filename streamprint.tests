fn tally_of(stream: [Record], bucket_count: BucketCount = 3) -> Tally {
  var tally = Tally.new(bucket_count)
  tally.add_all(stream)
  tally
}

test "a stream has one summary, wherever it's cut" (chunks: List<List<Record>>) {
  var whole = Tally.new(3), forward = Tally.new(3), backward = Tally.new(3)
  for chunk in chunks {
    for record in chunk { whole.add(record) }
    forward.join(tally_of(chunk))
  }

  for chunk in reverse chunks {
    var earlier = tally_of(chunk)
    earlier.join(backward)
    backward = earlier
  }

  expect forward.summary() == whole.summary()
  expect backward.summary() == whole.summary()
  expect whole.record_count() == chunks.sum(chunk => chunk.size)
}

test "tallies with different buckets aren't joined" {
  var tally = tally_of([Record { key: 1, hash: 2 }])
  before = tally.summary()
  expect tally.join(tally_of([Record { key: 3, hash: 4 }], 4)) fails :different_bucket_counts
  expect tally.summary() == before
}

test "a join never drops the key order of one side" {
  tracks = each(false, true)
  var tally = Tally.new(3, tracks), next = Tally.new(3, not tracks)
  next.add(Record { key: 3, hash: 4 })
  before = tally.summary()
  expect tally.join(next) fails :different_key_tracking
  expect tally.summary() == before
}

test "a long batch is the same as its records one by one" {
  stream = List.filled_by(1000, n => Record { key: u64(n * n % 301), hash: u64(n) })
  var tally = Tally.new(3)
  for record in stream { tally.add(record) }
  expect tally_of(stream).summary() == tally.summary()
}

test "a join is refused once the records can't be counted" {
  // Doubling and adding one, 63 times over, makes a stream of 2^63 - 1 records.
  record = Record { key: 1, hash: 2 }
  var tally = Tally.new(3)
  for _ in 0..63 {
    tally.join(tally)
    tally.add(record)
  }

  before = tally.summary()
  expect before.record_count() == Int.max_value()
  expect tally.join(tally_of([record])) fails :too_many_records
  expect tally.summary() == before
}
