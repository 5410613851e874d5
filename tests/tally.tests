// Starting a tally, and adding records to it.

import streamprint { Allowance, Record, Tally, bucket_of, compare }
import ../test/helpers { tally_of }

const three_buckets = Tally.new(bucket_count: 3)

test "an allowance is from 0 to 100,000" {
  expect Allowance.of(-1) is none and Allowance.of(100_001) is none
  expect Tally.new().allowance() == 0 and Tally.new().summary().allowance() == 0
  expect Tally.new(allowance: 100_000).summary().allowance() == 100_000
}

test "a long batch is the same as its records one by one" {
  stream = List.filled_by(1000, n => Record { key: u64(n * n % 301), hash: u64(n) })
  var tally = copy three_buckets
  for record in stream { tally.add(record) }
  expect tally_of(stream, three_buckets).summary() == tally.summary()
}

test "a tally can be filled to its last record, and then saved and compared" {
  record = Record { key: 1, hash: 2 }
  var tally = tally_of([record], three_buckets)
  for _ in 0..62 {
    tally.join(tally)
    tally.add_all([record])
  }

  tally.add_all([])
  tally.join(three_buckets)
  received = Tally.decode(tally.encode()).summary()
  expect received.record_count() == Int.max_value() and received == tally.summary()
  expect compare(received, three_buckets.summary()).contents == :differs([bucket_of(1, 3)])
}
