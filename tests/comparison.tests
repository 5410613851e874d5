// Findings that a simpler fingerprint would get wrong. model.tests tries ordinary streams.

import streamprint { DifferentBucketCounts, Record, Tally, compare }
import ../test/helpers { compared, stream_of }

test "a key's bucket depends on the number of buckets, and a tally starts with 256" {
  expect streamprint.bucket_of(1, 1024) == 213 and streamprint.bucket_of(1, 256) == 53
  lost = stream_of([(1, 10)])
  expect compared(lost, [], Tally.new(bucket_count: 1024)).contents == :differs([213])
  expect compared(lost, [], Tally.new()).contents == :differs([53])
}

test "opposite swaps in two keys of a bucket don't cancel out" {
  comparison = compared(
    stream_of([(1, 5), (1, 6), (2, 6), (2, 5)]),
    stream_of([(1, 6), (1, 5), (2, 5), (2, 6)]),
    Tally.new(bucket_count: 1),
  )
  expect comparison.key_order == :differs([0])
}

test "changes that would cancel out in a plain sum or xor are noticed" {
  expect compared(stream_of([(1, 1), (1, 4)]), stream_of([(1, 2), (1, 3)])).contents is :differs(_)
  expect compared(stream_of([(1, 7), (1, 7)]), stream_of([(1, 9), (1, 9)])).contents is :differs(_)
  expect compared(stream_of([(1, 5), (2, 6)]), stream_of([(1, 6), (2, 5)])).contents is :differs(_)
  expect compared(stream_of([(1, 0)]), stream_of([(1, (1 << 61) - 1)])).contents is :differs(_)
  expect compared(stream_of([(0, 0)]), []).contents is :differs(_)
}

// Any polynomial modulo 2^64 gives these two the same value.
test "a Thue-Morse sequence is told from its complement" {
  sequence = List.filled_by(2048, n => Record { key: 1, hash: u64(u64(n).count_ones() % 2) })
  comparison = compared(sequence, sequence.map(one => Record { ..one, hash: 1 - one.hash }))
  expect comparison.contents == :probably_same
  expect comparison.order is :differs(_)
}

test "summaries with different buckets aren't compared" {
  expect compare(
    Tally.new(bucket_count: 4).summary(),
    Tally.new(bucket_count: 8).summary(),
  ) fails DifferentBucketCounts { first: 4, second: 8 }
}
