import streamprint { DifferentBucketCounts, Record, Tally, compare }
import ../test/helpers { compared, stream_of, tally_of }

test "a match is only called probable" {
  expect "{compared([], [])}" == "contents and order probably match"
  expect "{compared(stream_of([(1, 5), (2, 6)]), stream_of([(1, 5), (2, 6)]))}"
    == "contents and order probably match"
}

test "a lost record's bucket is named" {
  expect "{compared(stream_of([(1, 5), (2, 6)]), stream_of([(1, 5)]))}"
    == "contents differ in bucket {streamprint.bucket_of(2, 256)}"
}

test "a key's bucket depends on the number of buckets, and a tally starts with 256" {
  expect streamprint.bucket_of(1, 1024) == 213 and streamprint.bucket_of(1, 256) == 53
  expect "{compared(stream_of([(1, 10)]), [], Tally.new(bucket_count: 1024))}"
    == "contents differ in bucket 213"
  expect "{compared(stream_of([(1, 10)]), [], Tally.new())}" == "contents differ in bucket 53"
}

test "a swap within a key changes the key order" {
  expect "{compared(stream_of([(1, 5), (1, 6)]), stream_of([(1, 6), (1, 5)]))}"
    == "key order differs in bucket {streamprint.bucket_of(1, 256)}; contents probably match"
}

test "a swap of two keys doesn't, even in one bucket" {
  expect "{compared(stream_of([(1, 5), (2, 6)]), stream_of([(2, 6), (1, 5)]), Tally.new(bucket_count: each(1, 256)))}"
    == "order differs; contents and key order probably match"
}

test "opposite swaps in two keys of a bucket don't cancel out" {
  comparison = compared(
    stream_of([(1, 5), (1, 6), (2, 6), (2, 5)]),
    stream_of([(1, 6), (1, 5), (2, 5), (2, 6)]),
    Tally.new(bucket_count: 1),
  )
  expect comparison.key_order == :differs([0])
}

test "a swap within a key says that key order wasn't checked, whichever side lacks it" {
  tracks = each((false, true), (true, false), (false, false))
  first = tally_of(stream_of([(1, 10), (1, 11)]), Tally.new(tracks_key_order: tracks.0))
  second = tally_of(stream_of([(1, 11), (1, 10)]), Tally.new(tracks_key_order: tracks.1))
  expect "{compare(first.summary(), second.summary())}"
    == "order differs in bucket 53; contents probably match; key order wasn't checked"
}

test "untracked key order is only mentioned if just the order differs" {
  start = Tally.new(tracks_key_order: false)
  expect "{compared(stream_of([(1, 10), (2, 20)]), stream_of([(2, 20), (1, 10)]), start)}"
    == "order differs; contents probably match; key order wasn't checked"
  expect "{compared(stream_of([(1, 10), (2, 20)]), stream_of([(1, 10), (2, 20)]), start)}"
    == "contents and order probably match"
  expect "{compared(stream_of([(1, 10), (2, 20)]), stream_of([(1, 10)]), start)}"
    == "contents differ in bucket 144"
}

test "a long list of buckets is cut short in the text" {
  many = List.filled_by(10_000, n => Record { key: u64(n), hash: 0 })
  expect "{compared(many, [])}"
    == "contents differ in buckets 0, 1, 2, 3, 4, 5, 6, 7, 8, 9 and 246 more"
}

test "changes that would cancel out in a plain sum or xor are noticed" {
  expect compared(stream_of([(1, 1), (1, 4)]), stream_of([(1, 2), (1, 3)])).contents is :differs(_)
  expect compared(stream_of([(1, 7), (1, 7)]), stream_of([(1, 9), (1, 9)])).contents is :differs(_)
  expect compared(stream_of([(1, 5), (2, 6)]), stream_of([(1, 6), (2, 5)])).contents is :differs(_)
  expect compared(stream_of([(1, 0)]), stream_of([(1, (1 << 61) - 1)])).contents is :differs(_)
  expect compared(stream_of([(0, 0)]), []).contents is :differs(_)
}

// Any polynomial modulo 2^64 gives these two the same value.
test "a Thue-Morse sequence is told from its complement" {
  sequence = List.filled_by(2048, n => Record { key: 1, hash: u64(u64(n).count_ones() % 2) })
  comparison = compared(sequence, sequence.map(one => Record { ..one, hash: 1 - one.hash }))
  expect comparison.contents == :probably_same
  expect comparison.order is :differs(_)
}

test "summaries with different buckets aren't compared" {
  expect compare(
    Tally.new(bucket_count: 4).summary(),
    Tally.new(bucket_count: 8).summary(),
  ) fails DifferentBucketCounts { first: 4, second: 8 }
}

test "the buckets that aren't shown are counted without a comma, and a list's entries with one" {
  many = List.filled_by(20_000, n => Record { key: u64(n), hash: u64(n) })
  text = "{compared(many, [], Tally.new(bucket_count: 1024, allowance: 20_000))}"
  lines = text.lines()
  expect lines.size == 25
  expect lines[0] == "contents differ in buckets 0, 1, 2, 3, 4, 5, 6, 7, 8, 9 and 1014 more"
  expect lines[1] == "records, probably:" and lines[12] == "  and 19,990 more"
  expect lines[13] == "keys, probably:" and lines[24] == "  and 19,990 more"
  for n in 0..10 {
    expect lines[2 + n] == "  ({n}, {n}): the first has 1 more" and lines[14 + n] == "  {n}"
  }
}
