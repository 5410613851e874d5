// What a person is told. Every test of a comparison's words belongs here.

import streamprint {
  Comparison, DifferentBucketCounts, Finding, JoinError, KeyLimit, Listing, Record, Surplus, Tally,
  Unreadable, compare,
}
import ../test/helpers { compared, stream_of, tally_of }

// First the findings are written by hand, so that every combination is tried.

const same: Finding = :probably_same

fn text_of(contents: Finding, key_order: Finding?, order: Finding) -> Text {
  "{Comparison { contents, key_order, order }}"
}

fn text_for_buckets(count: Size) -> Text {
  text_of(:differs(List.filled_by(count, at => Size(at))), none, same)
}

test text_for_buckets {
  1  => "contents differ in bucket 0"
  2  => "contents differ in buckets 0, 1"
  9  => "contents differ in buckets 0, 1, 2, 3, 4, 5, 6, 7, 8"
  10 => "contents differ in buckets 0, 1, 2, 3, 4, 5, 6, 7, 8, 9"
  11 => "contents differ in buckets 0, 1, 2, 3, 4, 5, 6, 7, 8, 9 and 1 more"
  12 => "contents differ in buckets 0, 1, 2, 3, 4, 5, 6, 7, 8, 9 and 2 more"
}

test "the text gives the most serious finding, with that finding's own buckets" {
  order: Finding = each(same, :differs([]), :differs([3, 5, 8]))
  key_order: Finding? = each(none, same, :differs([3, 5]))
  expect text_of(:differs([5]), key_order, order) == "contents differ in bucket 5"
  expect text_of(same, :differs([3, 5]), order)
    == "key order differs in buckets 3, 5; contents probably match"
  expect text_of(same, :differs([0]), :differs([0]))
    == "key order differs in bucket 0; contents probably match"
}

test "the buckets of `order` are only shown if key order wasn't tracked" {
  expect text_of(same, none, :differs([3, 8]))
    == "order differs in buckets 3, 8; contents probably match; key order wasn't checked"
  expect text_of(same, none, :differs([]))
    == "order differs; contents probably match; key order wasn't checked"
  expect text_of(same, same, each(:differs([]), :differs([3, 8])))
    == "order differs; contents and key order probably match"
}

fn lines_after_first(records: Listing<Surplus>, keys: Listing<u64>) -> List<Text> {
  comparison = Comparison { contents: :differs([5]), key_order: same, order: same, records, keys }
  text = "{comparison}"
  lines = text.lines()
  expect lines[0] == "contents differ in bucket 5" and not text.ends_with("\n")
  lines[1..].map(line => "{line}")
}

test "a list that's empty or not kept adds nothing" {
  expect lines_after_first(each(:not_kept, :probably([])), each(:not_kept, :probably([]))) == []
}

test "each list is called probable, or says that it gave up" {
  records: Listing<Surplus> = :probably([
    Surplus { record: Record { key: 2, hash: u64.max_value() }, side: :first, copies: 1 },
    Surplus { record: Record { key: 3, hash: 30 }, side: :second, copies: 1_000_000 },
  ])

  expect lines_after_first(records, :gave_up) == [
    "records, probably:",
    "  (2, 18446744073709551615): the first has 1 more",
    "  (3, 30): the second has 1,000,000 more",
    "the list of keys gave up, and a larger allowance may help",
  ]

  expect lines_after_first(:gave_up, :probably([2, 3000])) == [
    "the list of records gave up, and a larger allowance may help",
    "keys, probably:",
    "  2",
    "  3000",
  ]
}

fn last_line_for_keys(count: Size) -> Text {
  lines = lines_after_first(:not_kept, :probably(List.filled_by(count, n => u64(n))))
  "{lines.size}:{lines[lines.size - 1]}"
}

test last_line_for_keys {
  9    => "10:  8"
  10   => "11:  9"
  11   => "12:  and 1 more"
  1010 => "12:  and 1,000 more"
}

test "no text hides a difference, or is sure of a match" (comparison: Comparison) {
  text = "{comparison}"
  has_difference = comparison.contents is :differs(_)
    or comparison.key_order is some(:differs(_))
    or comparison.order is :differs(_)

  expect text.contains("differ") == has_difference
  expect text.count("match") == text.count("probably match")
}

// Then they come from real streams.

fn text_for_streams(a: [(u64, u64)], b: [(u64, u64)], start: Tally = Tally.new()) -> Text {
  "{compared(stream_of(a), stream_of(b), start)}"
}

test "a match is only called probable" {
  start = Tally.new(allowance: each(0, 10))
  expect text_for_streams([], [], start) == "contents and order probably match"
  expect text_for_streams([(1, 5), (2, 6)], [(1, 5), (2, 6)], start)
    == "contents and order probably match"
}

test "a lost record's bucket is named" {
  expect text_for_streams([(1, 5), (2, 6)], [(1, 5)])
    == "contents differ in bucket {streamprint.bucket_of(2, 256)}"
}

test "a swap within a key changes the key order" {
  expect text_for_streams([(1, 5), (1, 6)], [(1, 6), (1, 5)])
    == "key order differs in bucket {streamprint.bucket_of(1, 256)}; contents probably match"
}

test "a swap of two keys doesn't, even in one bucket" {
  expect text_for_streams([(1, 5), (2, 6)], [(2, 6), (1, 5)], Tally.new(bucket_count: each(1, 256)))
    == "order differs; contents and key order probably match"
}

test "a swap within a key says that key order wasn't checked, whichever side lacks it" {
  tracks = each((false, true), (true, false), (false, false))
  first = tally_of(stream_of([(1, 10), (1, 11)]), Tally.new(tracks_key_order: tracks.0))
  second = tally_of(stream_of([(1, 11), (1, 10)]), Tally.new(tracks_key_order: tracks.1))
  expect "{compare(first.summary(), second.summary())}"
    == "order differs in bucket 53; contents probably match; key order wasn't checked"
}

test "untracked key order is only mentioned if just the order differs" {
  start = Tally.new(tracks_key_order: false)
  expect text_for_streams([(1, 10), (2, 20)], [(2, 20), (1, 10)], start)
    == "order differs; contents probably match; key order wasn't checked"
  expect text_for_streams([(1, 10), (2, 20)], [(1, 10), (2, 20)], start)
    == "contents and order probably match"
  expect text_for_streams([(1, 10), (2, 20)], [(1, 10)], start) == "contents differ in bucket 144"
}

// Compares a stream of 100,000 keys with a copy that four workers split by key.
fn text_for_split_copy(key_limit: KeyLimit, has_swap: Bool) -> Text {
  var stream = List.filled_by(300_000, n => Record { key: u64(n % 100_000), hash: u64(n) })
  start = Tally.new(key_limit: key_limit)
  source = tally_of(stream, start)

  if has_swap { stream.swap(7, 100_007) }
  var copied = copy start
  for worker in 0..4 {
    copied.join(tally_of(stream.filter(record => record.key % 4 == u64(worker)), start))
  }

  "{compare(source.summary(), copied.summary())}"
}

test "workers that split by key are told when their limit leaves key order unchecked" {
  expect text_for_split_copy(100_000, has_swap: true)
    == "key order differs in bucket 1; contents probably match"
  expect text_for_split_copy(99_999, has_swap: each(false, true))
    == "order differs in buckets 0, 1, 2, 3, 4, 5, 6, 7, 8, 9 and 246 more; "
      + "contents probably match; key order wasn't checked"
}

test "a long list of buckets is cut short in the text" {
  many = List.filled_by(10_000, n => Record { key: u64(n), hash: 0 })
  expect "{compared(many, [])}"
    == "contents differ in buckets 0, 1, 2, 3, 4, 5, 6, 7, 8, 9 and 246 more"
}

test "the buckets that aren't shown are counted without a comma, and a list's entries with one" {
  many = List.filled_by(20_000, n => Record { key: u64(n), hash: u64(n) })
  text = "{compared(many, [], Tally.new(bucket_count: 1024, allowance: 20_000))}"
  lines = text.lines()
  expect lines.size == 25
  expect lines[0] == "contents differ in buckets 0, 1, 2, 3, 4, 5, 6, 7, 8, 9 and 1014 more"
  expect lines[1] == "records, probably:" and lines[12] == "  and 19,990 more"
  expect lines[13] == "keys, probably:" and lines[24] == "  and 19,990 more"
  for n in 0..10 {
    expect lines[2 + n] == "  ({n}, {n}): the first has 1 more" and lines[14 + n] == "  {n}"
  }
}

test "the text names records and no keys if a side has no key order" {
  first = tally_of(
    stream_of([(1, 10), (1, 10), (2, 20)]),
    Tally.new(tracks_key_order: false, allowance: 10),
  )
  second = tally_of(stream_of([(1, 10), (2, 21)]), Tally.new(allowance: 10))
  expect "{compare(first.summary(), second.summary())}" == """
    contents differ in buckets 53, 144
    records, probably:
      (1, 10): the first has 1 more
      (2, 20): the first has 1 more
      (2, 21): the second has 1 more
    """
}

test "each refusal says why" {
  expect "{JoinError.different_bucket_counts}" == "the tallies have different numbers of buckets"
  expect "{JoinError.different_key_tracking}" == "only one of the tallies tracks key order"
  expect "{JoinError.too_many_records}"
    == "the tallies have more than 2^63 - 1 records between them"
  expect "{JoinError.different_allowances(10, 20)}" == "the tallies have allowances of 10 and 20"
  expect "{JoinError.different_key_limits(5, 6)}"
    == "the first tally has a key limit of 5, and the second has a key limit of 6"
  expect "{JoinError.different_key_limits(5, none)}"
    == "the first tally has a key limit of 5, and the second has no key limit"
  expect "{DifferentBucketCounts { first: 4, second: 8 }}"
    == "one summary has 4 buckets and the other has 8"
  expect "{Unreadable {}}" == "the fingerprint's bytes are damaged, or are of another kind"
}
