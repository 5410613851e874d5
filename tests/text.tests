// What a person is told. The findings are written by hand, so that every combination is tried.

import streamprint {
  Comparison, DifferentBucketCounts, Finding, JoinError, Listing, Record, Surplus, Unreadable,
}

const same: Finding = :probably_same

fn text_of(contents: Finding, key_order: Finding?, order: Finding) -> Text {
  "{Comparison { contents, key_order, order }}"
}

fn text_for_buckets(count: Size) -> Text {
  text_of(:differs(List.filled_by(count, at => Size(at))), none, same)
}

test text_for_buckets {
  1  => "contents differ in bucket 0"
  2  => "contents differ in buckets 0, 1"
  9  => "contents differ in buckets 0, 1, 2, 3, 4, 5, 6, 7, 8"
  10 => "contents differ in buckets 0, 1, 2, 3, 4, 5, 6, 7, 8, 9"
  11 => "contents differ in buckets 0, 1, 2, 3, 4, 5, 6, 7, 8, 9 and 1 more"
  12 => "contents differ in buckets 0, 1, 2, 3, 4, 5, 6, 7, 8, 9 and 2 more"
}

test "the text gives the most serious finding, with that finding's own buckets" {
  order: Finding = each(same, :differs([]), :differs([3, 5, 8]))
  key_order: Finding? = each(none, same, :differs([3, 5]))
  expect text_of(:differs([5]), key_order, order) == "contents differ in bucket 5"
  expect text_of(same, :differs([3, 5]), order)
    == "key order differs in buckets 3, 5; contents probably match"
}

test "the buckets of `order` are only shown if key order wasn't tracked" {
  expect text_of(same, none, :differs([3, 8]))
    == "order differs in buckets 3, 8; contents probably match; key order wasn't checked"
  expect text_of(same, none, :differs([]))
    == "order differs; contents probably match; key order wasn't checked"
  expect text_of(same, same, each(:differs([]), :differs([3, 8])))
    == "order differs; contents and key order probably match"
}

fn lines_after_first(records: Listing<Surplus>, keys: Listing<u64>) -> List<Text> {
  comparison = Comparison { contents: :differs([5]), key_order: same, order: same, records, keys }
  text = "{comparison}"
  lines = text.lines()
  expect lines[0] == "contents differ in bucket 5" and not text.ends_with("\n")
  lines[1..].map(line => "{line}")
}

test "a list that's empty or not kept adds nothing" {
  expect lines_after_first(each(:not_kept, :probably([])), each(:not_kept, :probably([]))) == []
}

test "each list is called probable, or says that it gave up" {
  records: Listing<Surplus> = :probably([
    Surplus { record: Record { key: 2, hash: u64.max_value() }, side: :first, copies: 1 },
    Surplus { record: Record { key: 3, hash: 30 }, side: :second, copies: 1_000_000 },
  ])

  expect lines_after_first(records, :gave_up) == [
    "records, probably:",
    "  (2, 18446744073709551615): the first has 1 more",
    "  (3, 30): the second has 1,000,000 more",
    "the list of keys gave up, and a larger allowance may help",
  ]

  expect lines_after_first(:gave_up, :probably([2, 3000])) == [
    "the list of records gave up, and a larger allowance may help",
    "keys, probably:",
    "  2",
    "  3000",
  ]
}

fn last_line_for_keys(count: Size) -> Text {
  lines = lines_after_first(:not_kept, :probably(List.filled_by(count, n => u64(n))))
  "{lines.size}:{lines[lines.size - 1]}"
}

test last_line_for_keys {
  9    => "10:  8"
  10   => "11:  9"
  11   => "12:  and 1 more"
  1010 => "12:  and 1,000 more"
}

test "no text hides a difference, or is sure of a match" (comparison: Comparison) {
  text = "{comparison}"
  has_difference = comparison.contents is :differs(_)
    or comparison.key_order is some(:differs(_))
    or comparison.order is :differs(_)

  expect text.contains("differ") == has_difference
  expect text.count("match") == text.count("probably match")
}

test "each refusal says why" {
  expect "{JoinError.different_bucket_counts}" == "the tallies have different numbers of buckets"
  expect "{JoinError.different_key_tracking}" == "only one of the tallies tracks key order"
  expect "{JoinError.too_many_records}"
    == "the tallies have more than 2^63 - 1 records between them"
  expect "{JoinError.different_allowances(10, 20)}" == "the tallies have allowances of 10 and 20"
  expect "{JoinError.different_key_limits(5, 6)}"
    == "the first tally has a key limit of 5, and the second has a key limit of 6"
  expect "{JoinError.different_key_limits(5, none)}"
    == "the first tally has a key limit of 5, and the second has no key limit"
  expect "{DifferentBucketCounts { first: 4, second: 8 }}"
    == "one summary has 4 buckets and the other has 8"
  expect "{Unreadable {}}" == "the fingerprint's bytes are damaged, or are of another kind"
}
