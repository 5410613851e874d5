// What earlier versions saved still opens, and the same bytes are still written.

import streamprint { Comparison, Summary, Surplus, Tally, no_key_limit }
import ../test/helpers { stream_of, tally_of }

// The stream behind the files that are read here.
const sample = stream_of([(0, 10), (2, 20), (1, 30), (0, u64.max_value())])

const first_settings = Tally.new(bucket_count: 2)
const first_tally: [u8] = embed "golden/tally.bin"
const first_summary: [u8] = embed "golden/summary.bin"

test "what the first version saved still matches its stream" {
  saved = each(Summary.decode(first_summary), Tally.decode(first_tally).summary())
  expect streamprint.compare(saved, tally_of(sample, first_settings).summary())
    == Comparison { contents: :probably_same, key_order: :probably_same, order: :probably_same }
}

test "without an allowance, the bytes are the first version's" {
  expect tally_of(sample, first_settings).encode() == first_tally
  expect tally_of(sample, first_settings).summary().encode() == first_summary
  expect Tally.decode(first_tally).allowance() == 0
  expect Summary.decode(first_summary).allowance() == 0
}

const sketched_settings = Tally.new(bucket_count: 2, allowance: 1)
const sketched_tally: [u8] = embed "golden/sketched_tally.bin"
const sketched_summary: [u8] = embed "golden/sketched_summary.bin"

test "what the first version with allowances saved still names a lost record" {
  saved = each(Summary.decode(sketched_summary), Tally.decode(sketched_tally).summary())
  comparison = streamprint.compare(saved, tally_of(sample[1..], sketched_settings).summary())
  expect comparison.records == :probably([Surplus { record: sample[0], side: :first, copies: 1 }])
  expect comparison.keys == :probably([0])
}

test "without a key limit, the bytes are those of the version before limits" {
  expect tally_of(sample, sketched_settings).encode() == sketched_tally
  expect tally_of(sample, sketched_settings).summary().encode() == sketched_summary
  expect Tally.decode(each(first_tally, sketched_tally)).key_limit() is none
}

test "a program can choose between a limit and none as it runs" {
  is_limited = each(false, true)
  start = Tally.new(bucket_count: 2, key_limit: if is_limited { 2 } else { no_key_limit })
  tally = tally_of(sample, start)
  expect tally.tracks_key_order() == not is_limited
  expect (tally.encode() == first_tally) == not is_limited
}

test "a key limit is saved as a number, ahead of the bytes that there would be without it" {
  allowance = each(0, 1)
  plain = tally_of(sample, Tally.new(bucket_count: 2, allowance: allowance)).encode()
  start = Tally.new(bucket_count: 2, allowance: allowance, key_limit: 300)
  limited = tally_of(sample, start).encode()
  expect limited[..limited.size - 8] == concat([[u8(25), 44, 1], plain[..plain.size - 8]])
}
