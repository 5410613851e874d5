// Which records and keys a comparison names.

import streamprint { Allowance, Record, Side, Summary, Surplus, Tally, compare }
import ../test/helpers { compared, stream_of, tally_of }

const with_lists = Tally.new(allowance: 10)

fn surplus(key: u64, hash: u64, side: Side, copies: Int = 1) -> Surplus {
  Surplus { record: Record { key, hash }, side, copies }
}

// Returns a tally of that many copies of one record, by doubling.
fn repeated(key: u64, hash: u64, copies: Int, allowance: Allowance) -> Tally {
  var tally = Tally.new(allowance: allowance)
  for bit in reverse 0..63 {
    tally.join(tally)
    if (copies >> bit) % 2 == 1 { tally.add(Record { key, hash }) }
  }

  tally
}

const whole = stream_of([(1, 10), (1, 11), (2, 20), (3, 30)])
const lacking = stream_of([(1, 10), (1, 11), (3, 30)])

test "a lost record is named, with the side that has it" {
  expect compared(whole, lacking, with_lists).records == :probably([surplus(2, 20, :first)])
  expect compared(lacking, whole, with_lists).records == :probably([surplus(2, 20, :second)])
  expect compared(whole, lacking, with_lists).keys == :probably([2])
  expect compared(lacking, whole, with_lists).keys == :probably([2])
}

test "a stream differs from itself in nothing" {
  stream = each(whole, lacking)
  comparison = compared(stream, stream, with_lists)
  expect comparison.records == :probably([]) and comparison.keys == :probably([])
  expect comparison.contents == :probably_same and comparison.order == :probably_same
  expect comparison.key_order == :probably_same
}

test "a changed record is named twice, and a million repeats once" {
  start = Tally.new(allowance: 3)
  var second = tally_of(stream_of([(1, 10), (2, 21)]), start)
  second.join(repeated(3, 30, 1_000_001, 3))
  comparison =
    compare(tally_of(stream_of([(1, 10), (2, 20), (3, 30)]), start).summary(), second.summary())
  expect comparison.records == :probably([
    surplus(2, 20, :first),
    surplus(2, 21, :second),
    surplus(3, 30, :second, 1_000_000),
  ])
  expect comparison.keys == :probably([2, 3])
}

test "any number of copies is counted exactly" {
  copies = each((1 << 61) - 2, (1 << 61) - 1, 1 << 62, Int.max_value())
  most = u64.max_value()
  (full, empty) = (repeated(most, most, copies, 1).summary(), Tally.new(allowance: 1).summary())
  expect compare(full, empty).records == :probably([surplus(most, most, :first, copies)])
  expect compare(empty, full).records == :probably([surplus(most, most, :second, copies)])
  expect compare(full, empty).keys == :probably([most])
}

test "a key is named if its own records moved, and not if they only passed those of others" {
  (first_tracks, second_tracks) = (each(false, true), each(false, true))
  first = tally_of(whole, Tally.new(bucket_count: 1, tracks_key_order: first_tracks, allowance: 10))
  second = tally_of(
    stream_of([(1, 11), (1, 10), (3, 30), (2, 20)]),
    Tally.new(bucket_count: 1, tracks_key_order: second_tracks, allowance: 10),
  )
  comparison = compare(first.summary(), second.summary())
  expect comparison.records == :probably([])
  expect comparison.keys == if first_tracks and second_tracks { :probably([1]) } else { :not_kept }
}

test "a key that both sides have uses up the allowance only once" {
  a = List.filled_by(2000, n => Record { key: u64(n), hash: 1 })
  b = List.filled_by(2000, n => Record { key: u64(n), hash: 2 })
  expect compared(a, b, Tally.new(bucket_count: 1, allowance: 2000)).keys
    == :probably(List.filled_by(2000, n => u64(n)))
}

test "hashes come back whole, and in order" {
  (m, p) = (u64.max_value(), u64((1 << 61) - 1))
  comparison = compared(stream_of([(m, m), (0, 0), (p, p)]), [], with_lists)
  expect comparison.records
    == :probably([surplus(0, 0, :first), surplus(p, p, :first), surplus(m, m, :first)])
  expect comparison.keys == :probably([0, p, m])
}

test "a key is named even if it lost too many records to name" {
  comparison =
    compared(List.filled_by(100_000, n => Record { key: 1, hash: u64(n) }), [], with_lists)
  expect comparison.records == :gave_up and comparison.keys == :probably([1])
}

// The summary of `whole`, as the version before allowances saved it.
const saved_before: [u8] = embed "golden/four_records.bin"

test "nothing is kept unless both sides have the same allowance" {
  first = each(tally_of(whole, with_lists).summary(), Summary.decode(saved_before))
  second = tally_of(lacking, Tally.new(allowance: each(0, 20))).summary()
  for comparison in [compare(first, second), compare(second, first)] {
    expect comparison == compared(whole, lacking)
    expect comparison.records == :not_kept and comparison.keys == :not_kept
    expect comparison.contents == :differs([streamprint.bucket_of(2, 256)])
  }
}

test "a list that gave up by chance can do so at twice the allowance, and not at ten times" {
  allowance = each(1000, 2000, 10_000)
  (a, b) = (u64(1_247_790), u64(3_644_944))
  comparison = compared(stream_of([(a, a), (b, b)]), [], Tally.new(allowance: allowance))
  expect comparison.contents == :differs([158, 163]) and comparison.keys == :probably([a, b])
  expect comparison.records
    == if allowance == 10_000 {
      :probably([surplus(a, a, :first), surplus(b, b, :first)])
    } else {
      :gave_up
    }
}
