// The package's rules, stated on its real calls from start to finish. This file is only here for
// its proofs, and users can't import it.

import ./streamprint {
  Allowance, BucketCount, Comparison, KeyLimit, Record, Summary, Tally, extra_on, no_key_limit,
}
import ./streams { Shares, Slip, bucket_for, fits_limit, is_interleaving }

// Every way to arrive at a tally. Joins can be grouped in any way, and a tally can be sent as bytes
// at any point.
pub type History =
  | started
  | added(History, Record)
  | added_all(History, List<Record>)
  | joined(History, History)
  | sent(History)

spec fn stream_of(history: History) -> [Record] {
  match history {
    :started => []
    :added(earlier, record) => stream_of(earlier) + [record]
    :added_all(earlier, batch) => stream_of(earlier) + batch
    :joined(first, second) => stream_of(first) + stream_of(second)
    :sent(earlier) => stream_of(earlier)
  }
}

fn tally_of(
  history: History,
  bucket_count: BucketCount,
  tracks_key_order: Bool,
  allowance: Allowance,
  key_limit: KeyLimit,
) -> Tally {
  claim if succeeds { result.describes(stream_of(history)) }
  claim if succeeds { result.record_count() == stream_of(history).size }
  claim if succeeds {
    result.bucket_count() == bucket_count
      and result.tracks_key_order()
        == (tracks_key_order and fits_limit(stream_of(history), key_limit))
      and result.allowance() == allowance
      and result.key_limit()
        == if tracks_key_order and key_limit != no_key_limit { key_limit } else { none }
  }

  // Without a limit, key order is never dropped.
  claim if succeeds and key_limit == no_key_limit { result.tracks_key_order() == tracks_key_order }

  claim if fails { stream_of(history).size > Int.max_value() }

  match history {
    :started => Tally.new(bucket_count, tracks_key_order, allowance, key_limit)
    :added(earlier, record) => {
      var tally = tally_of(earlier, bucket_count, tracks_key_order, allowance, key_limit)
      tally.add(record)
      tally
    }
    :added_all(earlier, batch) => {
      var tally = tally_of(earlier, bucket_count, tracks_key_order, allowance, key_limit)
      tally.add_all(batch)
      tally
    }
    :joined(first, second) => {
      var tally = tally_of(first, bucket_count, tracks_key_order, allowance, key_limit)
      tally.join(tally_of(second, bucket_count, tracks_key_order, allowance, key_limit))
      tally
    }
    :sent(earlier) =>
      Tally.decode(tally_of(earlier, bucket_count, tracks_key_order, allowance, key_limit).encode())
  }
}

// One side of a comparison. The two sides needn't agree on any of this.
pub data Side {
  history: History,
  tracks_key_order: Bool,
  allowance: Allowance,
  key_limit: KeyLimit,
  sends_summary: Bool,
}

// Whether key order is still tracked at the end. This depends on the stream, and not on its cuts.
spec fn Side.keeps_key_order(self) -> Bool {
  @tracks_key_order and fits_limit(stream_of(@history), @key_limit)
}

fn summary_of(side: Side, bucket_count: BucketCount) -> Summary {
  claim if succeeds { result.describes(stream_of(side.history)) }
  claim if succeeds { result.record_count() == stream_of(side.history).size }
  claim if succeeds {
    result.bucket_count() == bucket_count
      and result.tracks_key_order() == side.keeps_key_order()
      and result.allowance() == side.allowance
  }

  claim if fails { stream_of(side.history).size > Int.max_value() }

  summary = tally_of(
    side.history, bucket_count, side.tracks_key_order, side.allowance, side.key_limit,
  ).summary()
  if side.sends_summary { Summary.decode(summary.encode()) } else { summary }
}

pub fn compare_sides(a: Side, b: Side, bucket_count: BucketCount) -> Comparison {
  spec x = stream_of(a.history)
  spec y = stream_of(b.history)

  claim if x.size <= Int.max_value() and y.size <= Int.max_value() { succeeds }
  claim if succeeds {
    (result.key_order is not none) == (a.keeps_key_order() and b.keeps_key_order())
  }

  // Equal streams match, wherever they were cut.
  claim if succeeds and x == y {
    result.contents is :probably_same
      and result.key_order is none | some(:probably_same)
      and result.order is :probably_same
  }

  // Reordering never changes the contents, and interleaving keys never changes the key order.
  claim if succeeds and is_permutation(x, y) { result.contents is :probably_same }
  claim if succeeds and is_interleaving(x, y) { result.key_order is none | some(:probably_same) }

  // Workers that each took their own keys can be joined in any order.
  claim every shares: Shares {
    if succeeds and shares.split_by_key(x) and y == shares.joined() {
      result.contents is :probably_same and result.key_order is none | some(:probably_same)
    }
  } by {
    streams.split_is_interleaving(x, shares)
    streams.interleaving_is_reordering(x, y)
  }

  // The smallest accidents can't make the fingerprints collide, in a stream of any length.
  claim every slip: Slip {
    if succeeds and slip.is_change(x, y) {
      result.contents.lists(bucket_for(slip.first.key, bucket_count))
    }
  } by {
    streams.change_shows(slip, x, y, bucket_count)
  }

  claim every slip: Slip {
    if succeeds and slip.is_swap(x, y) {
      result.order is :differs(_)
        and if slip.first.key == slip.second.key and result.key_order is some(found) {
          found.lists(bucket_for(slip.first.key, bucket_count))
        }
    }
  } by {
    streams.swap_shows(slip, x, y, bucket_count)
  }

  claim if succeeds { result.has_only_real_differences(x, y, bucket_count) }
  claim if succeeds { result.names_every_miscount(x, y, bucket_count) }
  claim if succeeds { result.reports_unequal_fingerprints(x, y, bucket_count) }
  claim if succeeds { result.lists_buckets_in_order(bucket_count) }
  claim if succeeds { result.has_nested_findings() }
  claim if succeeds { result.keeps_lists_for(a.allowance, b.allowance) }
  claim if succeeds { result.names_in_order() }
  claim if succeeds { result.has_findings_behind_names(bucket_count) }
  claim if succeeds { result.accounts_for_contents(x, y, bucket_count) }

  // Where nothing differs, a list that's kept is named and empty.
  claim if succeeds and is_permutation(x, y) { result.records is :not_kept | :probably([]) }
  claim if succeeds and is_interleaving(x, y) { result.keys is :not_kept | :probably([]) }

  (first, second) = (summary_of(a, bucket_count), summary_of(b, bucket_count))
  proof if a.allowance == b.allowance {
    streamprint.streams_decide_fingerprints(first, second, x, y)
  }

  proof streamprint.same_fingerprints_name_nothing(first, second)
  streamprint.compare(first, second)
}

// If the second side is put right just as a list of records says, its contents then match.
pub fn compare_after_repair(
  a: Side,
  b: Side,
  repaired: Side,
  bucket_count: BucketCount,
) -> (Comparison, Comparison) {
  spec y = stream_of(b.history)
  spec z = stream_of(repaired.history)

  claim if succeeds
      and result.0.records is :probably(surpluses)
      and is_permutation(z + extra_on(:second, surpluses), y + extra_on(:first, surpluses)) {
    result.1.contents is :probably_same
  }

  before = compare_sides(a, b, bucket_count)
  after = compare_sides(a, repaired, bucket_count)
  spec surpluses = if before.records is :probably(named) { named } else { [] }
  spec (extra, lacking) = (extra_on(:second, surpluses), extra_on(:first, surpluses))
  prove if before.records is :probably(_) and is_permutation(z + extra, y + lacking) {
    every at in 0..bucket_count { not after.contents.lists(at) }
  } by {
    prove every at in 0..bucket_count { not after.contents.lists(at) } by {
      streams.repair_keeps_contents(stream_of(a.history), z, extra, y + lacking, at, bucket_count)
    }
  }

  prove if after.contents is :differs(buckets) { after.contents.lists(buckets[0]) }
  (before, after)
}

// Compares a with b, and then c with d, which may have been cut, joined and sent in other ways.
pub fn compare_twice(
  a: Side,
  b: Side,
  c: Side,
  d: Side,
  bucket_count: BucketCount,
) -> (Comparison, Comparison) {
  spec w = stream_of(a.history)
  spec x = stream_of(b.history)
  spec y = stream_of(c.history)
  spec z = stream_of(d.history)

  require a.allowance == c.allowance, b.allowance == d.allowance

  // Neither reordering nor a key limit ever changes the contents finding or the records list.
  claim if succeeds and is_permutation(w, y) and is_permutation(x, z) {
    result.0.records == result.1.records
  }

  claim if succeeds and is_permutation(w, y) and is_permutation(x, z) {
    every at in 0..bucket_count { result.0.contents.lists(at) == result.1.contents.lists(at) }
  }

  // Interleaving keys never changes the keys list.
  claim if succeeds
      and is_interleaving(w, y)
      and is_interleaving(x, z)
      and a.tracks_key_order == c.tracks_key_order
      and b.tracks_key_order == d.tracks_key_order
      and a.key_limit == c.key_limit
      and b.key_limit == d.key_limit {
    result.0.keys == result.1.keys
  }

  (first, second) = (summary_of(a, bucket_count), summary_of(b, bucket_count))
  (third, fourth) = (summary_of(c, bucket_count), summary_of(d, bucket_count))
  proof streams.interleaving_keeps_distinct_keys(w, y)
  proof streams.interleaving_keeps_distinct_keys(x, z)
  proof streamprint.streams_decide_fingerprints(first, third, w, y)
  proof streamprint.streams_decide_fingerprints(second, fourth, x, z)
  proof streamprint.fingerprints_decide_lists(first, second, third, fourth)
  (streamprint.compare(first, second), streamprint.compare(third, fourth))
}

// Within its limit, a stream has the summary that it would have with no limit. Past it, it has that
// of a tally that was started without key order.
pub fn summarize_twice(
  limited: Side,
  plain: Side,
  bucket_count: BucketCount,
) -> (Summary, Summary) {
  spec x = stream_of(limited.history)

  claim if succeeds
      and stream_of(plain.history) == x
      and plain.allowance == limited.allowance
      and plain.key_limit == no_key_limit
      and plain.tracks_key_order == limited.keeps_key_order() {
    identical(result.0, result.1)
  }

  (first, second) = (summary_of(limited, bucket_count), summary_of(plain, bucket_count))
  proof streamprint.stream_decides_summary(first, second, x)
  (first, second)
}
