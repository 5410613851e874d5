// The package's rules, stated on its real calls from start to finish. This file is only here for
// its proofs, and users can't import it.
//
// It follows "What's proved" in README.md, and each promise there is the comment on its claim here.
// The promises about a single call are claims on that call:
// - The text: `Comparison.headline`, in text.stet.
// - Bytes: `encode` and `decode`, of Tally and of Summary.
// - Failures: `Tally.join` and `compare`.
// - Ending without a panic: the `must` lines of streamprint.stet.

import ./streamprint {
  Allowance, BucketCount, Comparison, KeyLimit, Record, Summary, Tally, compare, extra_on,
  no_key_limit,
}
import ./streams { Shares, Slip, bucket_for, fits_limit, is_interleaving }

// Every way to arrive at a tally. Joins can be grouped in any way, and a tally can be sent as bytes
// at any point.
pub type History =
  | started
  | added(History, Record)
  | added_all(History, List<Record>)
  | joined(History, History)
  | sent(History)

spec fn stream_of(history: History) -> [Record] {
  match history {
    :started => []
    :added(earlier, record) => stream_of(earlier) + [record]
    :added_all(earlier, batch) => stream_of(earlier) + batch
    :joined(first, second) => stream_of(first) + stream_of(second)
    :sent(earlier) => stream_of(earlier)
  }
}

// What each tally of a history is started with.
pub data Settings {
  bucket_count: BucketCount,
  tracks_key_order: Bool,
  allowance: Allowance,
  key_limit: KeyLimit,
}

// Whether key order is still tracked at the end. This depends on the stream, and not on its cuts.
spec fn Settings.keeps_key_order(self, stream: [Record]) -> Bool {
  @tracks_key_order and fits_limit(stream, @key_limit)
}

// How one stream was read into a summary. Two readings needn't agree on any of this.
pub data Reading { history: History, settings: Settings, sends_summary: Bool }

fn tally_of(history: History, settings: Settings) -> Tally {
  spec stream = stream_of(history)

  claim if succeeds {
    result.describes(stream) and result.record_count() == stream.size
  }

  claim if fails { stream.size > Int.max_value() }

  // A tally keeps its settings.
  claim if succeeds {
    has_limit = settings.tracks_key_order and settings.key_limit != no_key_limit
    result.bucket_count() == settings.bucket_count
      and result.allowance() == settings.allowance
      and result.key_limit() == if has_limit { settings.key_limit } else { none }
  }

  // A tally that started with key order tracks it just when its stream has no more distinct keys
  // than the limit. With no limit, it always does.
  claim if succeeds {
    result.tracks_key_order() == settings.keeps_key_order(stream)
  }

  claim if succeeds and settings.key_limit == no_key_limit {
    result.tracks_key_order() == settings.tracks_key_order
  }

  match history {
    :started => Tally.new(
      settings.bucket_count, settings.tracks_key_order, settings.allowance, settings.key_limit,
    )
    :added(earlier, record) => {
      var tally = tally_of(earlier, settings)
      tally.add(record)
      tally
    }
    :added_all(earlier, batch) => {
      var tally = tally_of(earlier, settings)
      tally.add_all(batch)
      tally
    }
    :joined(first, second) => {
      var tally = tally_of(first, settings)
      tally.join(tally_of(second, settings))
      tally
    }
    :sent(earlier) => Tally.decode(tally_of(earlier, settings).encode())
  }
}

fn summary_of(reading: Reading) -> Summary {
  spec stream = stream_of(reading.history)

  claim if succeeds {
    result.describes(stream) and result.record_count() == stream.size
  }

  claim if fails { stream.size > Int.max_value() }
  claim if succeeds {
    result.bucket_count() == reading.settings.bucket_count
      and result.tracks_key_order() == reading.settings.keeps_key_order(stream)
      and result.allowance() == reading.settings.allowance
  }

  summary = tally_of(reading.history, reading.settings).summary()
  if reading.sends_summary { Summary.decode(summary.encode()) } else { summary }
}

// The promises below are about comparisons that succeed, and this says that they do.
pub fn compare_readings(a: Reading, b: Reading) -> Comparison {
  spec x = stream_of(a.history)
  spec y = stream_of(b.history)

  // Any two streams of up to 2^63 - 1 records can be compared, with the same number of buckets.
  claim if x.size <= Int.max_value() and y.size <= Int.max_value() {
    succeeds == (a.settings.bucket_count == b.settings.bucket_count)
  }

  // `key_order` is none unless both sides still track key order.
  claim if succeeds {
    (result.key_order is not none)
      == (a.settings.keeps_key_order(x) and b.settings.keeps_key_order(y))
  }

  compare(summary_of(a), summary_of(b))
}

pub fn no_false_alarms(a: Reading, b: Reading) -> Comparison {
  spec x = stream_of(a.history)
  spec y = stream_of(b.history)

  // Equal streams match, wherever they were cut into chunks.
  claim if succeeds and x == y {
    result.contents is :probably_same
      and result.key_order is none | some(:probably_same)
      and result.order is :probably_same
  }

  // Reordering records never makes `contents` differ.
  claim if succeeds and is_permutation(x, y) { result.contents is :probably_same }

  // Interleaving different keys never makes `key_order` differ, even if they share a bucket.
  claim if succeeds and is_interleaving(x, y) { result.key_order is none | some(:probably_same) }

  // If each key went whole to one worker, `contents` and `key_order` match in any order of joining.
  claim every shares: Shares {
    if succeeds and shares.split_by_key(x) and y == shares.joined() {
      result.contents is :probably_same and result.key_order is none | some(:probably_same)
    }
  } by {
    streams.split_is_interleaving(x, shares)
    streams.interleaving_is_reordering(x, y)
  }

  // When a finding says `:differs`, the streams really differ in that way, and so does each bucket
  // that it lists.
  claim if succeeds {
    result.has_only_real_differences(x, y, a.settings.bucket_count)
  }

  compare_readings(a, b)
}

pub fn no_silence(a: Reading, b: Reading) -> Comparison {
  spec x = stream_of(a.history)
  spec y = stream_of(b.history)
  spec bucket_count = a.settings.bucket_count

  // Every fingerprint that differs is reported, whether it's a bucket's or the whole stream's.
  claim if succeeds { result.reports_unequal_fingerprints(x, y, bucket_count) }

  // If a bucket has more records on one side than on the other, `contents` lists it.
  claim if succeeds { result.names_every_miscount(x, y, bucket_count) }

  // If the only accident is one changed record, `contents` lists the original's bucket.
  claim every slip: Slip {
    if succeeds and slip.is_change(x, y) {
      result.contents.lists(bucket_for(slip.first.key, bucket_count))
    }
  } by {
    streams.change_shows(slip, x, y, bucket_count)  // The sum of that bucket has to change.
  }

  // If it's one swap of neighbors, `order` differs, and if they have the same key, `key_order`
  // lists its bucket.
  claim every slip: Slip {
    if succeeds and slip.is_swap(x, y) {
      result.order is :differs(_)
        and if slip.first.key == slip.second.key and result.key_order is some(found) {
          found.lists(bucket_for(slip.first.key, bucket_count))
        }
    }
  } by {
    streams.swap_shows(slip, x, y, bucket_count)
  }

  // A bucket that one finding lists is listed by the later ones too.
  claim if succeeds { result.has_nested_findings() }

  // Buckets are listed once each, in ascending order. Only `order` can differ without listing any.
  claim if succeeds { result.lists_buckets_in_order(bucket_count) }

  compare_readings(a, b)
}

pub fn sound_lists(a: Reading, b: Reading) -> Comparison {
  spec x = stream_of(a.history)
  spec y = stream_of(b.history)
  spec bucket_count = a.settings.bucket_count

  // `records` is kept just when both sides have the same allowance, above 0. `keys` also needs both
  // to still track key order.
  claim if succeeds {
    result.keeps_lists_for(a.settings.allowance, b.settings.allowance)
  }

  // If nothing differs, a list that's kept is named and empty.
  claim if succeeds and is_permutation(x, y) { result.records is :not_kept | :probably([]) }
  claim if succeeds and is_interleaving(x, y) { result.keys is :not_kept | :probably([]) }

  // A named list has its entries once each, in ascending order.
  claim if succeeds { result.names_in_order() }

  // `contents` lists each named record's bucket, and `key_order` lists just the named keys'
  // buckets.
  claim if succeeds { result.has_findings_behind_names(bucket_count) }

  // A named `records` accounts for every bucket that `contents` lists. The next promise rests on
  // it.
  claim if succeeds { result.accounts_for_contents(x, y, bucket_count) }

  (first, second) = (summary_of(a), summary_of(b))
  proof if first.bucket_count() == second.bucket_count()
      and first.allowance() == second.allowance() {
    streamprint.streams_decide_fingerprints(first, second, x, y)
  }

  proof streamprint.same_fingerprints_name_nothing(first, second)
  compare(first, second)
}

// Compares a with b, and then with b's stream once it's been repaired.
pub fn compare_after_repair(a: Reading, b: Reading, repaired: Reading) -> (Comparison, Comparison) {
  spec y = stream_of(b.history)
  spec z = stream_of(repaired.history)
  spec bucket_count = a.settings.bucket_count

  // If the second side is put right just as a named `records` says, `contents` then matches.
  claim if succeeds
      and result.0.records is :probably(surpluses)
      and is_permutation(z + extra_on(:second, surpluses), y + extra_on(:first, surpluses)) {
    result.1.contents is :probably_same
  }

  before = sound_lists(a, b)
  after = sound_lists(a, repaired)
  spec surpluses = if before.records is :probably(named) { named } else { [] }
  spec (extra, lacking) = (extra_on(:second, surpluses), extra_on(:first, surpluses))
  prove if before.records is :probably(_) and is_permutation(z + extra, y + lacking) {
    every at in 0..bucket_count { not after.contents.lists(at) }
  } by {
    prove every at in 0..bucket_count { not after.contents.lists(at) } by {
      streams.repair_keeps_contents(stream_of(a.history), z, extra, y + lacking, at, bucket_count)
    }
  }

  prove if after.contents is :differs(buckets) { after.contents.lists(buckets[0]) }
  (before, after)
}

// Compares a with b, and then c with d, which may have been cut, joined and sent in other ways. So
// each claim also says that cutting, joining and trips through bytes never change a list.
pub fn compare_twice(a: Reading, b: Reading, c: Reading, d: Reading) -> (Comparison, Comparison) {
  spec w = stream_of(a.history)
  spec x = stream_of(b.history)
  spec y = stream_of(c.history)
  spec z = stream_of(d.history)

  require a.settings.bucket_count == c.settings.bucket_count
  require b.settings.bucket_count == d.settings.bucket_count
  require a.settings.allowance == c.settings.allowance, b.settings.allowance == d.settings.allowance

  // Neither reordering nor a key limit ever changes `records` or `contents`.
  claim if succeeds and is_permutation(w, y) and is_permutation(x, z) {
    result.0.records == result.1.records
  }

  claim if succeeds and is_permutation(w, y) and is_permutation(x, z) {
    every at in 0..a.settings.bucket_count {
      result.0.contents.lists(at) == result.1.contents.lists(at)
    }
  }

  // Interleaving different keys never changes `keys`.
  claim if succeeds
      and is_interleaving(w, y)
      and is_interleaving(x, z)
      and a.settings == c.settings
      and b.settings == d.settings {
    result.0.keys == result.1.keys
  }

  (first, second) = (summary_of(a), summary_of(b))
  (third, fourth) = (summary_of(c), summary_of(d))
  proof streams.interleaving_keeps_distinct_keys(w, y)
  proof streams.interleaving_keeps_distinct_keys(x, z)
  proof streamprint.streams_decide_fingerprints(first, third, w, y)
  proof streamprint.streams_decide_fingerprints(second, fourth, x, z)
  proof streamprint.fingerprints_decide_lists(first, second, third, fourth)
  (compare(first, second), compare(third, fourth))
}

// Summarizes a stream with a key limit, and then without one.
pub fn summarize_twice(limited: Reading, plain: Reading) -> (Summary, Summary) {
  spec x = stream_of(limited.history)

  // Within the limit, the summary is the one that there would be with no limit. Past it, it's that
  // of a tally that was started without key order.
  claim if succeeds
      and stream_of(plain.history) == x
      and plain.settings.bucket_count == limited.settings.bucket_count
      and plain.settings.allowance == limited.settings.allowance
      and plain.settings.key_limit == no_key_limit
      and plain.settings.tracks_key_order == limited.settings.keeps_key_order(x) {
    identical(result.0, result.1)
  }

  (first, second) = (summary_of(limited), summary_of(plain))
  proof streamprint.stream_decides_summary(first, second, x)
  (first, second)
}
