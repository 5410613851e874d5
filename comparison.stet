// Compares the summaries of two streams.

part of streamprint

// The answer to one question about two streams. A difference is certain, and comes with buckets
// that certainly show it, in ascending order. A match is only probable, both for the whole stream
// and for a bucket that isn't listed.
pub type Finding = probably_same | differs(List<Size>)

// Each question is stricter than the one before, so a bucket that one finding lists is listed by
// the later ones too.
pub data Comparison {
  // Whether the streams have the same records, as many times each, in any order.
  contents: Finding,

  // Whether each key has the same records in the same order, however the keys are interleaved. It's
  // none unless both tallies tracked key order.
  key_order: Finding?,

  // Whether they have the same records in the same order. If the records of each bucket are in
  // order, and just the buckets are interleaved differently, this differs and lists no bucket.
  order: Finding,

  // Each record that one side holds more often than the other, in order of key and then hash. It's
  // kept if both sides have the same allowance, and that isn't 0.
  records: Listing<Surplus> = :not_kept,

  // Each key whose own records differ, in contents or in order, in ascending order. It's kept if
  // `records` is, and both tallies tracked key order.
  keys: Listing<u64> = :not_kept,
}

// Two summaries can only be compared if they divide their keys in the same way.
pub data DifferentBucketCounts { first: BucketCount, second: BucketCount }

pub fn compare(a: Summary, b: Summary) -> Comparison fails DifferentBucketCounts {
  claim fails == (a.bucket_count() != b.bucket_count())
  claim if succeeds {
    (result.key_order is not none) == (a.tracks_key_order() and b.tracks_key_order())
  }

  claim if succeeds { result.lists_buckets_in_order(a.bucket_count()) }
  claim if succeeds { result.has_nested_findings() }
  claim if succeeds { result.keeps_lists_for(a.allowance(), b.allowance()) }
  claim if succeeds { result.names_in_order() }
  claim if succeeds { result.has_findings_behind_names(a.bucket_count()) }
  claim every x: Stream {
    every y: Stream {
      if succeeds and a.describes(x.records) and b.describes(y.records) {
        result.has_only_real_differences(x.records, y.records, a.bucket_count())
          and result.names_every_miscount(x.records, y.records, a.bucket_count())
          and result.reports_unequal_fingerprints(x.records, y.records, a.bucket_count())
          and result.accounts_for_contents(x.records, y.records, a.bucket_count())
      }
    }
  }

  count = a.buckets.size
  if count != b.buckets.size {
    fail DifferentBucketCounts { first: count, second: b.buckets.size }
  }

  reordered = buckets_where(count, at => bucket_differs_in_order(a, b, at))
  comparison = Comparison {
    contents: finding(buckets_where(count, at => bucket_differs_in_contents(a, b, at))),
    key_order: if a.tracks_key_order() and b.tracks_key_order() {
      finding(buckets_where(count, at => bucket_differs_in_key_order(a, b, at)))
    } else {
      none
    },
    order: if a.order != b.order { :differs(reordered) } else { finding(reordered) },
    records: named_records(a, b),
    keys: named_keys(a, b),
  }

  prove every x: Stream {
    every y: Stream {
      if a.describes(x.records) and b.describes(y.records) {
        comparison.has_only_real_differences(x.records, y.records, count)
          and comparison.accounts_for_contents(x.records, y.records, count)
      }
    }
  } by {
    differences_are_real(a, b, comparison, x.records, y.records)
    contents_are_accounted_for(a, b, comparison, x.records, y.records)
  }

  comparison
}

// Each of these three asks the one before, since its own fingerprints might collide where another
// kind has already shown a difference.

fn bucket_differs_in_contents(a: Summary, b: Summary, at: Size) -> Bool {
  require at < a.buckets.size, a.buckets.size == b.buckets.size

  a.buckets[at].contents != b.buckets[at].contents
    or a.buckets[at].order.count != b.buckets[at].order.count
}

fn bucket_differs_in_key_order(a: Summary, b: Summary, at: Size) -> Bool {
  require at < a.buckets.size, a.buckets.size == b.buckets.size

  bucket_differs_in_contents(a, b, at)
    or (a.key_order is some(first) and b.key_order is some(second) and first[at] != second[at])
}

fn bucket_differs_in_order(a: Summary, b: Summary, at: Size) -> Bool {
  require at < a.buckets.size, a.buckets.size == b.buckets.size

  bucket_differs_in_key_order(a, b, at) or a.buckets[at].order != b.buckets[at].order
}

fn buckets_where(count: Size, differs: fn(Size) -> Bool) -> List<Size> {
  claim every at in result { at < count and differs(at) }
  claim every at in 0..count {
    if differs(at) { result.has(at) }
  }

  claim is_ascending(result)

  var buckets = List<Size>()
  for at in 0..count {
    if differs(at) { buckets.push(at) }
  }

  buckets
}

fn finding(take buckets: List<Size>) -> Finding {
  if buckets.is_empty() { :probably_same } else { :differs(buckets) }
}

// The claims above are written in terms of these definitions, which are never compiled.

// Whether the streams differ in each way that's reported, and so do their records in each bucket
// that's listed.
pub spec fn Comparison.has_only_real_differences(
  self,
  x: [Record],
  y: [Record],
  count: BucketCount,
) -> Bool {
  (if @contents is :differs(buckets) {
    not is_permutation(x, y) and every at in buckets {
      not is_permutation(in_bucket(x, at, count), in_bucket(y, at, count))
    }
  })
    and (if @key_order is some(:differs(buckets)) {
      not is_interleaving(x, y) and every at in buckets {
        not is_interleaving(in_bucket(x, at, count), in_bucket(y, at, count))
      }
    })
    and (if @order is :differs(buckets) {
      x != y and every at in buckets { in_bucket(x, at, count) != in_bucket(y, at, count) }
    })
}

// Whether each bucket that has more records in one stream than in the other is reported.
pub spec fn Comparison.names_every_miscount(
  self,
  x: [Record],
  y: [Record],
  count: BucketCount,
) -> Bool {
  every at in 0..count {
    if in_bucket(x, at, count).size != in_bucket(y, at, count).size {
      @contents is :differs(buckets) and buckets.has(at)
    }
  }
}

// Whether each fingerprint that tells the streams apart is reported, and its bucket listed. A
// difference can then only be missed if the fingerprints collide.
pub spec fn Comparison.reports_unequal_fingerprints(
  self,
  x: [Record],
  y: [Record],
  count: BucketCount,
) -> Bool {
  (if streams.order_fingerprints_differ(x, y) { @order is :differs(_) }) and every at in 0..count {
    in_x = in_bucket(x, at, count)
    in_y = in_bucket(y, at, count)
    (if streams.contents_fingerprints_differ(in_x, in_y) { @contents.lists(at) })
      and (if @key_order is some(found) and streams.key_order_fingerprints_differ(in_x, in_y) {
        found.lists(at)
      })
      and (if streams.order_fingerprints_differ(in_x, in_y) { @order.lists(at) })
  }
}

// Whether each finding lists real buckets, once each and in ascending order. Only `order` can
// differ without listing any.
pub spec fn Comparison.lists_buckets_in_order(self, count: BucketCount) -> Bool {
  (if @contents is :differs(buckets) { buckets.size > 0 and are_in_order(buckets, count) })
    and (if @key_order is some(:differs(buckets)) {
      buckets.size > 0 and are_in_order(buckets, count)
    })
    and (if @order is :differs(buckets) { are_in_order(buckets, count) })
}

// Whether a bucket that one finding lists is listed by each later finding too.
pub spec fn Comparison.has_nested_findings(self) -> Bool {
  @contents.is_within(@order)
    and if @key_order is some(found) { @contents.is_within(found) and found.is_within(@order) }
}

spec fn Finding.is_within(self, other: Finding) -> Bool {
  if self is :differs(buckets) {
    other is :differs(_) and every at in buckets { other.lists(at) }
  }
}

pub spec fn Finding.lists(self, bucket: Int) -> Bool {
  self is :differs(buckets) and any at in buckets { at == bucket }
}

spec fn are_in_order(buckets: [Size], count: BucketCount) -> Bool {
  is_ascending(buckets) and every at in buckets { at < count }
}

spec fn is_ascending(buckets: [Size]) -> Bool {
  every i in 1..buckets.size { buckets[i - 1] < buckets[i] }
}
