// Compares the summaries of two streams.

part of streamprint

// The answer to one question about two streams. A difference is certain, and comes with buckets
// that certainly show it, in ascending order. A match is only probable, as is the innocence of a
// bucket that isn't listed.
pub type Finding = probably_same | differs(List<Size>)

pub data Comparison {
  // Whether the streams have the same records, as many times each, in any order.
  contents: Finding,

  // Whether each key has the same records in the same order, however the keys are interleaved. It's
  // none unless both tallies tracked key order.
  key_order: Finding?,

  // Whether they have the same records in the same order. If the records of each bucket are in
  // order, and just the buckets are interleaved differently, this differs and lists no bucket.
  order: Finding,
}

// Two summaries can only be compared if they divide their keys in the same way.
pub data DifferentBucketCounts { first: BucketCount, second: BucketCount }

DifferentBucketCounts is Shown {
  fn text(self) -> Text {
    "one summary has {@first} buckets and the other has {@second}"
  }
}

pub fn compare(a: Summary, b: Summary) -> Comparison fails DifferentBucketCounts {
  count = a.buckets.size
  if count != b.buckets.size {
    fail DifferentBucketCounts { first: count, second: b.buckets.size }
  }

  changed = buckets_where(count, at => not a.buckets[at].has_contents_of(b.buckets[at]))
  reordered = buckets_where(count, at => a.buckets[at].order != b.buckets[at].order)

  Comparison {
    contents: finding(changed),
    key_order: if a.key_order is some(first) and b.key_order is some(second) {
      finding(buckets_where(count, at => first[at] != second[at]))
    } else {
      none
    },
    order: if a.order != b.order { :differs(reordered) } else { finding(reordered) },
  }
}

fn Bucket.has_contents_of(self, other: Bucket) -> Bool {
  @contents == other.contents and @order.count == other.order.count
}

fn buckets_where(count: Size, differs: fn(Size) -> Bool) -> List<Size> {
  var buckets = List<Size>()
  for at in 0..count {
    if differs(at) { buckets.push(at) }
  }

  buckets
}

fn finding(take buckets: List<Size>) -> Finding {
  if buckets.is_empty() { :probably_same } else { :differs(buckets) }
}

// Says in one line what the most serious difference is.
Comparison is Shown {
  fn text(self) -> Text {
    if @contents is :differs(buckets) { return "contents differ{place(buckets)}" }

    match (@key_order, @order) {
      (some(:differs(buckets)), _) => "key order differs{place(buckets)}; contents probably match"
      (some(:probably_same), :differs(_)) => "order differs; contents and key order probably match"
      (none, :differs(buckets)) => "order differs{place(buckets)}; contents probably match"
      (_, :probably_same) => "contents and order probably match"
    }
  }
}

const max_buckets_shown = 10

fn place(buckets: [Size]) -> Text {
  if buckets.is_empty() { return "" }

  noun = if buckets.size == 1 { "bucket" } else { "buckets" }
  shown = buckets.first_items(max_buckets_shown)
  rest = if buckets.size > shown.size { " and {buckets.size - shown.size} more" } else { "" }
  " in {noun} {shown.map(at => "{at}").join(", ")}{rest}"
}
