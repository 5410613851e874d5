// Why a list of records that passed its check accounts for the whole difference.

part of streamprint

spec fn is_made_up_by(first: [Bucket], second: [Bucket], surpluses: [Surplus]) -> Bool {
  first.size == second.size and 1 <= first.size <= 1 << 56 and every at in 0..first.size {
    first[at].order.count == second[at].order.count + missing_count(surpluses, at, first.size)
      and first[at].contents
        == (second[at].contents + missing_weight(surpluses, at, first.size)).floor_mod(modulus)
  }
}

// How many records, and how much weight, the list says that the second side lacks in a bucket.

spec fn missing_count(surpluses: [Surplus], bucket: Int, count: BucketCount) -> Int {
  claim result.abs() <= surpluses.size * Int.max_value()

  last = surpluses.last() else return 0
  missing_count(surpluses[..surpluses.size - 1], bucket, count)
    + if bucket_for(last.record.key, count) == bucket { last.shortfall() } else { 0 }
}

spec fn missing_weight(surpluses: [Surplus], bucket: Int, count: BucketCount) -> Int {
  last = surpluses.last() else return 0
  missing_weight(surpluses[..surpluses.size - 1], bucket, count)
    + if bucket_for(last.record.key, count) == bucket {
      last.shortfall() * weight_of(last.record)
    } else {
      0
    }
}

spec fn total_weight(stream: [Record]) -> Int { stream.sum(record => weight_of(record)) }

proof fn totals_of_copies(record: Record, copies: Int, bucket: Int, count: BucketCount) {
  require copies >= 0

  spec inside = in_bucket(copies_of(record, copies), bucket, count)
  spec expected = if bucket_for(record.key, count) == bucket { copies } else { 0 }
  claim inside.size == expected and total_weight(inside) == expected * weight_of(record)

  if copies > 0 { totals_of_copies(record, copies - 1, bucket, count) }
}

proof fn totals_of_extras(surpluses: [Surplus], bucket: Int, count: BucketCount) {
  spec first = in_bucket(extra_on(:first, surpluses), bucket, count)
  spec second = in_bucket(extra_on(:second, surpluses), bucket, count)
  claim first.size - second.size == missing_count(surpluses, bucket, count)
  claim total_weight(first) - total_weight(second) == missing_weight(surpluses, bucket, count)

  if surpluses.last() is some(last) {
    totals_of_extras(surpluses[..surpluses.size - 1], bucket, count)
    totals_of_copies(last.record, last.copies, bucket, count)
  }
}

proof fn extras_even_out(
  first: [Bucket],
  second: [Bucket],
  surpluses: [Surplus],
  x: [Record],
  y: [Record],
  at: Int,
) {
  require are_buckets_of(first, x), are_buckets_of(second, y), 0 <= at < first.size
  require is_made_up_by(first, second, surpluses)
  claim not streams.contents_fingerprints_differ(
    in_bucket(x + extra_on(:second, surpluses), at, first.size),
    in_bucket(y + extra_on(:first, surpluses), at, first.size),
  )

  totals_of_extras(surpluses, at, first.size)
}

proof fn contents_are_accounted_for(
  a: Summary,
  b: Summary,
  comparison: Comparison,
  x: [Record],
  y: [Record],
) {
  spec count = a.buckets.size

  require a.describes(x), b.describes(y), a.buckets.size == b.buckets.size
  require every at in 0..count {
    if comparison.contents.lists(at) { bucket_differs_in_contents(a, b, at) }
  }

  require if comparison.records is :probably(surpluses) {
    is_made_up_by(a.buckets, b.buckets, surpluses)
  }

  claim comparison.accounts_for_contents(x, y, count)

  if comparison.records is :probably(surpluses) {
    prove every at in 0..count {
      not streams.contents_fingerprints_differ(
        in_bucket(x + extra_on(:second, surpluses), at, count),
        in_bucket(y + extra_on(:first, surpluses), at, count),
      )
    } by {
      extras_even_out(a.buckets, b.buckets, surpluses, x, y, at)
    }
  }
}
