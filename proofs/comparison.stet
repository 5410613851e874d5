// Why fingerprints that differ come from streams that differ.

part of streamprint

proof fn differences_are_real(
  a: Summary,
  b: Summary,
  comparison: Comparison,
  x: [Record],
  y: [Record],
) {
  spec count = a.buckets.size

  require a.describes(x), b.describes(y), a.buckets.size == b.buckets.size
  require if comparison.contents is :differs(buckets) {
    buckets.size > 0 and every at in buckets { at < count and bucket_differs_in_contents(a, b, at) }
  }

  require if comparison.key_order is some(:differs(buckets)) {
    buckets.size > 0
      and every at in buckets { at < count and bucket_differs_in_key_order(a, b, at) }
  }

  require if comparison.order is :differs(buckets) {
    (buckets.size > 0 or a.order != b.order)
      and every at in buckets { at < count and bucket_differs_in_order(a, b, at) }
  }

  claim comparison.has_only_real_differences(x, y, count)

  if comparison.contents is :differs(buckets) {
    bucket_differences_are_real(a, b, x, y, buckets[0])
    prove every at in buckets {
      not is_permutation(in_bucket(x, at, count), in_bucket(y, at, count))
    }
  }

  if comparison.key_order is some(:differs(buckets)) {
    bucket_differences_are_real(a, b, x, y, buckets[0])
    prove every at in buckets {
      not is_interleaving(in_bucket(x, at, count), in_bucket(y, at, count))
    } by {
      bucket_differences_are_real(a, b, x, y, at)
    }
  }

  if comparison.order is :differs(buckets) and buckets.size > 0 {
    bucket_differences_are_real(a, b, x, y, buckets[0])
    prove every at in buckets { in_bucket(x, at, count) != in_bucket(y, at, count) }
  }
}

proof fn bucket_differences_are_real(a: Summary, b: Summary, x: [Record], y: [Record], at: Int) {
  require a.describes(x), b.describes(y), a.buckets.size == b.buckets.size, 0 <= at < a.buckets.size

  spec in_x = in_bucket(x, at, a.buckets.size)
  spec in_y = in_bucket(y, at, a.buckets.size)
  claim if bucket_differs_in_contents(a, b, at) {
    not is_permutation(in_x, in_y) and not is_permutation(x, y)
  }

  claim if bucket_differs_in_key_order(a, b, at) {
    not is_interleaving(in_x, in_y) and not is_interleaving(x, y)
  }

  claim if bucket_differs_in_order(a, b, at) { in_x != in_y and x != y }

  // Streams with other contents can't have the same key order.
  if is_interleaving(x, y) { streams.interleaving_is_reordering(x, y) }
  if is_interleaving(in_x, in_y) { streams.interleaving_is_reordering(in_x, in_y) }

  // If the streams were alike, this bucket's records would be too.
  if is_permutation(x, y) { streams.reordering_keeps_bucket(x, y, at, a.buckets.size) }
  if is_interleaving(x, y) { streams.interleaving_keeps_bucket(x, y, at, a.buckets.size) }

  // And then so would its fingerprints.
  if is_permutation(in_x, in_y) { streams.reordering_keeps_contents(in_x, in_y) }
  if is_interleaving(in_x, in_y) { streams.interleaving_keeps_total(in_x, in_y) }
}
