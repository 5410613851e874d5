// Why a list only depends on the fingerprints that reordering, or interleaving, leaves alone.

part of streamprint

import ../sketch { reordering_records_keeps_sketch }

// Whether two summaries have all the same fingerprints that a list of records is drawn from.
internal spec fn Summary.has_contents_of(self, other: Summary) -> Bool {
  @buckets.size == other.buckets.size
    and identical(@sketches?.records, other.sketches?.records)
    and every at in 0..@buckets.size { not bucket_differs_in_contents(self, other, at) }
}

// The same, for a list of keys.
internal spec fn Summary.has_key_order_of(self, other: Summary) -> Bool {
  @has_contents_of(other)
    and @key_order == other.key_order
    and identical(@sketches?.keys, other.sketches?.keys)
}

internal proof fn streams_decide_fingerprints(a: Summary, b: Summary, x: [Record], y: [Record]) {
  require a.describes(x), b.describes(y)
  require a.bucket_count() == b.bucket_count(), a.allowance() == b.allowance()
  claim if is_permutation(x, y) { a.has_contents_of(b) }
  claim if is_interleaving(x, y) and a.tracks_key_order() == b.tracks_key_order() {
    a.has_key_order_of(b)
  }

  if is_interleaving(x, y) { streams.interleaving_is_reordering(x, y) }
  prove every at in 0..a.buckets.size {
    (if is_permutation(x, y) { not bucket_differs_in_contents(a, b, at) })
      and if is_interleaving(x, y) { not bucket_differs_in_key_order(a, b, at) }
  } by {
    bucket_differences_are_real(a, b, x, y, at)
  }

  if a.sketches is some(first) and b.sketches is some(second) and is_permutation(x, y) {
    reordering_records_keeps_sketch(first.records, second.records, x, y)
    if first.keys is some(one) and second.keys is some(other) and is_interleaving(x, y) {
      key_table.interleaving_keeps_sketch(one, other, x, y)
    }
  }
}

internal proof fn stream_decides_summary(a: Summary, b: Summary, x: [Record]) {
  spec is_alike = a.describes(x)
    and b.describes(x)
    and a.bucket_count() == b.bucket_count()
    and a.allowance() == b.allowance()
    and a.tracks_key_order() == b.tracks_key_order()

  claim if is_alike { identical(a, b) }

  if is_alike { streams_decide_fingerprints(a, b, x, x) }
}

proof fn contents_decide_records(a: Summary, b: Summary, c: Summary, d: Summary) {
  require a.buckets.size == b.buckets.size, a.has_contents_of(c), b.has_contents_of(d)
  claim named_records(a, b) == named_records(c, d)
}

proof fn key_order_decides_keys(a: Summary, b: Summary, c: Summary, d: Summary) {
  require a.buckets.size == b.buckets.size, a.has_key_order_of(c), b.has_key_order_of(d)
  claim named_keys(a, b) == named_keys(c, d)
}

internal proof fn fingerprints_decide_lists(a: Summary, b: Summary, c: Summary, d: Summary) {
  claim if compare(a, b) returns first and compare(c, d) returns second {
    (if a.has_contents_of(c) and b.has_contents_of(d) {
      first.records == second.records
        and every at in 0..a.buckets.size { first.contents.lists(at) == second.contents.lists(at) }
    }) and if a.has_key_order_of(c) and b.has_key_order_of(d) { first.keys == second.keys }
  }

  if a.buckets.size == b.buckets.size {
    if a.has_contents_of(c) and b.has_contents_of(d) { contents_decide_records(a, b, c, d) }
    if a.has_key_order_of(c) and b.has_key_order_of(d) { key_order_decides_keys(a, b, c, d) }
  }
}

internal proof fn same_fingerprints_name_nothing(a: Summary, b: Summary) {
  claim if compare(a, b) returns comparison {
    (if a.has_contents_of(b) { comparison.records is :not_kept | :probably([]) })
      and if a.has_key_order_of(b) { comparison.keys is :not_kept | :probably([]) }
  }
}
