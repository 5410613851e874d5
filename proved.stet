// The package's rules, stated on its real calls from start to finish. This file is only here for
// its proofs, and users can't import it.

import ./streamprint { BucketCount, Comparison, Record, Summary, Tally }
import ./streams { Stream, is_interleaving }

spec fn flattened(chunks: [List<Record>]) -> [Record] {
  last = chunks.last() else return []
  flattened(chunks[..chunks.size - 1]) + last
}

// Tallies each chunk by itself, and joins the tallies.
pub fn summarize(chunks: [List<Record>], bucket_count: BucketCount) -> Summary {
  claim if succeeds { result.describes(flattened(chunks)) }
  claim if succeeds {
    result.bucket_count() == bucket_count and result.tracks_key_order()
  }

  claim if fails { flattened(chunks).size > Int.max_value() }

  var whole = Tally.new(bucket_count)
  for done, chunk in chunks {
    invariant whole.describes(flattened(chunks[..done]))
    invariant whole.bucket_count() == bucket_count and whole.tracks_key_order()

    var tally = Tally.new(bucket_count)
    tally.add_all(chunk)

    proof prefix_is_shorter(chunks, done + 1)
    whole.join(tally)
  }

  whole.summary()
}

proof fn prefix_is_shorter(chunks: [List<Record>], count: Int) {
  require 0 <= count <= chunks.size
  claim flattened(chunks[..count]).size <= flattened(chunks).size

  if count < chunks.size { prefix_is_shorter(chunks[..chunks.size - 1], count) }
}

pub fn compare_chunks(
  a: [List<Record>],
  b: [List<Record>],
  bucket_count: BucketCount,
) -> Comparison {
  spec x = flattened(a)
  spec y = flattened(b)

  claim if x.size <= Int.max_value() and y.size <= Int.max_value() { succeeds }

  // Equal streams match, wherever they were cut.
  claim if succeeds and x == y {
    result.contents is :probably_same
      and result.key_order is some(:probably_same)
      and result.order is :probably_same
  }

  // Reordering never changes the contents, and interleaving keys never changes the key order.
  claim if succeeds and is_permutation(x, y) { result.contents is :probably_same }
  claim if succeeds and is_interleaving(x, y) { result.key_order is some(:probably_same) }

  claim if succeeds { result.has_only_real_differences(x, y, bucket_count) }
  claim if succeeds { result.names_every_miscount(x, y, bucket_count) }
  claim if succeeds { result.reports_unequal_fingerprints(x, y, bucket_count) }
  claim if succeeds {
    result.lists_buckets_in_order(bucket_count) and result.has_nested_findings()
  }

  first = summarize(a, bucket_count)
  second = summarize(b, bucket_count)

  streamprint.compare(first, second)
}
