// How a stream's buckets follow from those of its parts.

part of streamprint

import ../streams { weight_of }

spec fn Bucket.is_extension(self, before: Bucket, weight: Int) -> Bool {
  @contents == (before.contents + weight) % modulus and @order.is_extension(before.order, weight)
}

spec fn Bucket.is_join(self, first: Bucket, second: Bucket) -> Bool {
  @contents == (first.contents + second.contents) % modulus
    and @order.is_join(first.order, second.order)
}

proof fn buckets_of_extended(before: [Bucket], after: [Bucket], stream: [Record], record: Record) {
  require are_buckets_of(before, stream), after.size == before.size
  require every at in 0..after.size {
    if at == bucket_for(record.key, after.size) {
      after[at].is_extension(before[at], weight_of(record))
    } else {
      after[at] == before[at]
    }
  }

  claim are_buckets_of(after, stream + [record])

  prove every at in 0..after.size {
    after[at].describes(in_bucket(stream + [record], at, after.size))
  } by {
    earlier = in_bucket(stream, at, after.size)
    if at == bucket_for(record.key, after.size) {
      // Only the record's own bucket changes, and it grows just as the whole stream does.
      streams.order_of_extended(before[at].order, after[at].order, earlier, record)
    }
  }
}

proof fn buckets_of_joined(
  first: [Bucket],
  second: [Bucket],
  both: [Bucket],
  a: [Record],
  b: [Record],
) {
  require are_buckets_of(first, a), are_buckets_of(second, b)
  require first.size == both.size, second.size == both.size
  require every at in 0..both.size { both[at].is_join(first[at], second[at]) }
  claim are_buckets_of(both, a + b)

  prove every at in 0..both.size { both[at].describes(in_bucket(a + b, at, both.size)) } by {
    in_a = in_bucket(a, at, both.size)
    in_b = in_bucket(b, at, both.size)
    streams.order_of_joined(first[at].order, second[at].order, both[at].order, in_a, in_b)
  }
}

spec fn record_count_of(buckets: [Bucket]) -> Int { buckets.sum(bucket => bucket.order.count) }

proof fn counts_of_joined(first: [Bucket], second: [Bucket], both: [Bucket]) {
  require first.size == both.size, second.size == both.size
  require every at in 0..both.size {
    both[at].order.count == first[at].order.count + second[at].order.count
  }

  claim record_count_of(both) == record_count_of(first) + record_count_of(second)

  last = both.size - 1
  if last >= 0 {
    counts_of_joined(first[..last], second[..last], both[..last])
  }
}

proof fn counts_can_be_added(first: [Bucket], second: [Bucket]) {
  require first.size == second.size
  require record_count_of(first) + record_count_of(second) <= Int.max_value()
  claim every at in 0..first.size {
    first[at].order.count + second[at].order.count <= Int.max_value()
  }
}
