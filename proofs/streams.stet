// How the fingerprints of a stream follow from those of its parts.

part of streams

pub proof fn order_of_extended(
  before: Polynomial,
  after: Polynomial,
  stream: [Record],
  record: Record,
) {
  require is_order_of(before, stream), after.is_extension(before, weight_of(record))
  claim is_order_of(after, stream + [record])
}

pub proof fn order_of_joined(
  first: Polynomial,
  second: Polynomial,
  both: Polynomial,
  a: [Record],
  b: [Record],
) {
  require is_order_of(first, a), is_order_of(second, b), both.is_join(first, second)
  claim is_order_of(both, a + b)

  order_value_of_join(a, b)
}

proof fn order_value_of_join(a: [Record], b: [Record]) {
  claim order_value(a + b) == (order_value(a) * Int(base).power(b.size) + order_value(b)) % modulus

  if b.size > 0 { order_value_of_join(a, b[..b.size - 1]) }
}

pub proof fn key_without_key(stream: [Record], removed: u64, key: u64) {
  claim of_key(without_key(stream, removed), key)
    == if key == removed { [] } else { of_key(stream, key) }

  if stream.size > 0 { key_without_key(stream[..stream.size - 1], removed, key) }
}

pub proof fn key_in_bucket(stream: [Record], bucket: Int, count: BucketCount, key: u64) {
  claim of_key(in_bucket(stream, bucket, count), key)
    == if bucket_for(key, count) == bucket { of_key(stream, key) } else { [] }

  if stream.size > 0 { key_in_bucket(stream[..stream.size - 1], bucket, count, key) }
}

pub proof fn total_without_key(stream: [Record], key: u64) {
  claim key_order_total(stream)
    == order_value(of_key(stream, key)) + key_order_total(without_key(stream, key))

  if stream.last() is some(last) {
    earlier = stream[..stream.size - 1]
    total_without_key(earlier, key)
    key_without_key(earlier, key, last.key)
  }
}

// Takes one key at a time out of both streams, which removes the same amount from both totals.
pub proof fn interleaving_keeps_total(a: [Record], b: [Record]) {
  require is_interleaving(a, b)
  claim key_order_total(a) == key_order_total(b)
  decreases a.size

  if a.last() is some(last) {
    total_without_key(a, last.key)
    total_without_key(b, last.key)
    prove every key: u64 {
      of_key(without_key(a, last.key), key) == of_key(without_key(b, last.key), key)
    } by {
      key_without_key(a, last.key, key)
    }

    interleaving_keeps_total(without_key(a, last.key), without_key(b, last.key))
  }
}

pub proof fn reordering_keeps_bucket(a: [Record], b: [Record], bucket: Int, count: BucketCount) {
  require is_permutation(a, b)
  claim is_permutation(in_bucket(a, bucket, count), in_bucket(b, bucket, count))
}

pub proof fn reordering_keeps_contents(a: [Record], b: [Record]) {
  require is_permutation(a, b)
  claim contents_value(a) == contents_value(b) and a.size == b.size
}

pub proof fn interleaving_keeps_bucket(a: [Record], b: [Record], bucket: Int, count: BucketCount) {
  require is_interleaving(a, b)
  claim is_interleaving(in_bucket(a, bucket, count), in_bucket(b, bucket, count))

  prove every key: u64 {
    of_key(in_bucket(a, bucket, count), key) == of_key(in_bucket(b, bucket, count), key)
  } by {
    key_in_bucket(a, bucket, count, key)
  }
}

pub proof fn interleaving_is_reordering(a: [Record], b: [Record]) {
  require is_interleaving(a, b)
  claim is_permutation(a, b)

  // A record's copies are all among its key's records, which are the same in both streams.
  prove every record in a + b { a.count_of(record) == b.count_of(record) } by {
    copies_share_a_key(a, record)  // This holds in the first stream,
    copies_share_a_key(b, record)  // and in the second.
  }
}

proof fn copies_share_a_key(stream: [Record], record: Record) {
  claim stream.count_of(record) == of_key(stream, record.key).count_of(record)

  if stream.size > 0 { copies_share_a_key(stream[..stream.size - 1], record) }
}

pub proof fn split_is_interleaving(stream: [Record], shares: Shares) {
  require shares.split_by_key(stream)
  claim is_interleaving(stream, shares.joined())

  prove every key: u64 { of_key(stream, key) == of_key(shares.joined(), key) } by {
    prove every owner in 0..shares.workers.size {
      if every at in 0..shares.workers.size {
        of_key(shares.workers[at], key) == if at == owner { of_key(stream, key) } else { [] }
      } {
        of_key(stream, key) == of_key(shares.joined(), key)
      }
    } by {
      key_of_one_part(shares.workers, key, owner, of_key(stream, key))
    }
  }
}

proof fn key_of_one_part(parts: [List<Record>], key: u64, owner: Int, own: [Record]) {
  require every at in 0..parts.size {
    of_key(parts[at], key) == if at == owner { own } else { [] }
  }

  claim of_key(flattened(parts), key) == if 0 <= owner < parts.size { own } else { [] }

  if parts.size > 0 { key_of_one_part(parts[..parts.size - 1], key, owner, own) }
}

// Adding the same records to two streams doesn't hide a difference in their contents.
pub proof fn repair_keeps_contents(
  a: [Record],
  b: [Record],
  added: [Record],
  both: [Record],
  bucket: Int,
  count: BucketCount,
) {
  require is_permutation(b + added, both)
  require not contents_fingerprints_differ(
    in_bucket(a + added, bucket, count),
    in_bucket(both, bucket, count),
  )
  claim not contents_fingerprints_differ(in_bucket(a, bucket, count), in_bucket(b, bucket, count))

  reordering_keeps_contents(in_bucket(b + added, bucket, count), in_bucket(both, bucket, count))
}
