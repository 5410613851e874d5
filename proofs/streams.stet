// How the fingerprints of a stream follow from those of its parts.

part of streams

pub proof fn order_of_extended(
  before: Polynomial,
  after: Polynomial,
  stream: [Record],
  record: Record,
) {
  require is_order_of(before, stream), after.is_extension(before, weight_of(record))
  claim is_order_of(after, stream + [record])
}

pub proof fn order_of_joined(
  first: Polynomial,
  second: Polynomial,
  both: Polynomial,
  a: [Record],
  b: [Record],
) {
  require is_order_of(first, a), is_order_of(second, b), both.is_join(first, second)
  claim is_order_of(both, a + b)

  order_value_of_join(a, b)
}

proof fn order_value_of_join(a: [Record], b: [Record]) {
  claim order_value(a + b) == (order_value(a) * Int(base).power(b.size) + order_value(b)) % modulus

  if b.last() is some(last) {
    rest = b[..b.size - 1]
    order_value_of_join(a, rest)
    prove (a + b)[..(a + b).size - 1] == a + rest
    horner_step(order_value(a), Int(base).power(rest.size), order_value(rest), weight_of(last))
  }
}

proof fn horner_step(first: Int, shift: Int, second: Int, weight: Int) {
  require first >= 0, shift >= 0, second >= 0, weight >= 0
  claim ((first * shift + second) % modulus * base + weight) % modulus
    == (first * (base * shift) + (second * base + weight) % modulus) % modulus

  residue.factor_can_be_reduced(first * shift + second, base, weight)
}

pub proof fn contents_of_join(a: [Record], b: [Record]) {
  claim contents_value(a + b) == (contents_value(a) + contents_value(b)) % modulus
}

pub proof fn bucket_of_join(a: [Record], b: [Record], bucket: Int, count: BucketCount) {
  claim in_bucket(a + b, bucket, count) == in_bucket(a, bucket, count) + in_bucket(b, bucket, count)
}

pub proof fn key_of_join(a: [Record], b: [Record], key: u64) {
  claim of_key(a + b, key) == of_key(a, key) + of_key(b, key)
}

pub proof fn key_without_key(stream: [Record], removed: u64, key: u64) {
  claim of_key(without_key(stream, removed), key)
    == if key == removed { [] } else { of_key(stream, key) }

  if stream.size > 0 { key_without_key(stream[..stream.size - 1], removed, key) }
}

pub proof fn key_in_bucket(stream: [Record], bucket: Int, count: BucketCount, key: u64) {
  claim of_key(in_bucket(stream, bucket, count), key)
    == if bucket_for(key, count) == bucket { of_key(stream, key) } else { [] }

  if stream.size > 0 { key_in_bucket(stream[..stream.size - 1], bucket, count, key) }
}

pub proof fn total_without_key(stream: [Record], key: u64) {
  claim key_order_total(stream)
    == order_value(of_key(stream, key)) + key_order_total(without_key(stream, key))

  if stream.last() is some(last) {
    earlier = stream[..stream.size - 1]
    total_without_key(earlier, key)
    key_without_key(earlier, key, last.key)
    key_without_key(stream, key, last.key)
    if last.key == key {
      prove without_key(stream, key) == without_key(earlier, key)
    } else {
      rest = without_key(stream, key)
      prove rest == without_key(earlier, key) + [last]
      prove rest[..rest.size - 1] == without_key(earlier, key)
      prove of_key(stream, key) == of_key(earlier, key)
    }
  }
}

pub proof fn last_key_is_present(stream: [Record]) {
  require stream.size > 0

  spec key = stream[stream.size - 1].key
  claim of_key(stream, key).size > 0 and without_key(stream, key).size < stream.size
}

pub proof fn interleaving_keeps_total(a: [Record], b: [Record]) {
  require is_interleaving(a, b)
  claim key_order_total(a) == key_order_total(b)
  decreases a.size

  if a.last() is some(last) {
    last_key_is_present(a)
    total_without_key(a, last.key)
    total_without_key(b, last.key)
    prove every key: u64 {
      of_key(without_key(a, last.key), key) == of_key(without_key(b, last.key), key)
    } by {
      key_without_key(a, last.key, key)
      key_without_key(b, last.key, key)
    }

    interleaving_keeps_total(without_key(a, last.key), without_key(b, last.key))
  } else if b.last() is some(last) {
    last_key_is_present(b)
    prove of_key(a, last.key) == of_key(b, last.key)
  }
}

pub proof fn reordering_keeps_bucket(a: [Record], b: [Record], bucket: Int, count: BucketCount) {
  require is_permutation(a, b)
  claim is_permutation(in_bucket(a, bucket, count), in_bucket(b, bucket, count))

  permutation_filter(a, b, record => bucket_for(record.key, count) == bucket)
}

pub proof fn reordering_keeps_contents(a: [Record], b: [Record]) {
  require is_permutation(a, b)
  claim contents_value(a) == contents_value(b) and a.size == b.size

  permutation_sum(a, b, record => weight_of(record))
  permutation_size(a, b)
}

pub proof fn interleaving_keeps_bucket(a: [Record], b: [Record], bucket: Int, count: BucketCount) {
  require is_interleaving(a, b)
  claim is_interleaving(in_bucket(a, bucket, count), in_bucket(b, bucket, count))

  prove every key: u64 {
    of_key(in_bucket(a, bucket, count), key) == of_key(in_bucket(b, bucket, count), key)
  } by {
    key_in_bucket(a, bucket, count, key)
    key_in_bucket(b, bucket, count, key)
  }
}
