// How the fingerprints of a stream follow from those of its parts.

part of streams

pub proof fn order_of_extended(
  before: Polynomial,
  after: Polynomial,
  stream: [Record],
  record: Record,
) {
  require is_order_of(before, stream), after.is_extension(before, weight_of(record))
  claim is_order_of(after, stream + [record])
}

pub proof fn order_of_joined(
  first: Polynomial,
  second: Polynomial,
  both: Polynomial,
  a: [Record],
  b: [Record],
) {
  require is_order_of(first, a), is_order_of(second, b), both.is_join(first, second)
  claim is_order_of(both, a + b)

  order_value_of_join(a, b)
}

proof fn order_value_of_join(a: [Record], b: [Record]) {
  claim order_value(a + b) == (order_value(a) * Int(base).power(b.size) + order_value(b)) % modulus

  if b.last() is some(last) {
    rest = b[..b.size - 1]
    order_value_of_join(a, rest)
    prove (a + b)[..(a + b).size - 1] == a + rest
    horner_step(order_value(a), Int(base).power(rest.size), order_value(rest), weight_of(last))
  }
}

proof fn horner_step(first: Int, shift: Int, second: Int, weight: Int) {
  require first >= 0, shift >= 0, second >= 0, weight >= 0
  claim ((first * shift + second) % modulus * base + weight) % modulus
    == (first * (base * shift) + (second * base + weight) % modulus) % modulus

  residue.factor_can_be_reduced(first * shift + second, base, weight)
}

pub proof fn contents_of_join(a: [Record], b: [Record]) {
  claim contents_value(a + b) == (contents_value(a) + contents_value(b)) % modulus
}

pub proof fn bucket_of_join(a: [Record], b: [Record], bucket: Int, count: BucketCount) {
  claim in_bucket(a + b, bucket, count) == in_bucket(a, bucket, count) + in_bucket(b, bucket, count)
}
