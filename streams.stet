// What each fingerprint of a stream is, written as plainly as possible for the claims to use. None
// of this is compiled.

part proofs/streams

import ./polynomial { Polynomial, base }
import ./record as records { BucketCount, Record }
import ./residue { modulus }

pub spec fn weight_of(record: Record) -> Int {
  opaque

  claim 0 <= result < modulus

  records.weight(record)
}

pub spec fn bucket_for(key: u64, bucket_count: BucketCount) -> Int {
  opaque

  claim 0 <= result < bucket_count

  records.bucket_of(key, bucket_count)
}

pub spec fn in_bucket(stream: [Record], bucket: Int, bucket_count: BucketCount) -> [Record] {
  stream.filter(record => bucket_for(record.key, bucket_count) == bucket)
}

pub spec fn contents_value(stream: [Record]) -> Int {
  stream.sum(record => weight_of(record)) % modulus
}

pub spec fn order_value(stream: [Record]) -> Int {
  claim 0 <= result < modulus

  last = stream.last() else return 0
  (order_value(stream[..stream.size - 1]) * base + weight_of(last)) % modulus
}

pub spec fn is_order_of(order: Polynomial, stream: [Record]) -> Bool {
  order.count == stream.size and order.value == order_value(stream)
}
