// How a key table, and its sums, follow from the stream that it was given.

part of key_table

import ../streams { bucket_for, in_bucket, is_order_of, key_order_total, of_key, without_key }

spec fn bucket_total(slots: [Slot], bucket: Int, count: BucketCount) -> Int {
  claim result >= 0

  last = slots.last() else return 0
  is_in_bucket = not last.is_vacant() and bucket_for(last.key, count) == bucket
  bucket_total(slots[..slots.size - 1], bucket, count)
    + if is_in_bucket { Int(last.order.value) } else { 0 }
}

pub proof fn keys_of_extended(before: [Slot], after: [Slot], stream: [Record], record: Record) {
  require are_keys_of(before, stream)
  require lookup(after, record.key)
    .is_extension(lookup(before, record.key), streams.weight_of(record))
  require every other: u64 {
    other == record.key or lookup(after, other) == lookup(before, other)
  }

  claim are_keys_of(after, stream + [record])
}

pub proof fn keys_of_joined(first: [Slot], second: [Slot], both: [Slot], a: [Record], b: [Record]) {
  require are_keys_of(first, a), are_keys_of(second, b), is_join_of(both, first, second)
  claim are_keys_of(both, a + b)

  prove every key: u64 { is_order_of(lookup(both, key), of_key(a + b, key)) } by {
    streams.order_of_joined(
      lookup(first, key),
      lookup(second, key),
      lookup(both, key),
      of_key(a, key),
      of_key(b, key),
    )
  }
}

proof fn total_of_bucket(slots: [Slot], stream: [Record], bucket: Int, count: BucketCount) {
  require has_distinct_keys(slots), are_keys_of(slots, stream)
  claim bucket_total(slots, bucket, count) == key_order_total(in_bucket(stream, bucket, count))

  selected = in_bucket(stream, bucket, count)
  prove every key: u64 {
    is_order_of(lookup_in_bucket(slots, key, bucket, count), of_key(selected, key))
  } by {
    streams.key_in_bucket(stream, bucket, count, key)
  }

  total_of_part(slots, selected, bucket, count)
}

spec fn lookup_in_bucket(slots: [Slot], key: u64, bucket: Int, count: BucketCount) -> Polynomial {
  if bucket_for(key, count) == bucket { lookup(slots, key) } else { Polynomial {} }
}

// Takes away the last slot and its key's records, until there's nothing left of either.
proof fn total_of_part(slots: [Slot], stream: [Record], bucket: Int, count: BucketCount) {
  require has_distinct_keys(slots)
  require every key: u64 {
    is_order_of(lookup_in_bucket(slots, key, bucket, count), of_key(stream, key))
  }

  claim bucket_total(slots, bucket, count) == key_order_total(stream)
  decreases slots.size

  if slots.last() is some(last) {
    earlier = slots[..slots.size - 1]
    rest = if last.is_vacant() { stream } else { without_key(stream, last.key) }
    lookup_in_prefix(slots, slots.size - 1)
    prove every key: u64 {
      is_order_of(lookup_in_bucket(earlier, key, bucket, count), of_key(rest, key))
    } by {
      streams.key_without_key(stream, last.key, key)
    }

    total_of_part(earlier, rest, bucket, count)
    streams.total_without_key(stream, last.key)
  }
}
