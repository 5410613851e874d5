// Why a table's size is the number of distinct keys in its stream.

part of key_table

import ../streams { distinct_keys }

pub proof fn size_of_stream(slots: [Slot], stream: [Record]) {
  require has_distinct_keys(slots), are_keys_of(slots, stream)
  claim key_count(slots) == distinct_keys(stream)

  new_keys_of_stream([], slots, [], stream)
}

proof fn keys_of_both(own: [Slot], next: [Slot], a: [Record], b: [Record]) {
  require has_distinct_keys(own), has_distinct_keys(next), are_keys_of(own, a), are_keys_of(next, b)
  claim distinct_keys(a + b) == key_count(own) + new_key_count(own, next)

  size_of_stream(own, a)
  new_keys_of_stream(own, next, a, b)
}

// Takes away the next table's last slot and its key's records, until there's nothing left of
// either.
proof fn new_keys_of_stream(own: [Slot], next: [Slot], a: [Record], b: [Record]) {
  require has_distinct_keys(next), are_keys_of(own, a), are_keys_of(next, b)
  claim distinct_keys(a + b) == distinct_keys(a) + new_key_count(own, next)
  decreases next.size

  if next.last() is some(last) {
    earlier = next[..next.size - 1]
    rest = if last.is_vacant() { b } else { without_key(b, last.key) }
    lookup_in_prefix(next, next.size - 1)
    prove every key: u64 { is_order_of(lookup(earlier, key), of_key(rest, key)) } by {
      streams.key_without_key(b, last.key, key)
    }

    new_keys_of_stream(own, earlier, a, rest)
    if not last.is_vacant() {
      streams.distinct_without_key(a + b, last.key)
      streams.distinct_without_key(a + rest, last.key)
      prove without_key(a + rest, last.key) == without_key(a + b, last.key)
    }
  } else if b.last() is some(last) {
    prove not of_key(b, last.key).is_empty()
  }
}
