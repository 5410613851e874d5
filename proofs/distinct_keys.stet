// How a stream's number of distinct keys follows from those of its parts.

part of streams

pub proof fn distinct_without_key(stream: [Record], key: u64) {
  claim distinct_keys(stream)
    == distinct_keys(without_key(stream, key)) + if of_key(stream, key).is_empty() { 0 } else { 1 }

  if stream.last() is some(last) {
    earlier = stream[..stream.size - 1]
    distinct_without_key(earlier, key)
    key_without_key(earlier, key, last.key)
  }
}

// Takes one key at a time out of both streams.
pub proof fn more_keys_count_more(a: [Record], b: [Record]) {
  require every key: u64 { of_key(a, key).is_empty() or not of_key(b, key).is_empty() }
  claim distinct_keys(a) <= distinct_keys(b)
  decreases a.size

  if a.last() is some(last) {
    distinct_without_key(a, last.key)  // The first stream loses a key,
    distinct_without_key(b, last.key)  // and so does the second.
    (rest_of_a, rest_of_b) = (without_key(a, last.key), without_key(b, last.key))
    prove every key: u64 {
      of_key(rest_of_a, key).is_empty() or not of_key(rest_of_b, key).is_empty()
    } by {
      key_without_key(a, last.key, key)
    }

    more_keys_count_more(rest_of_a, rest_of_b)
  }
}

pub proof fn distinct_keys_of_join(a: [Record], b: [Record]) {
  claim distinct_keys(a + b) >= max(distinct_keys(a), distinct_keys(b))
  claim distinct_keys(a + b) == distinct_keys(b + a)

  // A join has every key of each side, in whichever order they come.
  more_keys_count_more(a, a + b)
  more_keys_count_more(b, a + b)
  more_keys_count_more(a + b, b + a)
  more_keys_count_more(b + a, a + b)
}

pub proof fn interleaving_keeps_distinct_keys(a: [Record], b: [Record]) {
  claim if is_interleaving(a, b) { distinct_keys(a) == distinct_keys(b) }

  if is_interleaving(a, b) {
    more_keys_count_more(a, b)
    more_keys_count_more(b, a)
  }
}
