// A list is checked against the buckets, whatever the sketches say. tests/lists.tests has what
// honest summaries name.

import ./test/helpers { stream_of, tally_of }

const with_lists = Tally.new(bucket_count: 3, allowance: 5)

// Returns a summary with the buckets of one stream and the sketches of another, as forged bytes
// may.
fn spliced(counted: [Record], sketched: [Record]) -> Summary {
  forged = Summary {
    ..tally_of(counted, Tally.new(bucket_count: 3)).summary(),
    sketches: tally_of(sketched, with_lists).summary().sketches,
  }

  Summary.decode(forged.encode())
}

test "a list of records that the buckets don't bear out gives up" {
  (one, changed) = (Record { key: 0, hash: 1 }, Record { key: 0, hash: 2 })
  other = Record { key: 2, hash: 1 }
  expect bucket_of(one.key, 3) != bucket_of(other.key, 3)
  empty = spliced([], [])
  expect compare(spliced([one], [one]), empty).records is :probably([_])

  sketched: List<Record> = each([], [changed], [other], [one, one], [one, other])
  expect compare(spliced([one], sketched), empty).records == :gave_up
}

test "a list of keys that the buckets don't bear out gives up" {
  (one, other) = (Record { key: 0, hash: 1 }, Record { key: 2, hash: 1 })
  empty = spliced([], [])
  expect compare(spliced([one], [one]), empty).keys == :probably([0])

  sketched: List<Record> = each([], [other], [one, other])
  expect compare(spliced([one], sketched), empty).keys == :gave_up
}

test "a sketch of records doesn't pass for one of keys" {
  tally = tally_of(stream_of([(0, 1), (0, 2)]), with_lists)
  sketch = tally.sketch else panic("it has an allowance")
  forged = Summary { ..tally.summary(), sketches: Sketches { records: sketch, keys: sketch } }
  expect compare(forged, spliced([], [])).keys == :gave_up
}
