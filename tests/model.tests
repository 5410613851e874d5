// Checks comparisons against a model that keeps both streams whole. All that the model takes from
// the package is which bucket a key is in.

import streamprint {
  Allowance, Comparison, Finding, KeyLimit, Record, Summary, Surplus, Tally, no_key_limit,
}

fn sorted(stream: [Record]) -> List<Record> {
  stream.sorted_by(record => (record.key, record.hash))
}

fn same_within_each_key(a: [Record], b: [Record]) -> Bool {
  (a + b).all(
    one => a.filter(other => other.key == one.key) == b.filter(other => other.key == one.key)
  )
}

fn expected_finding(
  a: [Record],
  b: [Record],
  bucket_count: Int,
  same: fn([Record], [Record]) -> Bool,
) -> Finding {
  if same(a, b) { return :probably_same }

  var buckets = List<Size>()
  for bucket in 0..bucket_count {
    in_a = a.filter(record => streamprint.bucket_of(record.key, bucket_count) == bucket)
    in_b = b.filter(record => streamprint.bucket_of(record.key, bucket_count) == bucket)
    if not same(in_a, in_b) { buckets.push(bucket) }
  }

  :differs(buckets)
}

fn expected(a: [Record], b: [Record], bucket_count: Int) -> Comparison {
  Comparison {
    contents: expected_finding(a, b, bucket_count, (x, y) => sorted(x) == sorted(y)),
    key_order: expected_finding(a, b, bucket_count, same_within_each_key),
    order: expected_finding(a, b, bucket_count, (x, y) => x == y),
  }
}

fn expected_records(a: [Record], b: [Record]) -> List<Surplus> {
  var distinct = sorted(a + b)
  distinct.dedup()

  var surpluses = List<Surplus>()
  for record in distinct {
    (in_a, in_b) = (a.count(other => other == record), b.count(other => other == record))
    if in_a > in_b {
      surpluses.push(Surplus { record, side: :first, copies: in_a - in_b })
    }

    if in_b > in_a {
      surpluses.push(Surplus { record, side: :second, copies: in_b - in_a })
    }
  }

  surpluses
}

fn expected_keys(a: [Record], b: [Record]) -> List<u64> {
  var keys = (a + b).map(record => record.key).sorted()
  keys.dedup()
  keys.filter(key => a.filter(one => one.key == key) != b.filter(one => one.key == key))
}

fn summary_of(
  stream: [Record],
  bucket_count: Int,
  chunk_size: Int,
  tracks_keys: Bool = true,
  allowance: Allowance = 0,
) -> Summary {
  var whole = Tally.new(bucket_count, tracks_keys, allowance)
  for chunk in stream.chunks(chunk_size) {
    var tally = Tally.new(bucket_count, tracks_keys, allowance)
    tally.add_all(chunk)
    whole.join(tally)
  }

  whole.summary()
}

// Few keys and hashes, so that records often repeat, and keys often share a bucket.
type Small = u8 where it < 6
type Positive = Int where 1 <= it <= 8

type Accident =
  | lose(u8)
  | repeat(u8)
  | change(u8, Small)
  | rekey(u8, Small)
  | swap(u8, u8)
  | move_to_end(u8)

fn after_accidents(stream: [Record], accidents: [Accident]) -> List<Record> {
  var out = copy stream
  for accident in accidents {
    size = out.size
    if size == 0 { break }
    match accident {
      :lose(at) => _ = out.remove(Int(at) % size)
      :repeat(at) => out.push(out[Int(at) % size])
      :change(at, hash) => out[Int(at) % size].hash = hash
      :rekey(at, key) => out[Int(at) % size].key = key
      :swap(at, other) => out.swap(Int(at) % size, Int(other) % size)
      :move_to_end(at) => {
        moved = out.remove(Int(at) % size)
        out.push(moved)
      }
    }
  }

  out
}

test "a copy with accidents gets the model's answer" (
  pairs: List<(Small, Small)>,
  accidents: List<Accident>,
  bucket_count: Positive,
  chunk_sizes: (Positive, Positive),
) {
  source = pairs.map(((key, hash)) => Record { key, hash })
  source_summary = summary_of(source, bucket_count, chunk_sizes.0)
  for count in 0..=accidents.size {
    copied = after_accidents(source, accidents[..count])
    expect streamprint.compare(source_summary, summary_of(copied, bucket_count, chunk_sizes.1))
      == expected(source, copied, bucket_count)
  }
}

// Small records have 36 values, so all the differences are within this.
const ample = 36

test "with an allowance, the findings are the same and the lists are the model's" (
  pairs: List<(Small, Small)>,
  accidents: List<Accident>,
  bucket_count: Positive,
  chunk_sizes: (Positive, Positive),
) {
  source = pairs.map(((key, hash)) => Record { key, hash })
  copied = after_accidents(source, accidents)
  sent = summary_of(copied, bucket_count, chunk_sizes.1, allowance: ample).encode()
  expect streamprint.compare(
    summary_of(source, bucket_count, chunk_sizes.0, allowance: ample),
    Summary.decode(sent),
  )
    == Comparison {
      ..expected(source, copied, bucket_count),
      records: :probably(expected_records(source, copied)),
      keys: :probably(expected_keys(source, copied)),
    }
}

fn is_within_limit(stream: [Record], key_limit: KeyLimit?) -> Bool {
  limit = key_limit else return true
  Set.of(stream.map(record => record.key)).size <= limit
}

// Sends every chunk as bytes, and joins the chunks from the last to the first or the other way.
fn limited_tally(stream: [Record], key_limit: KeyLimit?, chunk_size: Int, backward: Bool) -> Tally {
  chunks = stream.chunks(chunk_size).map(chunk => copy chunk)
  var whole = Tally.new(3, true, ample, key_limit else no_key_limit)
  for chunk in if backward { chunks.reversed() } else { chunks } {
    var tally = Tally.new(3, true, ample, key_limit else no_key_limit)
    tally.add_all(chunk)
    expect tally.tracks_key_order() == is_within_limit(chunk, key_limit)

    var next = Tally.decode(tally.encode())
    if backward { swap(edit whole, edit next) }
    whole.join(next)
  }

  whole
}

test "with key limits, key order is checked for every key or for none" (
  pairs: List<(Small, Small)>,
  accidents: List<Accident>,
  limits: (Positive?, Positive?),
  chunk_sizes: (Positive, Positive),
) {
  source = pairs.map(((key, hash)) => Record { key, hash })
  copied = after_accidents(source, accidents)
  first = limited_tally(source, limits.0, chunk_sizes.0, backward: false).summary()
  second = limited_tally(copied, limits.1, chunk_sizes.1, backward: true).summary()
  (first_fits, second_fits) = (is_within_limit(source, limits.0), is_within_limit(copied, limits.1))
  expect first.encode() == summary_of(source, 3, 99, first_fits, ample).encode()
  expect second.encode() == summary_of(copied, 3, 99, second_fits, ample).encode()

  model = expected(source, copied, 3)
  expect streamprint.compare(first, second) == Comparison {
    ..model,
    key_order: if first_fits and second_fits { model.key_order } else { none },
    records: :probably(expected_records(source, copied)),
    keys: if first_fits and second_fits {
      :probably(expected_keys(source, copied))
    } else {
      :not_kept
    },
  }
}

// The smallest allowance stops coping at around 40 differences.
type Filler = Int where 0 <= it < 80

test "past its allowance, a list is whole or gives up, however the streams were cut" (
  a: List<Record>,
  b: List<Record>,
  filler: Filler,
) {
  first = a + List.filled_by(filler, n => Record { key: u64(n), hash: 0 })
  comparison = streamprint.compare(summary_of(first, 2, 99, true, 1), summary_of(b, 2, 99, true, 1))
  expect comparison.keys is :gave_up or comparison.keys == :probably(expected_keys(first, b))
  expect comparison.records is :gave_up
    or comparison.records == :probably(expected_records(first, b))
  expect comparison
    == streamprint.compare(summary_of(first, 2, 7, true, 1), summary_of(b, 2, 1, true, 1))

  reordered =
    streamprint.compare(summary_of(first.reversed(), 2, 7, true, 1), summary_of(b, 2, 1, true, 1))
  expect reordered.records == comparison.records

  grouped = summary_of(first.sorted_by(record => record.key), 2, 7, true, 1)
  expect streamprint.compare(grouped, summary_of(b, 2, 1, true, 1)).keys == comparison.keys
}

test "interleaving keys never changes the key order" (
  pairs: List<(Small, Small)>,
  turns: List<Small>,
  bucket_count: Positive,
  chunk_size: Positive,
) {
  source = pairs.map(((key, hash)) => Record { key, hash })

  // On its turn, a key sends its oldest waiting record.
  var waiting = copy source, copied = List<Record>()
  for key in turns {
    if waiting.find_where(record => record.key == key) is some(at) {
      copied.push(waiting.remove(at))
    }
  }

  copied.append(waiting)
  comparison = streamprint.compare(
    summary_of(source, bucket_count, chunk_size),
    summary_of(copied, bucket_count, 3),
  )

  expect comparison.contents == :probably_same and comparison.key_order == :probably_same
  expect comparison == expected(source, copied, bucket_count)
}

test "workers that each took their own keys can be joined in any order" (
  pairs: List<(Small, Small)>,
  accidents: List<Accident>,
  owners: [Small; 6],
  arrivals: [u8; 6],
  tracks_keys: Bool,
) {
  source = pairs.map(((key, hash)) => Record { key, hash })
  copied = each(source, after_accidents(source, accidents))

  var whole = Tally.new(3, tracks_keys)
  for worker in [0, 1, 2, 3, 4, 5].sorted_by(worker => arrivals[worker]) {
    var tally = Tally.new(3, tracks_keys)
    tally.add_all(copied.filter(record => owners[Int(record.key)] == worker))
    whole.join(Tally.decode(tally.encode()))
  }

  comparison = streamprint.compare(summary_of(source, 3, 4), whole.summary())
  model = expected(source, copied, 3)
  expect comparison.contents == model.contents
  expect comparison.key_order == if tracks_keys { model.key_order } else { none }
}

test "a tally that doesn't track keys still gets the other answers" (
  a: List<(Small, Small)>,
  b: List<(Small, Small)>,
) {
  first = a.map(((key, hash)) => Record { key, hash })
  second = each(first.reversed(), b.map(((key, hash)) => Record { key, hash }))
  expect streamprint.compare(
    summary_of(first, 3, 2, false),
    summary_of(second, 3, 5, each(false, true)),
  ) == Comparison { ..expected(first, second, 3), key_order: none }
}

test "any two streams get the model's answer" (a: List<Record>, b: List<Record>) {
  expect streamprint.compare(summary_of(a, 5, 3), summary_of(b, 5, 2)) == expected(a, b, 5)
}

test "every pair of streams of up to three records gets the model's answer" {
  // Keys 0 and 1 share a bucket, and key 2 is in the other.
  expect [u64(0), 1, 2].map(key => streamprint.bucket_of(key, 2)) == [0, 0, 1]
  alphabet = [(0, 0), (0, 1), (1, 0), (2, 0)].map(((key, hash)) => {
    Record { key: u64(key), hash: u64(hash) }
  })

  var streams: List<List<Record>> = [[]]
  for at in 0..1 + 4 + 16 {
    for record in alphabet { streams.push(streams[at] + [record]) }
  }

  for a in streams {
    for b in streams {
      expect streamprint.compare(summary_of(a, 2, 3), summary_of(b, 2, 1)) == expected(a, b, 2)
    }
  }
}
