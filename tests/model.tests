// Checks comparisons against a model that keeps both streams whole. All that the model takes from
// the package is which bucket a key is in.

import streamprint {
  Comparison, Finding, KeyLimit, Record, Summary, Surplus, Tally, compare, no_key_limit,
}
import ../test/helpers { stream_of, tally_of }

fn sorted(stream: [Record]) -> List<Record> {
  stream.sorted_by(record => (record.key, record.hash))
}

fn same_within_each_key(a: [Record], b: [Record]) -> Bool {
  (a + b).all(
    one => a.filter(other => other.key == one.key) == b.filter(other => other.key == one.key)
  )
}

fn expected_finding(
  a: [Record],
  b: [Record],
  bucket_count: Int,
  same: fn([Record], [Record]) -> Bool,
) -> Finding {
  if same(a, b) { return :probably_same }

  var buckets = List<Size>()
  for bucket in 0..bucket_count {
    in_a = a.filter(record => streamprint.bucket_of(record.key, bucket_count) == bucket)
    in_b = b.filter(record => streamprint.bucket_of(record.key, bucket_count) == bucket)
    if not same(in_a, in_b) { buckets.push(bucket) }
  }

  :differs(buckets)
}

fn expected(a: [Record], b: [Record], bucket_count: Int) -> Comparison {
  Comparison {
    contents: expected_finding(a, b, bucket_count, (x, y) => sorted(x) == sorted(y)),
    key_order: expected_finding(a, b, bucket_count, same_within_each_key),
    order: expected_finding(a, b, bucket_count, (x, y) => x == y),
  }
}

fn expected_records(a: [Record], b: [Record]) -> List<Surplus> {
  var distinct = sorted(a + b)
  distinct.dedup()

  var surpluses = List<Surplus>()
  for record in distinct {
    (in_a, in_b) = (a.count(other => other == record), b.count(other => other == record))
    if in_a > in_b {
      surpluses.push(Surplus { record, side: :first, copies: in_a - in_b })
    }

    if in_b > in_a {
      surpluses.push(Surplus { record, side: :second, copies: in_b - in_a })
    }
  }

  surpluses
}

fn expected_keys(a: [Record], b: [Record]) -> List<u64> {
  var keys = (a + b).map(record => record.key).sorted()
  keys.dedup()
  keys.filter(key => a.filter(one => one.key == key) != b.filter(one => one.key == key))
}

fn is_within_limit(stream: [Record], key_limit: KeyLimit) -> Bool {
  Set.of(stream.map(record => record.key)).size <= key_limit
}

// Tallies each chunk by itself, and joins them from the first to the last, or the other way.
fn summary_of(
  stream: [Record],
  start: Tally,
  chunk_size: Int,
  sends_chunks: Bool = false,
  joins_backward: Bool = false,
) -> Summary {
  chunks = stream.chunks(chunk_size).map(chunk => copy chunk)
  var whole = copy start
  for chunk in if joins_backward { chunks.reversed() } else { chunks } {
    var next = tally_of(chunk, start)
    is_past_limit = start.key_limit() is some(limit) and not is_within_limit(chunk, limit)
    expect next.tracks_key_order() == (start.tracks_key_order() and not is_past_limit)

    if sends_chunks { next = Tally.decode(next.encode()) }
    if joins_backward { swap(edit whole, edit next) }
    whole.join(next)
  }

  whole.summary()
}

// Few keys and hashes, so that records often repeat, and keys often share a bucket.
type Small = u8 where it < 6
type Positive = Int where 1 <= it <= 8

type Accident =
  | lose(u8)
  | repeat(u8)
  | change(u8, Small)
  | rekey(u8, Small)
  | swap(u8, u8)
  | move_to_end(u8)

fn after_accidents(stream: [Record], accidents: [Accident]) -> List<Record> {
  var out = copy stream
  for accident in accidents {
    size = out.size
    if size == 0 { break }
    match accident {
      :lose(at) => _ = out.remove(Int(at) % size)
      :repeat(at) => out.push(out[Int(at) % size])
      :change(at, hash) => out[Int(at) % size].hash = hash
      :rekey(at, key) => out[Int(at) % size].key = key
      :swap(at, other) => out.swap(Int(at) % size, Int(other) % size)
      :move_to_end(at) => {
        moved = out.remove(Int(at) % size)
        out.push(moved)
      }
    }
  }

  out
}

test "a copy with accidents gets the model's answer" (
  pairs: List<(Small, Small)>,
  accidents: List<Accident>,
  bucket_count: Positive,
  chunk_sizes: (Positive, Positive),
) {
  source = pairs.map(((key, hash)) => Record { key, hash })
  start = Tally.new(bucket_count)
  source_summary = summary_of(source, start, chunk_sizes.0)
  for count in 0..=accidents.size {
    copied = after_accidents(source, accidents[..count])
    expect compare(source_summary, summary_of(copied, start, chunk_sizes.1))
      == expected(source, copied, bucket_count)
  }
}

// Small records have 36 values, so all the differences are within this.
const ample = 36

test "with an allowance, the findings are the same and the lists are the model's" (
  pairs: List<(Small, Small)>,
  accidents: List<Accident>,
  bucket_count: Positive,
  chunk_sizes: (Positive, Positive),
) {
  source = pairs.map(((key, hash)) => Record { key, hash })
  copied = after_accidents(source, accidents)
  start = Tally.new(bucket_count, allowance: ample)
  sent = summary_of(copied, start, chunk_sizes.1).encode()
  expect compare(summary_of(source, start, chunk_sizes.0), Summary.decode(sent)) == Comparison {
    ..expected(source, copied, bucket_count),
    records: :probably(expected_records(source, copied)),
    keys: :probably(expected_keys(source, copied)),
  }
}

test "with key limits, key order is checked for every key or for none" (
  pairs: List<(Small, Small)>,
  accidents: List<Accident>,
  limits: (Positive, Positive),
  chunk_sizes: (Positive, Positive),
) {
  source = pairs.map(((key, hash)) => Record { key, hash })
  copied = after_accidents(source, accidents)
  (first_limit, second_limit) = (each(limits.0, no_key_limit), each(limits.1, no_key_limit))
  first_start = Tally.new(bucket_count: 3, allowance: ample, key_limit: first_limit)
  second_start = Tally.new(bucket_count: 3, allowance: ample, key_limit: second_limit)
  first = summary_of(source, first_start, chunk_sizes.0, sends_chunks: true)
  second = summary_of(copied, second_start, chunk_sizes.1, sends_chunks: true, joins_backward: true)

  first_fits = is_within_limit(source, first_limit)
  second_fits = is_within_limit(copied, second_limit)
  for (summary, stream, fits) in [(first, source, first_fits), (second, copied, second_fits)] {
    unlimited = Tally.new(bucket_count: 3, tracks_key_order: fits, allowance: ample)
    expect summary.encode() == summary_of(stream, unlimited, chunk_size: 99).encode()
  }

  model = expected(source, copied, 3)
  expect compare(first, second) == Comparison {
    ..model,
    key_order: if first_fits and second_fits { model.key_order } else { none },
    records: :probably(expected_records(source, copied)),
    keys: if first_fits and second_fits {
      :probably(expected_keys(source, copied))
    } else {
      :not_kept
    },
  }
}

// The smallest allowance stops coping at around 40 differences.
type Filler = Int where 0 <= it < 80

test "past its allowance, a list is whole or gives up, however the streams were cut" (
  a: List<Record>,
  b: List<Record>,
  filler: Filler,
) {
  first = a + List.filled_by(filler, n => Record { key: u64(n), hash: 0 })
  start = Tally.new(bucket_count: 2, allowance: 1)
  comparison =
    compare(summary_of(first, start, chunk_size: 99), summary_of(b, start, chunk_size: 99))
  expect comparison.keys is :gave_up or comparison.keys == :probably(expected_keys(first, b))
  expect comparison.records is :gave_up
    or comparison.records == :probably(expected_records(first, b))

  second = summary_of(b, start, chunk_size: 1)
  expect compare(summary_of(first, start, chunk_size: 7), second) == comparison

  reordered = summary_of(first.reversed(), start, chunk_size: 7)
  expect compare(reordered, second).records == comparison.records

  grouped = summary_of(first.sorted_by(record => record.key), start, chunk_size: 7)
  expect compare(grouped, second).keys == comparison.keys
}

test "interleaving keys never changes the key order" (
  pairs: List<(Small, Small)>,
  turns: List<Small>,
  bucket_count: Positive,
  chunk_size: Positive,
) {
  source = pairs.map(((key, hash)) => Record { key, hash })

  // On its turn, a key sends its oldest waiting record.
  var waiting = copy source, copied = List<Record>()
  for key in turns {
    if waiting.find_where(record => record.key == key) is some(at) {
      copied.push(waiting.remove(at))
    }
  }

  copied.append(waiting)
  start = Tally.new(bucket_count)
  comparison =
    compare(summary_of(source, start, chunk_size), summary_of(copied, start, chunk_size: 3))

  expect comparison.contents == :probably_same and comparison.key_order == :probably_same
  expect comparison == expected(source, copied, bucket_count)
}

test "workers that each took their own keys can be joined in any order" (
  pairs: List<(Small, Small)>,
  accidents: List<Accident>,
  owners: [Small; 6],
  arrivals: [u8; 6],
  tracks_keys: Bool,
) {
  source = pairs.map(((key, hash)) => Record { key, hash })
  copied = each(source, after_accidents(source, accidents))

  start = Tally.new(bucket_count: 3, tracks_key_order: tracks_keys)
  var whole = copy start
  for worker in [0, 1, 2, 3, 4, 5].sorted_by(worker => arrivals[worker]) {
    share = copied.filter(record => owners[Int(record.key)] == worker)
    whole.join(Tally.decode(tally_of(share, start).encode()))
  }

  source_summary = summary_of(source, Tally.new(bucket_count: 3), chunk_size: 4)
  comparison = compare(source_summary, whole.summary())
  model = expected(source, copied, 3)
  expect comparison.contents == model.contents
  expect comparison.key_order == if tracks_keys { model.key_order } else { none }
}

test "a tally that doesn't track keys still gets the other answers" (
  a: List<(Small, Small)>,
  b: List<(Small, Small)>,
) {
  first = a.map(((key, hash)) => Record { key, hash })
  second = each(first.reversed(), b.map(((key, hash)) => Record { key, hash }))
  expect compare(
    summary_of(first, Tally.new(bucket_count: 3, tracks_key_order: false), chunk_size: 2),
    summary_of(
      second,
      Tally.new(bucket_count: 3, tracks_key_order: each(false, true)),
      chunk_size: 5,
    ),
  ) == Comparison { ..expected(first, second, 3), key_order: none }
}

test "any two streams get the model's answer" (a: List<Record>, b: List<Record>) {
  start = Tally.new(bucket_count: 5)
  expect compare(summary_of(a, start, chunk_size: 3), summary_of(b, start, chunk_size: 2))
    == expected(a, b, 5)
}

test "every pair of streams of up to three records gets the model's answer" {
  // Keys 0 and 1 share a bucket, and key 2 is in the other.
  expect [u64(0), 1, 2].map(key => streamprint.bucket_of(key, 2)) == [0, 0, 1]
  alphabet = stream_of([(0, 0), (0, 1), (1, 0), (2, 0)])

  var streams: List<List<Record>> = [[]]
  for at in 0..1 + 4 + 16 {
    for record in alphabet { streams.push(streams[at] + [record]) }
  }

  start = Tally.new(bucket_count: 2)
  for a in streams {
    for b in streams {
      expect compare(summary_of(a, start, chunk_size: 3), summary_of(b, start, chunk_size: 1))
        == expected(a, b, 2)
    }
  }
}
