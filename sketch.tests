fn sketch_of(entries: [Entry], allowance: Allowance = 40) -> Sketch {
  var sketch = Sketch.new(allowance)
  for entry in entries { sketch.add(entry) }
  sketch
}

fn entry(key: u64, hash: u64, copies: Int = 1) -> Entry {
  Entry { record: Record { key, hash }, copies }
}

type Small = u8 where it < 6

test "the differences are those of a plain count" (
  a: List<(Small, Small, u8)>,
  b: List<(Small, Small, u8)>,
) {
  first = a.map(((key, hash, copies)) => entry(key, hash, copies))
  second = b.map(((key, hash, copies)) => entry(key, hash, copies))

  var expected = List<Entry>()
  for key in u64(0)..6 {
    for hash in u64(0)..6 {
      record = Record { key, hash }
      copies = first.filter(one => one.record == record).sum(one => one.copies)
        - second.filter(one => one.record == record).sum(one => one.copies)
      if copies != 0 { expected.push(Entry { record, copies }) }
    }
  }

  expect sketch_of(first).differences(sketch_of(second)) == expected
}

test "a join is the same as adding the entries" (a: List<Entry>, b: List<Entry>) {
  var joined = sketch_of(a)
  joined.join(sketch_of(b))
  expect joined == sketch_of(b + a)
}

test "no number of copies hides a record, whatever else the sketches share" {
  (prime, most) = ((1 << 61) - 1, u64.max_value())
  copies = each(1, 1 << 32, prime, 2 * prime, 1 << 62, Int.max_value()) * each(1, -1)
  extra = [entry(0, 0, copies), entry(0, most, copies), entry(most, most, copies)]
  common = List.filled_by(100, n => entry(most - u64(n), most, Int.max_value()))
  expect sketch_of(common + extra, 3).differences(sketch_of(common, 3)) == extra
}

// In a cell with hashes 1 and 3, the mean is 2.
test "two records aren't taken for the one between them" {
  expect Cell.of(entry(5, 1)).plus(Cell.of(entry(5, 3))).only_entry() is none
  expect Cell.of(entry(5, 2, 2)).only_entry() == entry(5, 2, 2)
}

test "it names as many as its allowance, and never just some of too many" {
  allowance = each(1, 2, 10, 100, 1600)
  entries = List.filled_by(100 * allowance, n => entry(7, u64(n)))
  empty = Sketch.new(allowance)
  expect sketch_of(entries[..allowance], allowance).differences(empty) == entries[..allowance]
  for count in [2 * allowance, 10 * allowance] {
    found = sketch_of(entries[..count], allowance).differences(empty)
    expect found is none or found == entries[..count]
  }

  expect sketch_of(entries, allowance).differences(empty) is none
}

// Taking such a record out of its other cells leaves it there with the opposite sign, and taking
// that out puts it back.
test "reading ends if a record is missing from some of its cells" {
  var forged = sketch_of([entry(1, 2)])
  for at in places(Record { key: 1, hash: 2 }, forged.cells.size)[..each(1..row_count)] {
    forged.cells[at] = Cell {}
  }

  expect forged.differences(sketch_of([])) is none
}

test "a cell with the most extreme sums gives no entry" {
  sum = each(i128.min_value(), i128.max_value())
  copies = each(-1, 1, Int.min_value())
  expect Cell { copies, keys: sum, hashes: sum, signatures: sum }.only_entry() is none
}

// These numbers were worked out from the formulas, in another language. If this test has to change,
// sketches that were saved earlier can no longer be read against new ones.
test "a record's cells never change" {
  expect [1, 10, 1000, 1600, 100_000].map(allowance => row_size(allowance))
    == [16, 50, 505, 640, 40_000]

  var expected = List.filled(4 * 505, Cell {})
  for at in [428, 856, 1183, 1803] {
    expected[at] = Cell { copies: 1, keys: 2, hashes: 20, signatures: 0xd951_ab87_8bb5_843f }
  }

  expect sketch_of([entry(2, 20)], 1000).cells == expected
}
