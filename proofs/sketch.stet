// Why a sketch depends only on which entries it was given, and not on their order or their chunks.

part of sketch

// What an entry adds to one cell.
spec fn share(entry: Entry, at: Int, cell_count: Int) -> Cell {
  opaque

  if row_count <= cell_count <= 1 << 56
      and any place in places(entry.record, cell_count) { place == at } {
    Cell.of(entry)
  } else {
    Cell {}
  }
}

spec fn total(entries: [Entry], at: Int, cell_count: Int) -> Cell {
  last = entries.last() else return Cell {}
  total(entries[..entries.size - 1], at, cell_count).plus(share(last, at, cell_count))
}

proof fn sums_can_be_regrouped(a: Cell, b: Cell, c: Cell) {
  claim a.plus(b).plus(c) == a.plus(b.plus(c)) and a.plus(b).plus(c) == a.plus(c).plus(b)

  wide_sums_can_be_regrouped(a.keys, b.keys, c.keys)
  wide_sums_can_be_regrouped(a.hashes, b.hashes, c.hashes)
  wide_sums_can_be_regrouped(a.signatures, b.signatures, c.signatures)
}

proof fn wide_sums_can_be_regrouped(a: i128, b: i128, c: i128) {
  claim (a +% b) +% c == a +% (b +% c) and (a +% b) +% c == (a +% c) +% b
}

proof fn total_of_join(a: [Entry], b: [Entry], at: Int, count: Int) {
  claim total(a + b, at, count) == total(a, at, count).plus(total(b, at, count))

  if b.last() is some(last) {
    earlier = b[..b.size - 1]
    total_of_join(a, earlier, at, count)
    sums_can_be_regrouped(total(a, at, count), total(earlier, at, count), share(last, at, count))
  }
}

proof fn total_without(entries: [Entry], position: Int, at: Int, count: Int) {
  require 0 <= position < entries.size
  claim total(entries, at, count)
    == total(entries.without(position), at, count).plus(share(entries[position], at, count))

  last = entries.size - 1
  if position < last {
    rest = entries[..last].without(position)
    total_without(entries[..last], position, at, count)
    prove entries.without(position) == rest + [entries[last]]
    sums_can_be_regrouped(
      total(rest, at, count),
      share(entries[position], at, count),
      share(entries[last], at, count),
    )
  }
}

// Takes the same entry out of both lists, until there's nothing left of either.
proof fn reordering_keeps_total(a: [Entry], b: [Entry], at: Int, count: Int) {
  require is_permutation(a, b)
  claim total(a, at, count) == total(b, at, count)
  decreases a.size

  if a.last() is some(last) {
    if b.find_where(entry => entry == last) is some(position) {
      total_without(b, position, at, count)
      reordering_keeps_total(a[..a.size - 1], b.without(position), at, count)
    }
  }
}

pub proof fn entries_of_extended(before: Sketch, after: Sketch, entries: [Entry], entry: Entry) {
  require before.holds(entries), after.is_extension(before, entry)
  claim after.holds(entries + [entry])
}

pub proof fn records_of_extended(before: Sketch, after: Sketch, stream: [Record], record: Record) {
  require before.holds_records(stream), after.is_extension(before, Entry { record, copies: 1 })
  claim after.holds_records(stream + [record])
}

pub proof fn records_of_joined(
  first: Sketch,
  second: Sketch,
  both: Sketch,
  a: [Record],
  b: [Record],
) {
  require first.holds_records(a), second.holds_records(b), both.is_join(first, second)
  claim both.holds_records(a + b)

  in_a = a.map(record => Entry { record, copies: 1 })
  in_b = b.map(record => Entry { record, copies: 1 })
  prove every at in 0..both.cells.size {
    both.cells[at] == total(in_a + in_b, at, both.cells.size)
  } by {
    total_of_join(in_a, in_b, at, both.cells.size)
  }

  prove both.holds(in_a + in_b)
}

pub proof fn reordering_keeps_sketch(first: Sketch, second: Sketch, a: [Entry], b: [Entry]) {
  require first.holds(a), second.holds(b), first.allowance == second.allowance, is_permutation(a, b)
  claim identical(first, second)

  prove every at in 0..first.cells.size { first.cells[at] == second.cells[at] } by {
    reordering_keeps_total(a, b, at, first.cells.size)
  }
}

pub proof fn reordering_records_keeps_sketch(
  first: Sketch,
  second: Sketch,
  a: [Record],
  b: [Record],
) {
  require first.holds_records(a), second.holds_records(b), first.allowance == second.allowance
  require is_permutation(a, b)
  claim identical(first, second)

  reordering_keeps_sketch(
    first,
    second,
    a.map(record => Entry { record, copies: 1 }),
    b.map(record => Entry { record, copies: 1 }),
  )
}
