// A table of fixed size, from which the few records that two streams don't share can be read back.
//
// This is an invertible Bloom lookup table. A record is added to one cell in each of four rows.
// When one table is subtracted from another, the records that they share cancel out. A cell that's
// left with a single record gives it away, and taking that out of its other cells uncovers more.
//
// Sketches are saved, so nothing that decides what their cells hold may change.

part proofs/sketch

import bytes { Bytes }
import ./mixing
import ./record { Record, is_before }

// How many differences a sketch is built to name.
pub type Allowance = Int where 0 <= it <= 100_000

// Some copies of a record. A negative number of them takes copies away.
pub data Entry { record: Record, copies: Int }

// The sums over every copy in a cell. They wrap, but are wide enough to be exact once a single
// entry is left. Modulo a prime or 2^64, some numbers of copies would wipe out their record.
data Cell { copies: Int = 0, keys: i128 = 0, hashes: i128 = 0, signatures: i128 = 0 }

inline fn Cell.of(entry: Entry) -> Cell {
  copies = i128(entry.copies)
  Cell {
    copies: entry.copies,
    keys: copies *% i128(entry.record.key),
    hashes: copies *% i128(entry.record.hash),
    signatures: copies *% i128(mixing.signature(entry.record)),
  }
}

inline fn Cell.plus(self, other: Cell) -> Cell {
  Cell {
    copies: @copies +% other.copies,
    keys: @keys +% other.keys,
    hashes: @hashes +% other.hashes,
    signatures: @signatures +% other.signatures,
  }
}

fn Cell.minus(self, other: Cell) -> Cell {
  Cell {
    copies: @copies -% other.copies,
    keys: @keys -% other.keys,
    hashes: @hashes -% other.hashes,
    signatures: @signatures -% other.signatures,
  }
}

// Returns the cell's entry, if it has just one. Several pass for one only if signatures collide.
fn Cell.only_entry(self) -> Entry? {
  // No stream has 2^63 more copies than another.
  if @copies == 0 or @copies == Int.min_value() { return none }

  record = Record { key: try mean(@keys, @copies), hash: try mean(@hashes, @copies) }
  entry = Entry { record, copies: @copies }
  if Cell.of(entry) == self { entry } else { none }
}

fn mean(sum: i128, copies: Int) -> u64? {
  require copies != 0

  if sum == i128.min_value() { none } else { u64.of(sum / copies) }
}

const row_count = 4

// Reading gets stuck in two ways, and a row has to be long enough for both.
// - Two of n entries may share all four cells. With rows of 16 sqrt(n), that's 1 time in 130,000.
// - With under 1.3 cells for each entry, a large tangle is nearly certain. This leaves at least
//   1.6.
fn row_size(allowance: Allowance) -> Size { max((256 * allowance).isqrt(), 2 * allowance / 5) }

pub type Sketch { pub readonly allowance: Allowance, cells: List<Cell> }
  claim @allowance >= 1 and @cells.size == row_count * row_size(@allowance)

pub Sketch is Bytes

pub fn Sketch.new(allowance: Allowance) -> Sketch {
  require allowance >= 1
  claim result.allowance == allowance and result.holds([])

  Sketch { allowance, cells: List.filled(row_count * row_size(allowance), Cell {}) }
}

// Returns a record's cell in each row. Read as a fraction, its signature has a digit for each.
inline fn places(record: Record, cell_count: Size) -> [Size; row_count] {
  proved require cell_count >= row_count
  claim every at in result { at < cell_count }
  claim result[0] < result[1] < result[2] < result[3]

  width = u64(cell_count / row_count)
  var found: [Size; row_count] = [0; row_count], fraction = mixing.signature(record)
  for row in 0..row_count {
    invariant every done in 0..row { done * width <= found[done] < (done + 1) * width }

    found[row] = row * Size(width) + Size(fraction.mul_high(width))
    fraction = fraction *% width
  }

  found
}

pub inline fn Sketch.add(edit self, entry: Entry) {
  claim @is_extension(old self, entry)

  cell = Cell.of(entry)
  chosen = places(entry.record, @cells.size)
  for row, at in chosen {
    invariant every other in 0..@cells.size {
      @cells[other]
        == if any done in 0..row { chosen[done] == other } {
          (old @cells)[other].plus(cell)
        } else {
          (old @cells)[other]
        }
    }

    @cells[at] = @cells[at].plus(cell)
  }
}

pub fn Sketch.join(edit self, other: Sketch) {
  require @allowance == other.allowance
  claim @is_join(old self, other)

  for at, cell in other.cells { @cells[at] = @cells[at].plus(cell) }
}

// Returns how many more copies of each record this sketch has than the other, leaving out the
// records that they agree on, in order of key and then hash. Returns none unless it finds them all.
pub fn Sketch.differences(self, other: Sketch) -> List<Entry>? {
  require @allowance == other.allowance
  claim if result is some(entries) {
    every entry in entries { entry.is_difference() }
  }

  claim if result is some(entries) {
    every at in 1..entries.size { is_before(entries[at - 1].record, entries[at].record) }
  }

  claim if identical(self, other) { result is some([]) }

  var cells = List.filled_by(@cells.size, at => @cells[at].minus(other.cells[at]))
  var unread: List<Size> = List.filled_by(cells.size, at => Size(at)), found = List<Entry>()

  // Each entry that's found leaves a cell empty for good, so there can't be more entries than
  // cells. Only forged cells could go on for longer.
  while found.size < cells.size and unread.pop() is some(next) {
    decreases (cells.size - found.size, unread.size)
    invariant every entry in found { entry.is_difference() }
    invariant if identical(self, other) {
      found.is_empty() and every cell in cells { cell == Cell {} }
    }

    entry = cells[next].only_entry() else continue
    cell = cells[next]
    found.push(entry)
    for at in places(entry.record, cells.size) {
      cells[at] = cells[at].minus(cell)
      unread.push(at)
    }
  }

  if cells.any(cell => cell != Cell {}) { return none }

  found.sort_by(entry => (entry.record.key, entry.record.hash))
  if repeats_a_record(found) { none } else { found }
}

fn repeats_a_record(sorted: [Entry]) -> Bool {
  any at in 1..sorted.size { sorted[at - 1].record == sorted[at].record }
}

// The claims above are written in terms of these definitions, which are never compiled.

pub spec fn Entry.is_difference(self) -> Bool { @copies != 0 and @copies != Int.min_value() }

// Whether each cell has the sums of those of these entries that belong in it.
pub spec fn Sketch.holds(self, entries: [Entry]) -> Bool {
  opaque

  every at in 0..@cells.size { @cells[at] == total(entries, at, @cells.size) }
}

pub spec fn Sketch.holds_records(self, stream: [Record]) -> Bool {
  opaque

  @holds(stream.map(record => Entry { record, copies: 1 }))
}

pub spec fn Sketch.is_extension(self, before: Sketch, entry: Entry) -> Bool {
  @allowance == before.allowance
    and @cells.size == before.cells.size
    and every at in 0..@cells.size {
      @cells[at] == before.cells[at].plus(share(entry, at, @cells.size))
    }
}

pub spec fn Sketch.is_join(self, first: Sketch, second: Sketch) -> Bool {
  @allowance == first.allowance
    and @cells.size == first.cells.size
    and @cells.size == second.cells.size
    and every at in 0..@cells.size { @cells[at] == first.cells[at].plus(second.cells[at]) }
}
