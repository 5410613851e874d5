// Tallies and summaries as bytes, to save or to send to another process.
//
// Each is a row of parts, with nothing between them. The checksum takes the last 8 bytes, and the
// parts before it, the body, are values in Stet's format.
//
//   A tally's part     Is there                     A reader knows that it is, if
//   1. KeyLimit        unless it's no_key_limit     the body starts with a number
//   2. SavedTally      always
//   3. Sketch          if there's an allowance      the body goes on after part 2
//   4. The checksum    always
//
//   A summary's part
//   1. SavedSummary    always
//   2. Sketches        if there's an allowance      the body goes on after part 1
//   3. The checksum    always
//
// As fields of the saved types, the optional parts would change the bytes even where there's no
// allowance or limit. Without the checksum, a bit that flipped on the way would be reported as a
// difference between the streams.

part of streamprint

import bytes { Anywhere, Bytes }
import xxh
import ./key_table { Slot }

// The bytes were damaged, or didn't come from the matching `encode`.
pub data Unreadable {}

data SavedTally is Bytes { order: Polynomial, buckets: List<Bucket>, keys: List<Slot>? }
data SavedSummary is Bytes { order: Polynomial, buckets: List<Bucket>, key_order: List<Residue>? }

// Each kind seeds its checksum differently, so that one is never read as the other.
const tally_seed: u64 = 1
const summary_seed: u64 = 2

// Returns bytes for a worker to send to whoever joins the chunks. Equal streams needn't give equal
// bytes, so compare their summaries.
pub fn Tally.encode(self) -> List<u8> {
  claim @is_encoded_as(result)

  saved = SavedTally {
    order: @order,
    buckets: @buckets,
    keys: @keys.table().map(table => table.occupied_slots()),
  }

  var body = List<u8>()
  if @keys.limit() != no_key_limit { bytes.encode_to(@keys.limit(), edit body) }
  spec start = body.size
  bytes.encode_to(saved, edit body)
  spec end = body.size
  if @sketch is some(sketch) { bytes.encode_to(sketch, edit body) }
  prove is_tally_body(body, start, end, @keys.limit(), saved, @sketch)
  with_checksum(body, tally_seed)
}

pub fn Tally.decode(encoded: [u8]) -> Tally fails Unreadable {
  claim every sent: Tally {
    if sent.is_encoded_as(encoded) { succeeds and result.has_fingerprints_of(sent) }
  }

  claim if succeeds { has_checksum(encoded, tally_seed) }

  body = without_checksum(encoded, tally_seed)
  var at = 0
  limit = read_optional_limit(body, edit at)
  saved = read_part<SavedTally>(body, edit at)
  sketch = read_optional_last_part<Sketch>(body[at..])

  // A user's project proves this again with a shorter search, so it's spelled out.
  prove every sent: Tally {
    if sent.is_encoded_as(encoded) {
      limit == sent.keys.limit() and saved.is_from(sent) and identical(sketch, sent.sketch)
    }
  }

  if not buckets_add_up(saved.buckets, saved.order) { fail Unreadable {} }
  Tally { order: saved.order, buckets: saved.buckets, keys: saved.key_tracking(limit), sketch }
}

pub fn Summary.encode(self) -> List<u8> {
  claim @is_encoded_as(result)

  saved = SavedSummary { order: @order, buckets: @buckets, key_order: @key_order }

  var body = bytes.encode(saved)
  spec end = body.size
  if @sketches is some(sketches) { bytes.encode_to(sketches, edit body) }
  prove is_summary_body(body, end, saved, @sketches)
  with_checksum(body, summary_seed)
}

pub fn Summary.decode(encoded: [u8]) -> Summary fails Unreadable {
  claim every sent: Summary {
    if sent.is_encoded_as(encoded) { succeeds and identical(result, sent) }
  }

  claim if succeeds { has_checksum(encoded, summary_seed) }

  body = without_checksum(encoded, summary_seed)
  var at = 0
  saved = read_part<SavedSummary>(body, edit at)
  sketches = read_optional_last_part<Sketches>(body[at..])

  if not buckets_add_up(saved.buckets, saved.order) { fail Unreadable {} }
  if saved.key_order is some(sums) and sums.size != saved.buckets.size { fail Unreadable {} }
  if sketches is some(kept) and (kept.keys is none) != (saved.key_order is none) {
    fail Unreadable {}
  }

  Summary { order: saved.order, buckets: saved.buckets, key_order: saved.key_order, sketches }
}

// Reads the limit that a tally's body may start with, and moves `at` past it.
fn read_optional_limit(body: [u8], edit at: Int) -> KeyLimit fails Unreadable {
  proved require at == 0
  claim every limit: KeyLimit {
    every saved: SavedTally {
      every start in 0..=body.size {
        every end in start..=body.size {
          if spells_limit(body[..start], limit) and bytes.spells(body[start..end], saved) {
            succeeds and result == limit and at == start
          }
        }
      }
    }
  }

  // In Stet's format, a number's first byte is below 128, and a SavedTally's isn't.
  starts_with_number = body.first() is some(first) and first < 128
  if starts_with_number { read_part<KeyLimit>(body, edit at) } else { no_key_limit }
}

// Reads the part that starts at `at`, and moves `at` past it.
fn read_part<Part: Bytes<Anywhere>>(body: [u8], edit at: Int) -> Part fails Unreadable {
  claim every part: Part {
    every end in 0..=body.size {
      if 0 <= old at <= end and bytes.spells(body[old at..end], part) {
        succeeds and identical(result, part) and at == end
      }
    }
  }

  bytes.try_decode_at<Part>(body, edit at) else fail Unreadable {}
}

// The rest of a body has to be either empty, or just this part.
fn read_optional_last_part<Part: Bytes<Anywhere>>(rest: [u8]) -> Part? fails Unreadable {
  claim every part: Part? {
    if spells_optional(rest, part) { succeeds and identical(result, part) }
  }

  if rest.is_empty() { return none }
  some(bytes.try_decode<Part>(rest) else fail Unreadable {})
}

fn with_checksum(take body: List<u8>, seed: u64) -> List<u8> {
  claim has_checksum(result, seed) and result[..result.size - 8] == old body

  checksum = xxh.xxh64(body, seed)
  body.put_le64(checksum)
  body
}

// Returns the body, or fails if the checksum is wrong.
fn without_checksum(encoded: [u8], seed: u64) -> [u8] fails Unreadable {
  claim succeeds == has_checksum(encoded, seed)
  claim if succeeds { result == encoded[..encoded.size - 8] }

  if encoded.size < 8 { fail Unreadable {} }
  body = encoded[..encoded.size - 8]
  if encoded.le64(body.size) != xxh.xxh64(body, seed) { fail Unreadable {} }
  body
}

// A join only checks the total for overflow, so the counts of buckets and keys have to add up to
// it.
fn buckets_add_up(buckets: [Bucket], whole: Polynomial) -> Bool {
  buckets.size >= 1 and buckets.sum(bucket => i128(bucket.order.count)) == whole.count
}

// The state isn't saved, since it follows from whether there are keys and a limit.
fn SavedTally.key_tracking(self, limit: KeyLimit) -> KeyTracking fails Unreadable {
  slots = @keys else return if limit == no_key_limit { :never_tracked } else { :past_limit(limit) }
  if slots.sum(slot => i128(slot.order.count)) != @order.count { fail Unreadable {} }

  table = KeyTable.of_occupied_slots(slots) else fail Unreadable {}
  if table.size > limit { fail Unreadable {} }
  :tracking(table, limit)
}

// The claims above are written in terms of these definitions, which are never compiled.

// Whether these are bytes that `encode` could return for this tally.
pub spec fn Tally.is_encoded_as(self, encoded: [u8]) -> Bool {
  has_checksum(encoded, tally_seed) and any saved: SavedTally {
    body = encoded[..encoded.size - 8]
    saved.is_from(self) and any start in 0..=body.size {
      any end in 0..=body.size {
        is_tally_body(body, start, end, @keys.limit(), saved, @sketch)
      }
    }
  }
}

pub spec fn Summary.is_encoded_as(self, encoded: [u8]) -> Bool {
  has_checksum(encoded, summary_seed) and any saved: SavedSummary {
    body = encoded[..encoded.size - 8]
    saved.is_from(self)
      and any end in 0..=body.size { is_summary_body(body, end, saved, @sketches) }
  }
}

// Whether two tallies differ at most in which slots their keys are in.
pub spec fn Tally.has_fingerprints_of(self, other: Tally) -> Bool {
  @order == other.order
    and @buckets == other.buckets
    and @sketch == other.sketch
    and @keys.limit() == other.keys.limit()
    and @tracks_key_order() == other.tracks_key_order()
    and if @keys is :tracking(table, _) and other.keys is :tracking(other_table, _) {
      key_table.has_same_orders(table.slots, other_table.slots)
    }
}

// Whether a body has these parts, with the saved tally in start..end.
spec fn is_tally_body(
  body: [u8],
  start: Int,
  end: Int,
  limit: KeyLimit,
  saved: SavedTally,
  sketch: Sketch?,
) -> Bool {
  0 <= start <= end <= body.size
    and spells_limit(body[..start], limit)
    and bytes.spells(body[start..end], saved)
    and spells_optional(body[end..], sketch)
}

spec fn is_summary_body(body: [u8], end: Int, saved: SavedSummary, sketches: Sketches?) -> Bool {
  0 <= end <= body.size
    and bytes.spells(body[..end], saved)
    and spells_optional(body[end..], sketches)
}

spec fn spells_limit(part: [u8], limit: KeyLimit) -> Bool {
  if limit == no_key_limit { part.is_empty() } else { bytes.spells(part, limit) }
}

spec fn spells_optional<Part: Bytes<Anywhere>>(rest: [u8], part: Part?) -> Bool {
  if part is some(value) { bytes.spells(rest, value) } else { rest.is_empty() }
}

spec fn has_checksum(encoded: [u8], seed: u64) -> Bool {
  encoded.size >= 8
    and encoded.le64(encoded.size - 8) == xxh.xxh64_spec(encoded[..encoded.size - 8], seed)
}

spec fn SavedTally.is_from(self, tally: Tally) -> Bool {
  @order == tally.order
    and @buckets == tally.buckets
    and (@keys is not none) == tally.tracks_key_order()
    and if @keys is some(slots) and tally.keys is :tracking(table, _) {
      key_table.are_occupied_slots_of(slots, table.slots)
    }
}

spec fn SavedSummary.is_from(self, summary: Summary) -> Bool {
  @order == summary.order and @buckets == summary.buckets and @key_order == summary.key_order
}
