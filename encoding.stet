// Tallies and summaries as bytes, to save or to send to another process.
//
// The bytes end with a checksum. Without one, a bit that flipped on the way would be reported as a
// difference between the streams.
//
// Any sketches go between the other fingerprints and the checksum, and a tally's key limit goes
// first. As fields of the saved types, they'd change the bytes even where there's no allowance or
// limit.

part of streamprint

import bytes { Anywhere, Bytes }
import xxh
import ./key_table { Slot }

// The bytes were damaged, or didn't come from the matching `encode`.
pub data Unreadable {}

Unreadable is Shown {
  fn text(self) -> Text {
    "the fingerprint's bytes are damaged, or are of another kind"
  }
}

data SavedTally is Bytes { order: Polynomial, buckets: List<Bucket>, keys: List<Slot>? }
data SavedSummary is Bytes { order: Polynomial, buckets: List<Bucket>, key_order: List<Residue>? }

// Each kind seeds its checksum differently, so that one is never read as the other.
const tally_seed: u64 = 1
const summary_seed: u64 = 2

// Returns bytes for a worker to send to whoever joins the chunks. Equal streams needn't give equal
// bytes, so compare their summaries.
pub fn Tally.encode(self) -> List<u8> {
  claim @is_encoded_as(result)

  saved = SavedTally {
    order: @order,
    buckets: @buckets,
    keys: @keys.table().map(table => table.entries()),
  }

  with_checksum(tally_body(@keys.limit(), saved, @sketch), tally_seed)
}

pub fn Tally.decode(encoded: [u8]) -> Tally fails Unreadable {
  claim every sent: Tally {
    if sent.is_encoded_as(encoded) { succeeds and result.has_fingerprints_of(sent) }
  }

  claim if succeeds { has_checksum(encoded, tally_seed) }

  (limit, saved, sketch) = tally_parts(checked(encoded, tally_seed))
  if not buckets_add_up(saved.buckets, saved.order) { fail Unreadable {} }

  Tally { order: saved.order, buckets: saved.buckets, keys: saved.key_tracking(limit), sketch }
}

pub fn Summary.encode(self) -> List<u8> {
  claim @is_encoded_as(result)

  saved = SavedSummary { order: @order, buckets: @buckets, key_order: @key_order }
  with_checksum(body_of(saved, @sketches), summary_seed)
}

pub fn Summary.decode(encoded: [u8]) -> Summary fails Unreadable {
  claim every sent: Summary {
    if sent.is_encoded_as(encoded) { succeeds and identical(result, sent) }
  }

  claim if succeeds { has_checksum(encoded, summary_seed) }

  (saved, sketched) = parts_of<SavedSummary, Sketches>(checked(encoded, summary_seed))
  if not buckets_add_up(saved.buckets, saved.order) { fail Unreadable {} }
  if saved.key_order is some(sums) and sums.size != saved.buckets.size { fail Unreadable {} }
  if sketched is some(kept) and (kept.keys is none) != (saved.key_order is none) {
    fail Unreadable {}
  }

  Summary {
    order: saved.order,
    buckets: saved.buckets,
    key_order: saved.key_order,
    sketches: sketched,
  }
}

fn body_of<First: Bytes<Anywhere>, Second: Bytes<Anywhere>>(
  first: First,
  second: Second?,
) -> List<u8> {
  claim is_body_of(result, first, second)

  var body = bytes.encode(first)
  if second is some(value) {
    spec cut = body.size
    bytes.encode_to(value, edit body)

    // A user's project proves this again with a shorter search, so it's spelled out.
    prove cut < body.size and bytes.spells(body[..cut], first) and bytes.spells(body[cut..], value)
  }

  body
}

fn parts_of<First: Bytes<Anywhere>, Second: Bytes<Anywhere>>(body: [u8]) -> (First, Second?)
    fails Unreadable {
  claim every first: First {
    every second: Second? {
      if is_body_of(body, first, second) { succeeds and identical(result, (first, second)) }
    }
  }

  var at = 0
  first = bytes.try_decode_at<First>(body, edit at) else fail Unreadable {}
  if at == body.size { return (first, none) }

  second = bytes.try_decode<Second>(body[at..]) else fail Unreadable {}
  (first, second)
}

fn tally_body(limit: KeyLimit, saved: SavedTally, sketch: Sketch?) -> List<u8> {
  claim is_tally_body(result, limit, saved, sketch)

  rest = body_of(saved, sketch)
  if limit == no_key_limit { return rest }
  var body = bytes.encode(limit)
  spec cut = body.size
  body.extend(rest)
  prove cut < body.size
    and bytes.spells(body[..cut], limit)
    and is_body_of(body[cut..], saved, sketch)
  body
}

// In Stet's format, a number's first byte is below this, and a record's isn't.
const first_record_byte: u8 = 128

fn tally_parts(body: [u8]) -> (KeyLimit, SavedTally, Sketch?) fails Unreadable {
  claim every limit: KeyLimit {
    every saved: SavedTally {
      every sketch: Sketch? {
        if is_tally_body(body, limit, saved, sketch) {
          succeeds and identical(result, (limit, saved, sketch))
        }
      }
    }
  }

  var at = 0, limit: KeyLimit = no_key_limit
  if body.first() is some(first) and first < first_record_byte {
    limit = bytes.try_decode_at<KeyLimit>(body, edit at) else fail Unreadable {}
  }

  (saved, sketch) = parts_of<SavedTally, Sketch>(body[at..])
  (limit, saved, sketch)
}

fn with_checksum(take body: List<u8>, seed: u64) -> List<u8> {
  claim has_checksum(result, seed) and result[..result.size - 8] == old body

  checksum = xxh.xxh64(body, seed)
  body.put_le64(checksum)
  body
}

// Returns the bytes before the checksum.
fn checked(encoded: [u8], seed: u64) -> [u8] fails Unreadable {
  claim succeeds == has_checksum(encoded, seed)
  claim if succeeds { result == encoded[..encoded.size - 8] }

  if encoded.size < 8 { fail Unreadable {} }
  body = encoded[..encoded.size - 8]
  if encoded.le64(body.size) != xxh.xxh64(body, seed) { fail Unreadable {} }
  body
}

// A join only checks the total for overflow, so the counts of buckets and keys have to add up to
// it.
fn buckets_add_up(buckets: [Bucket], whole: Polynomial) -> Bool {
  buckets.size >= 1 and buckets.sum(bucket => i128(bucket.order.count)) == whole.count
}

// The state isn't saved, since it follows from whether there are keys and a limit.
fn SavedTally.key_tracking(self, limit: KeyLimit) -> KeyTracking fails Unreadable {
  slots = @keys else return if limit == no_key_limit { :never_tracked } else { :past_limit(limit) }
  if slots.sum(slot => i128(slot.order.count)) != @order.count { fail Unreadable {} }

  table = KeyTable.of_entries(slots) else fail Unreadable {}
  if table.size > limit { fail Unreadable {} }
  :tracking(table, limit)
}

// The claims above are written in terms of these definitions, which are never compiled.

// Whether these are bytes that `encode` could return for this tally.
pub spec fn Tally.is_encoded_as(self, encoded: [u8]) -> Bool {
  has_checksum(encoded, tally_seed) and any saved: SavedTally {
    is_tally_body(encoded[..encoded.size - 8], @keys.limit(), saved, @sketch)
      and saved.is_from(self)
  }
}

pub spec fn Summary.is_encoded_as(self, encoded: [u8]) -> Bool {
  has_checksum(encoded, summary_seed) and any saved: SavedSummary {
    is_body_of(encoded[..encoded.size - 8], saved, @sketches) and saved.is_from(self)
  }
}

// Whether two tallies differ at most in which slots their keys are in.
pub spec fn Tally.has_fingerprints_of(self, other: Tally) -> Bool {
  @order == other.order
    and @buckets == other.buckets
    and @sketch == other.sketch
    and @keys.limit() == other.keys.limit()
    and @tracks_key_order() == other.tracks_key_order()
    and if @keys is :tracking(table, _) and other.keys is :tracking(other_table, _) {
      key_table.has_same_orders(table.slots, other_table.slots)
    }
}

spec fn is_tally_body(body: [u8], limit: KeyLimit, saved: SavedTally, sketch: Sketch?) -> Bool {
  if limit == no_key_limit { return is_body_of(body, saved, sketch) }
  any cut in 0..body.size {
    bytes.spells(body[..cut], limit) and is_body_of(body[cut..], saved, sketch)
  }
}

spec fn is_body_of<First: Bytes<Anywhere>, Second: Bytes<Anywhere>>(
  body: [u8],
  first: First,
  second: Second?,
) -> Bool {
  value = second else return bytes.spells(body, first)
  any cut in 0..body.size {
    bytes.spells(body[..cut], first) and bytes.spells(body[cut..], value)
  }
}

spec fn has_checksum(encoded: [u8], seed: u64) -> Bool {
  encoded.size >= 8
    and encoded.le64(encoded.size - 8) == xxh.xxh64_spec(encoded[..encoded.size - 8], seed)
}

spec fn SavedTally.is_from(self, tally: Tally) -> Bool {
  @order == tally.order
    and @buckets == tally.buckets
    and (@keys is not none) == tally.tracks_key_order()
    and if @keys is some(entries) and tally.keys is :tracking(table, _) {
      key_table.are_entries_of(entries, table.slots)
    }
}

spec fn SavedSummary.is_from(self, summary: Summary) -> Bool {
  @order == summary.order and @buckets == summary.buckets and @key_order == summary.key_order
}
