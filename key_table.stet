// Keeps a polynomial for each key of a stream.
//
// This is a hash table with linear probing. It's used in place of a Map because a key's slot can be
// fetched ahead of time, which is about three times as fast once the table outgrows the cache.

part proofs/key_table, proofs/key_order, proofs/key_sketch, proofs/key_limit

import splitmix
import ./mixing
import ./polynomial { Polynomial }
import ./record { BucketCount, Record }
import ./residue { Residue, modulus }
import ./sketch { Allowance, Entry, Sketch, entries_of_extended }
import ./streams { Stream, are_key_orders_of }

// A key, and the fingerprint of its records. A slot with no records is vacant.
pub data Slot { key: u64 = 0, order: Polynomial = Polynomial {} }

pub fn Slot.is_vacant(self) -> Bool { @order.count == 0 }

// How many distinct keys a table may hold.
pub type KeyLimit = Int where it >= 1

// No stream can pass this limit.
pub const no_key_limit: KeyLimit = Int.max_value()

pub data TooManyKeys {}

pub type KeyTable { pub readonly slots: List<Slot>, pub readonly size: Size }
  claim is_sound(@slots) and @size == key_count(@slots) and 2 * @size <= @slots.size

pub fn KeyTable.new() -> KeyTable {
  claim every key: u64 { lookup(result.slots, key) == Polynomial {} }
  claim record_count(result.slots) == 0

  KeyTable { slots: vacant_slots(16), size: 0 }
}

fn vacant_slots(count: Size) -> List<Slot> {
  proved require count.is_power_of_two()
  claim result.size == count
  claim is_sound(result)
  claim key_count(result) == 0 and record_count(result) == 0
  claim every key: u64 { lookup(result, key) == Polynomial {} } by { lookup_of_absent(result, key) }

  List.filled(count, Slot {})
}

// Buckets are chosen by the high bits, so slots use the low ones. A tally of just one bucket's keys
// then still spreads over the whole table.
inline fn home(key: u64, slot_count: Size) -> Size {
  proved require slot_count.is_power_of_two()
  claim result < slot_count

  Size(mixing.scrambled(key) & u64(slot_count - 1))
}

// Returns the key's slot, or else the vacant one where it belongs.
inline fn probe(slots: [Slot], key: u64) -> Size {
  proved require is_sound(slots), key_count(slots) < slots.size
  claim is_place_for(slots, key, result) and slots[result].order == lookup(slots, key)

  spec start = home_of(key, slots.size)
  var at = home(key, slots.size)
  for step in 0..slots.size {
    invariant at == start + step or at == start + step - slots.size
    invariant every passed in 0..slots.size {
      if is_between(start, passed, at) or step == slots.size {
        slots[passed].key != key and not slots[passed].is_vacant()
      }
    }

    if slots[at].key == key or slots[at].is_vacant() {
      proof lookup_at_place(slots, key, at)
      return at
    }

    at = (at + 1) & (slots.size - 1)
  }

  never  // Some slot is vacant.
}

// Starts loading a key's slot, so that it's in the cache when it's needed.
pub inline fn KeyTable.prefetch(self, key: u64) { @slots.prefetch(home(key, @slots.size)) }

// Returns the fingerprint of a key's records, which is empty for a key that hasn't been seen.
pub fn KeyTable.get(self, key: u64) -> Polynomial {
  claim result == lookup(@slots, key)

  @slots[probe(@slots, key)].order
}

// Adds a key's next record. A key that's one too many fails before the table can grow for it.
pub inline fn KeyTable.add(edit self, key: u64, weight: Residue, limit: KeyLimit)
    fails TooManyKeys {
  spec is_new_key = lookup(old @slots, key).count == 0

  proved require record_count(@slots) < Int.max_value()
  claim fails == (is_new_key and old @size >= limit)
  claim if succeeds {
    @size == old @size + (if is_new_key { 1 } else { 0 })
      and record_count(@slots) == record_count(old @slots) + 1
      and lookup(@slots, key).is_extension(lookup(old @slots, key), weight)
  }

  claim every other: u64 {
    other == key or lookup(@slots, other) == lookup(old @slots, other)
  }

  at = probe(@slots, key)
  slot = Slot { key, order: @slots[at].order.extended(weight) }

  // With the limit tested inside this branch, a key that's already here pays nothing for it.
  if @slots[at].is_vacant() {
    if @size >= limit { fail TooManyKeys {} }
    store(edit @slots, at, slot)
    reserve(edit @slots, @size + 1)
    @size += 1
  } else {
    store(edit @slots, at, slot)
  }
}

// Adds the keys of the chunk that comes right after this one. The larger table is kept, and only
// the smaller one is read, so a long run of chunks isn't read again each time that one goes before
// it.
//
// If the two have too many keys between them, this fails without growing, and may be left holding
// either one's keys.
pub fn KeyTable.join(edit self, take next: KeyTable, limit: KeyLimit) fails TooManyKeys {
  proved require record_count(@slots) + record_count(next.slots) <= Int.max_value()
  claim if succeeds {
    record_count(@slots) == record_count(old @slots) + record_count(old next.slots)
      and is_join_of(@slots, old @slots, old next.slots)
      and @size <= limit
  }

  claim every a: Stream {
    every b: Stream {
      if are_keys_of(old @slots, a.records) and are_keys_of(old next.slots, b.records) {
        succeeds == streams.fits_limit(a.records + b.records, limit)
      }
    }
  } by {
    // The count comes out the same, whichever table is kept.
    keys_of_both(old @slots, old next.slots, a.records, b.records)
    keys_of_both(old next.slots, old @slots, b.records, a.records)
    streams.distinct_keys_of_join(a.records, b.records)
  }

  if next.size <= @size {
    @merge(next.slots, :later, limit)
  } else {
    earlier = replace(edit self, next)
    @merge(earlier.slots, :earlier, limit)
  }
}

// Whether another chunk comes right before a table's own, or right after it.
type Position = earlier | later

fn KeyTable.merge(edit self, chunk: [Slot], position: Position, limit: KeyLimit) fails TooManyKeys {
  spec total = old @size + new_key_count(old @slots, chunk)

  proved require record_count(@slots) + record_count(chunk) <= Int.max_value()
  claim succeeds == (total <= limit)
  claim if succeeds {
    record_count(@slots) == record_count(old @slots) + record_count(chunk)
  }

  claim if succeeds and has_distinct_keys(chunk) {
    is_merge_of(@slots, old @slots, chunk, position) and @size == total
  }

  // The table grows now, and never in the loop. The keys arrive in the order of their slots, so
  // they'd crowd one end of a table that only grew as they came.
  new_keys = chunk.count(slot => not slot.is_vacant() and @get(slot.key).count == 0)
  prove new_keys == new_key_count(old @slots, chunk)
  if @size + new_keys > limit { fail TooManyKeys {} }
  reserve(edit @slots, @size + new_keys)

  for done, slot in chunk {
    invariant record_count(@slots) == record_count(old @slots) + record_count(chunk[..done])

    // There's room for every new key, so each probe finds a vacant slot.
    invariant 2 * (old @size + new_keys) <= @slots.size
    invariant @size <= old @size + new_key_count(old @slots, chunk[..done])
    invariant every key: u64 { lookup(@slots, key).count >= lookup(old @slots, key).count }
    invariant if has_distinct_keys(chunk) {
      is_merge_of(@slots, old @slots, chunk[..done], position)
    }

    invariant if has_distinct_keys(chunk) {
      @size == old @size + new_key_count(old @slots, chunk[..done])
    }

    proof lookup_in_prefix(chunk, done)
    proof counts_in_prefix(old @slots, chunk, done)
    if slot.is_vacant() { continue }
    at = probe(@slots, slot.key)
    if @slots[at].is_vacant() { @size += 1 }
    proof slot_count_fits(@slots, at)
    spec before = @slots
    order = match position {
      :earlier => slot.order.joined(@slots[at].order)
      :later => @slots[at].order.joined(slot.order)
    }

    store(edit @slots, at, Slot { key: slot.key, order })
    proof merged_one_more(old @slots, chunk, position, done, before, @slots)
  }
}

// Returns the slots that aren't vacant.
pub fn KeyTable.occupied_slots(self) -> List<Slot> {
  claim are_occupied_slots_of(result, @slots)

  proof vacant_slots_can_go(@slots)
  @slots.filter(slot => not slot.is_vacant())
}

// Builds a table from another's occupied slots. Returns none if a key is there twice, or has no
// records.
pub fn KeyTable.of_occupied_slots(slots: [Slot]) -> KeyTable? {
  proved require record_count(slots) <= Int.max_value()
  claim if are_occupied_slots(slots) {
    result is some(table) and has_same_orders(table.slots, slots)
  }

  claim if result is some(table) {
    record_count(table.slots) == record_count(slots) and table.size == slots.size
  }

  var table = KeyTable.new()
  table.merge(slots, :later, no_key_limit) catch _ { return none }
  if table.size == slots.size { table } else { none }
}

// Adds up the keys' polynomials in each bucket. A sum doesn't depend on how keys were interleaved.
pub fn KeyTable.bucket_sums(self, bucket_count: BucketCount) -> List<Residue> {
  claim result.size == bucket_count
  claim every stream: Stream {
    if are_keys_of(@slots, stream.records) { are_key_orders_of(result, stream.records) }
  } by {
    prove every at in 0..bucket_count {
      result[at] == key_order_total(in_bucket(stream.records, at, bucket_count)) % modulus
    } by {
      total_of_bucket(@slots, stream.records, at, bucket_count)
    }
  }

  var sums: List<Residue> = List.filled(bucket_count, 0)
  for done, slot in @slots {
    invariant every bucket in 0..bucket_count {
      sums[bucket] == bucket_total(@slots[..done], bucket, bucket_count) % modulus
    }

    if slot.is_vacant() { continue }
    at = mixing.bucket_of(slot.key, bucket_count)
    sums[at] = residue.add(sums[at], slot.order.value)
  }

  sums
}

// Returns a sketch of the keys, in which a key cancels out if its fingerprint is the same on both
// sides.
pub fn KeyTable.sketch(self, allowance: Allowance) -> Sketch {
  require allowance >= 1
  claim result.allowance == allowance
  claim every stream: Stream {
    if are_keys_of(@slots, stream.records) { is_key_sketch_of(result, stream.records) }
  }

  var sketch = Sketch.new(allowance)
  for done, slot in @slots {
    invariant sketch.allowance == allowance and sketch.holds(sketch_entries(@slots[..done]))

    if slot.is_vacant() { continue }
    spec before = sketch
    sketch.add(slot.as_entry())
    proof entries_of_extended(before, sketch, sketch_entries(@slots[..done]), slot.as_entry())
  }

  sketch
}

// A key's fingerprint is mixed down to 63 bits, and goes in as its number of copies. As the hash,
// it would leave two entries for a key that both sides have, and use up twice the allowance.
fn Slot.as_entry(self) -> Entry {
  digest = splitmix.mix(mixing.scrambled(u64(@order.count)) +% @order.value)
  Entry { record: Record { key: @key, hash: 0 }, copies: Int(digest >> 1) }
}

inline fn store(edit slots: [Slot], at: Size, slot: Slot) {
  proved require is_sound(slots), is_place_for(slots, slot.key, at), not slot.is_vacant()
  claim is_sound(slots) and slots.size == old slots.size
  claim key_count(slots) == key_count(old slots) + if (old slots)[at].is_vacant() { 1 } else { 0 }
  claim record_count(slots)
    == record_count(old slots) - (old slots)[at].order.count + slot.order.count
  claim every key: u64 {
    lookup(slots, key) == if key == slot.key { slot.order } else { lookup(old slots, key) }
  }

  slots[at] = slot
  proof stored(old slots, slots, at, slot)
}

// Grows the table until that many keys would leave at least half of it vacant.
fn reserve(edit slots: List<Slot>, wanted: Size) {
  require slots.size > 0
  proved require is_sound(slots)
  claim is_sound(slots) and has_same_occupants(slots, old slots)
  claim slots.size >= max(2 * wanted, old slots.size)

  while slots.size < 2 * wanted {
    decreases 2 * wanted - slots.size

    slots = doubled(slots)
  }
}

fn doubled(slots: [Slot]) -> List<Slot> {
  proved require is_sound(slots)
  claim result.size == 2 * slots.size
  claim is_sound(result) and has_same_occupants(result, slots)

  var larger = vacant_slots(2 * slots.size)
  for done, slot in slots {
    invariant has_same_occupants(larger, slots[..done])

    proof lookup_in_prefix(slots, done)
    if slot.is_vacant() { continue }
    at = probe(larger, slot.key)
    store(edit larger, at, slot)
  }

  larger
}

// The claims above are written in terms of these definitions, which are never compiled.

// Whether these slots have the fingerprint of each key of that stream.
pub spec fn are_keys_of(slots: [Slot], stream: [Record]) -> Bool {
  every key: u64 { is_order_of(lookup(slots, key), of_key(stream, key)) }
}

// Whether this sketch has an entry for each key of that stream, made from the key's fingerprint.
pub spec fn is_key_sketch_of(sketch: Sketch, stream: [Record]) -> Bool {
  opaque

  any table: Slots { table.are_behind(sketch, stream) }
}

pub spec fn record_count(slots: [Slot]) -> Int { slots.sum(slot => slot.order.count) }

pub spec fn has_same_orders(a: [Slot], b: [Slot]) -> Bool {
  every key: u64 { lookup(a, key) == lookup(b, key) }
}

pub spec fn are_occupied_slots(slots: [Slot]) -> Bool {
  has_distinct_keys(slots) and every slot in slots { not slot.is_vacant() }
}

pub spec fn are_occupied_slots_of(kept: [Slot], slots: [Slot]) -> Bool {
  are_occupied_slots(kept)
    and has_same_orders(kept, slots)
    and record_count(kept) == record_count(slots)
    and kept.size == key_count(slots)
}

// Whether each key has its records from the first slots, and then those from the second.
pub spec fn is_join_of(both: [Slot], first: [Slot], second: [Slot]) -> Bool {
  every key: u64 {
    lookup(both, key).is_join(lookup(first, key), lookup(second, key))
  }
}

spec fn is_merge_of(both: [Slot], own: [Slot], chunk: [Slot], position: Position) -> Bool {
  match position {
    :earlier => is_join_of(both, chunk, own)
    :later => is_join_of(both, own, chunk)
  }
}

// What these slots hold for a key, wherever it is.
pub spec fn lookup(slots: [Slot], key: u64) -> Polynomial {
  last = slots.last() else return Polynomial {}
  if not last.is_vacant() and last.key == key {
    last.order
  } else {
    lookup(slots[..slots.size - 1], key)
  }
}

pub spec fn has_distinct_keys(slots: [Slot]) -> Bool {
  every i in 0..slots.size {
    every j in 0..slots.size {
      i == j or slots[i].is_vacant() or slots[j].is_vacant() or slots[i].key != slots[j].key
    }
  }
}
