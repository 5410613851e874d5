// Keeps a polynomial for each key of a stream.
//
// This is a hash table with linear probing. It's used in place of a Map because a key's slot can be
// fetched ahead of time, which is about three times as fast once the table outgrows the cache.

import ./polynomial { Polynomial }
import ./record as records { BucketCount }
import ./residue { Residue }

// A key, and the fingerprint of its records. A slot with no records is vacant.
pub data Slot { key: u64 = 0, order: Polynomial = Polynomial {} }

pub fn Slot.is_vacant(self) -> Bool { @order.count == 0 }

pub type KeyTable { pub readonly slots: List<Slot>, pub readonly size: Size }
  where slots.size.is_power_of_two()

pub fn KeyTable.new() -> KeyTable { KeyTable { slots: List.filled(16, Slot {}), size: 0 } }

// Buckets are chosen by the high bits, so slots use the low ones. A tally of just one bucket's keys
// then still spreads over the whole table.
inline fn home(key: u64, slot_count: Size) -> Size {
  require slot_count.is_power_of_two()

  Size(records.scrambled(key) & u64(slot_count - 1))
}

// Returns the key's slot, or else the vacant one where it belongs.
inline fn probe(slots: [Slot], key: u64) -> Size {
  require slots.size.is_power_of_two()

  var at = home(key, slots.size)
  while slots[at].key != key and not slots[at].is_vacant() { at = (at + 1) & (slots.size - 1) }
  at
}

// Starts loading a key's slot, so that it's in the cache when it's needed.
pub inline fn KeyTable.prefetch(self, key: u64) { @slots.prefetch(home(key, @slots.size)) }

// Returns the fingerprint of a key's records, which is empty for a key that hasn't been seen.
pub fn KeyTable.get(self, key: u64) -> Polynomial { @slots[probe(@slots, key)].order }

// Adds a key's next record.
pub inline fn KeyTable.add(edit self, key: u64, weight: Residue) {
  at = probe(@slots, key)
  @store(at, Slot { key, order: @slots[at].order.extended(weight) })
}

// Adds the slots of the chunk that comes right after this one.
pub fn KeyTable.join(edit self, next: [Slot]) {
  // The keys arrive in the order of their slots, so they'd pile up in one long run if the table
  // only grew as they came.
  @reserve(@size + next.count(slot => not slot.is_vacant() and @get(slot.key).count == 0))

  for slot in next {
    if slot.is_vacant() { continue }
    at = probe(@slots, slot.key)
    @store(at, Slot { key: slot.key, order: @slots[at].order.joined(slot.order) })
  }
}

// Adds up the keys' polynomials in each bucket. A sum doesn't depend on how keys were interleaved.
pub fn KeyTable.bucket_sums(self, bucket_count: BucketCount) -> List<Residue> {
  claim result.size == bucket_count

  var sums: List<Residue> = List.filled(bucket_count, 0)
  for slot in @slots {
    if slot.is_vacant() { continue }
    at = records.bucket_of(slot.key, bucket_count)
    sums[at] = residue.add(sums[at], slot.order.value)
  }

  sums
}

inline fn KeyTable.store(edit self, at: Size, slot: Slot) {
  is_new = @slots[at].is_vacant()
  @slots[at] = slot
  if is_new {
    @size += 1
    @reserve(@size)
  }
}

// Grows the table until that many keys would leave at least half of it vacant.
fn KeyTable.reserve(edit self, key_count: Size) {
  while @slots.size < 2 * key_count { @slots = doubled(@slots) }
}

fn doubled(slots: [Slot]) -> List<Slot> {
  var larger = List.filled(2 * slots.size, Slot {})
  for slot in slots {
    if slot.is_vacant() { continue }
    at = probe(larger, slot.key)
    larger[at] = slot
  }

  larger
}
