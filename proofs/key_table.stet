// Why probing finds every key that was stored.

part of key_table

spec fn key_count(slots: [Slot]) -> Int { slots.count(slot => not slot.is_vacant()) }

spec fn new_key_count(slots: [Slot], next: [Slot]) -> Int {
  next.count(slot => not slot.is_vacant() and lookup(slots, slot.key).count == 0)
}

spec fn has_same_occupants(a: [Slot], b: [Slot]) -> Bool {
  key_count(a) == key_count(b) and record_count(a) == record_count(b) and has_same_orders(a, b)
}

spec fn home_of(key: u64, slot_count: Int) -> Int {
  opaque

  if 0 < slot_count <= 1 << 56 and slot_count.is_power_of_two() { home(key, slot_count) } else { 0 }
}

// Whether a probe that goes from one slot to another passes this one, perhaps by wrapping around.
spec fn is_between(from: Int, at: Int, to: Int) -> Bool {
  if from <= to { from <= at < to } else { at >= from or at < to }
}

// Whether a probe for this key passes only other keys on its way to that slot, and stops there.
spec fn is_place_for(slots: [Slot], key: u64, at: Int) -> Bool {
  0 <= at < slots.size
    and (slots[at].is_vacant() or slots[at].key == key)
    and every passed in 0..slots.size {
      if is_between(home_of(key, slots.size), passed, at) {
        not slots[passed].is_vacant() and slots[passed].key != key
      }
    }
}

spec fn is_sound(slots: [Slot]) -> Bool {
  0 < slots.size <= 1 << 56
    and slots.size.is_power_of_two()
    and has_distinct_keys(slots)
    and every at in 0..slots.size {
      if slots[at].is_vacant() {
        slots[at].order.value == 0
      } else {
        is_place_for(slots, slots[at].key, at)
      }
    }
}

proof fn lookup_of_absent(slots: [Slot], key: u64) {
  require every slot in slots { slot.is_vacant() or slot.key != key }
  claim lookup(slots, key) == Polynomial {}
}

proof fn lookup_of_present(slots: [Slot], at: Int) {
  require has_distinct_keys(slots), 0 <= at < slots.size, not slots[at].is_vacant()
  claim lookup(slots, slots[at].key) == slots[at].order

  if at < slots.size - 1 { lookup_of_present(slots[..slots.size - 1], at) }
}

proof fn lookup_in_prefix(slots: [Slot], at: Int) {
  require 0 <= at < slots.size

  spec slot = slots[at]
  claim every key: u64 {
    lookup(slots[..at + 1], key)
      == if not slot.is_vacant() and slot.key == key {
        slot.order
      } else {
        lookup(slots[..at], key)
      }
  }

  claim if has_distinct_keys(slots) and not slot.is_vacant() {
    lookup(slots[..at], slot.key) == Polynomial {}
  }
}

proof fn lookup_at_place(slots: [Slot], key: u64, at: Int) {
  require is_sound(slots), is_place_for(slots, key, at)
  claim lookup(slots, key) == slots[at].order

  if slots[at].is_vacant() { lookup_of_absent(slots, key) } else { lookup_of_present(slots, at) }
}

proof fn stored(before: [Slot], after: [Slot], at: Int, slot: Slot) {
  require is_sound(before), is_place_for(before, slot.key, at), not slot.is_vacant()
  require after == before.with_item_at(at, slot)
  claim is_sound(after)
  claim key_count(after) == key_count(before) + if before[at].is_vacant() { 1 } else { 0 }
  claim every key: u64 {
    lookup(after, key) == if key == slot.key { slot.order } else { lookup(before, key) }
  }

  lookup_of_present(after, at)
  prove every key: u64 {
    if key != slot.key { lookup(after, key) == lookup(before, key) }
  } by {
    lookup_ignores_others(before, after, key)
  }
}

proof fn lookup_ignores_others(a: [Slot], b: [Slot], key: u64) {
  require a.size == b.size
  require every at in 0..a.size {
    a[at] == b[at]
      or ((a[at].is_vacant() or a[at].key != key) and (b[at].is_vacant() or b[at].key != key))
  }

  claim lookup(a, key) == lookup(b, key)

  if a.size > 0 { lookup_ignores_others(a[..a.size - 1], b[..b.size - 1], key) }
}

proof fn merged_one_more(
  own: [Slot],
  chunk: [Slot],
  position: Position,
  done: Int,
  before: [Slot],
  after: [Slot],
) {
  require 0 <= done < chunk.size, not chunk[done].is_vacant()

  spec slot = chunk[done]

  require match position {
    :earlier => lookup(after, slot.key).is_join(slot.order, lookup(before, slot.key))
    :later => lookup(after, slot.key).is_join(lookup(before, slot.key), slot.order)
  }

  require every key: u64 { key == slot.key or lookup(after, key) == lookup(before, key) }

  claim if has_distinct_keys(chunk) and is_merge_of(before, own, chunk[..done], position) {
    is_merge_of(after, own, chunk[..done + 1], position)
  }

  lookup_in_prefix(chunk, done)
}

proof fn slot_count_fits(slots: [Slot], at: Int) {
  require 0 <= at < slots.size
  claim slots[at].order.count <= record_count(slots)
}

proof fn counts_in_prefix(slots: [Slot], next: [Slot], at: Int) {
  require 0 <= at < next.size

  spec is_new = not next[at].is_vacant() and lookup(slots, next[at].key).count == 0
  claim record_count(next[..at + 1]) == record_count(next[..at]) + next[at].order.count
  claim record_count(next[..at + 1]) <= record_count(next)
  claim new_key_count(slots, next[..at + 1])
    == new_key_count(slots, next[..at]) + if is_new { 1 } else { 0 }
  claim new_key_count(slots, next[..at + 1]) <= new_key_count(slots, next)
}

proof fn vacant_slots_can_go(slots: [Slot]) {
  require has_distinct_keys(slots)
  claim are_occupied_slots_of(slots.filter(slot => not slot.is_vacant()), slots)

  if slots.last() is some(last) {
    earlier = slots[..slots.size - 1]
    kept = earlier.filter(slot => not slot.is_vacant())
    vacant_slots_can_go(earlier)
    lookup_in_prefix(slots, slots.size - 1)
    if not last.is_vacant() {
      prove every at in 0..kept.size { kept[at].key != last.key }
    }
  }
}
