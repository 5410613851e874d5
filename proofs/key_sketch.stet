// Why a sketch of keys doesn't depend on which slots they were in.

part of key_table

import ../sketch { reordering_keeps_sketch }
import ../streams { is_interleaving }

spec data Slots { slots: List<Slot> }

spec fn Slots.are_behind(self, sketch: Sketch, stream: [Record]) -> Bool {
  has_distinct_keys(@slots) and are_keys_of(@slots, stream) and sketch.holds(sketch_entries(@slots))
}

spec fn occupied(slots: [Slot]) -> [Slot] { slots.filter(slot => not slot.is_vacant()) }

spec fn sketch_entries(slots: [Slot]) -> [Entry] { occupied(slots).map(slot => slot.as_entry()) }

proof fn copies_of_slot(slots: [Slot], slot: Slot) {
  require has_distinct_keys(slots)
  claim occupied(slots).count_of(slot)
    == if not slot.is_vacant() and lookup(slots, slot.key) == slot.order { 1 } else { 0 }

  if slots.size > 0 { copies_of_slot(slots[..slots.size - 1], slot) }
}

proof fn same_keys_give_same_entries(a: [Slot], b: [Slot]) {
  require has_distinct_keys(a), has_distinct_keys(b), has_same_orders(a, b)
  claim is_permutation(sketch_entries(a), sketch_entries(b))

  prove every slot in occupied(a) + occupied(b) {
    occupied(a).count_of(slot) == occupied(b).count_of(slot)
  } by {
    copies_of_slot(a, slot)  // The key decides how often a slot is in the first table,
    copies_of_slot(b, slot)  // and in the second.
  }

  prove is_permutation(occupied(a), occupied(b))
}

pub proof fn interleaving_keeps_sketch(first: Sketch, second: Sketch, x: [Record], y: [Record]) {
  require is_key_sketch_of(first, x), is_key_sketch_of(second, y), is_interleaving(x, y)
  require first.allowance == second.allowance
  claim identical(first, second)

  prove every a: Slots {
    every b: Slots {
      if a.are_behind(first, x) and b.are_behind(second, y) { identical(first, second) }
    }
  } by {
    same_keys_give_same_entries(a.slots, b.slots)
    reordering_keeps_sketch(first, second, sketch_entries(a.slots), sketch_entries(b.slots))
  }
}
