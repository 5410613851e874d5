// Whether a tally tracks the order within each key, and which tallies may therefore be joined.

import ./key_table { KeyLimit, KeyTable, no_key_limit }
import ./record { Record }
import ./residue { Residue }
import ./streams { Stream, fits_limit }

// The only change of state is from `tracking` to `past_limit`. With `tracking` listed first, adding
// a record takes about two more instructions.
pub type KeyTracking =
  // The tally was started without key order, and has no limit.
  | never_tracked
  // Every key so far is in the table. The limit may be `no_key_limit`.
  | tracking(KeyTable, KeyLimit)
  // There were more keys than this limit, so the table was dropped.
  | past_limit(KeyLimit)

pub fn KeyTracking.limit(self) -> KeyLimit {
  match self {
    :tracking(_, limit) | :past_limit(limit) => limit
    :never_tracked => no_key_limit
  }
}

pub fn KeyTracking.table(self) -> read KeyTable? {
  if self is :tracking(table, _) { table } else { none }
}

// Why two ways of tracking keys can't be joined.
pub type Clash = only_one_tracks | different_limits

// A tally that's past its limit still joins one that's within the same limit, or else a join could
// fail just because of where the stream was cut.
pub fn KeyTracking.clash_with(self, next: KeyTracking) -> Clash? {
  claim (result is none) == @may_join(next)

  match (self, next) {
    (:never_tracked, :tracking(_, _)) | (:tracking(_, _), :never_tracked) => :only_one_tracks
    (:never_tracked, _) | (_, :never_tracked) => none  // Neither has a key order to lose.
    (_, _) => if @limit() == next.limit() { none } else { :different_limits }
  }
}

// Adds the stream's next record, which has this weight.
pub inline fn KeyTracking.add(edit self, record: Record, weight: Residue) {
  proved require @is_sound(), @tracked_count() < Int.max_value()
  proved require weight == streams.weight_of(record)
  claim @is_sound() and @follows(old self)
  claim if self is :tracking(_, _) { @tracked_count() == (old self).tracked_count() + 1 }
  claim every stream: Stream {
    if (old self).describes(stream.records) { @describes(stream.records + [record]) }
  } by {
    if (old self) is :tracking(before, _) {
      key_table.size_of_stream(before.slots, stream.records)
      if self is :tracking(after, _) {
        key_table.keys_of_extended(before.slots, after.slots, stream.records, record)
      }
    }
  }

  if edit self is :tracking(table, limit) {
    table.add(record.key, weight, limit) catch _ { self = :past_limit(limit) }
  }
}

// Adds the keys of the chunk that comes right after this one.
pub fn KeyTracking.join(edit self, take next: KeyTracking) {
  spec later = old next

  proved require @is_sound(), next.is_sound(), @may_join(next)
  proved require @tracked_count() + next.tracked_count() <= Int.max_value()
  claim @is_sound() and @follows(old self)
  claim if self is :tracking(_, _) {
    later is :tracking(_, _)
      and @tracked_count() == (old self).tracked_count() + later.tracked_count()
  }

  claim every a: Stream {
    every b: Stream {
      if (old self).describes(a.records) and later.describes(b.records) {
        @describes(a.records + b.records)
      }
    }
  } by {
    streams.distinct_keys_of_join(a.records, b.records)
    if (old self) is :tracking(first, _)
        and later is :tracking(second, _)
        and self is :tracking(both, _) {
      key_table.keys_of_joined(first.slots, second.slots, both.slots, a.records, b.records)
    }
  }

  if edit self is :tracking(table, limit) {
    if take next is :tracking(next_table, _) {
      table.join(next_table, limit) catch _ { self = :past_limit(limit) }
    } else {
      self = :past_limit(limit)
    }
  }
}

// The claims above are written in terms of these definitions, which are never compiled.

// Whether this is the right state for that stream, with the right table.
pub spec fn KeyTracking.describes(self, stream: [Record]) -> Bool {
  match self {
    :tracking(table, limit) =>
      fits_limit(stream, limit) and key_table.are_keys_of(table.slots, stream)
    :past_limit(limit) => not fits_limit(stream, limit)
    :never_tracked => true
  }
}

pub spec fn KeyTracking.is_sound(self) -> Bool {
  match self {
    :tracking(table, limit) => table.size <= limit
    :past_limit(limit) => limit != no_key_limit
    :never_tracked => true
  }
}

// How many records the table has, if there is one.
pub spec fn KeyTracking.tracked_count(self) -> Int {
  if self is :tracking(table, _) { key_table.record_count(table.slots) } else { 0 }
}

// Whether this has the earlier one's limit, and its state too, unless it has since passed the
// limit.
pub spec fn KeyTracking.follows(self, earlier: KeyTracking) -> Bool {
  @limit() == earlier.limit() and match self {
    :tracking(_, _) => earlier is :tracking(_, _)
    :past_limit(_) => earlier is not :never_tracked
    :never_tracked => earlier is :never_tracked
  }
}

pub spec fn KeyTracking.may_join(self, next: KeyTracking) -> Bool {
  if self is :never_tracked or next is :never_tracked {
    self is not :tracking(_, _) and next is not :tracking(_, _)
  } else {
    @limit() == next.limit()
  }
}
