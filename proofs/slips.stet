// Why one changed record, or one swap of neighbors, always changes a fingerprint.

part of streams

pub proof fn change_shows(slip: Slip, x: [Record], y: [Record], count: BucketCount) {
  require slip.is_change(x, y)

  spec at = bucket_for(slip.first.key, count)
  claim contents_fingerprints_differ(in_bucket(x, at, count), in_bucket(y, at, count))
}

pub proof fn swap_shows(slip: Slip, x: [Record], y: [Record], count: BucketCount) {
  require slip.is_swap(x, y)

  spec key = slip.first.key
  spec at = bucket_for(key, count)
  claim order_fingerprints_differ(x, y)
  claim if slip.second.key == key {
    key_order_fingerprints_differ(in_bucket(x, at, count), in_bucket(y, at, count))
  }

  swap_changes_order(slip.before, slip.first, slip.second, slip.after)
  if slip.second.key == key {
    before = in_bucket(slip.before, at, count)
    after = in_bucket(slip.after, at, count)
    prove in_bucket(x, at, count) == before + [slip.first, slip.second] + after
    prove in_bucket(y, at, count) == before + [slip.second, slip.first] + after
    swap_changes_key_order(before, slip.first, slip.second, after)
  }
}

proof fn swap_changes_key_order(before: [Record], a: Record, b: Record, after: [Record]) {
  require weight_of(a) != weight_of(b), a.key == b.key

  spec x = before + [a, b] + after
  spec y = before + [b, a] + after
  claim key_order_fingerprints_differ(x, y)

  total_without_key(x, a.key)
  total_without_key(y, a.key)
  prove without_key(x, a.key) == without_key(y, a.key)
  prove of_key(x, a.key) == of_key(before, a.key) + [a, b] + of_key(after, a.key)
  prove of_key(y, a.key) == of_key(before, a.key) + [b, a] + of_key(after, a.key)
  swap_changes_order(of_key(before, a.key), a, b, of_key(after, a.key))
}

proof fn swap_changes_order(before: [Record], a: Record, b: Record, after: [Record]) {
  require weight_of(a) != weight_of(b)
  claim order_value(before + [a, b] + after) != order_value(before + [b, a] + after)

  if after.last() is some(last) {
    earlier = after[..after.size - 1]
    swap_changes_order(before, a, b, earlier)
    step_keeps_apart(
      order_value(before + [a, b] + earlier),
      order_value(before + [b, a] + earlier),
      weight_of(last),
    )
  } else {
    two_steps_differ(order_value(before), weight_of(a), weight_of(b))
  }
}

proof fn step_keeps_apart(a: Int, b: Int, item: Int) {
  require 0 <= a < modulus, 0 <= b < modulus, a != b, item >= 0
  claim (a * base + item) % modulus != (b * base + item) % modulus

  multiple = (a * base + item) / modulus - (b * base + item) / modulus
  factor_cancels(a - b, base, inverse_of_base, multiple)
}

proof fn two_steps_differ(start: Int, a: Int, b: Int) {
  require start >= 0, 0 <= a < modulus, 0 <= b < modulus, a != b
  claim ((start * base + a) % modulus * base + b) % modulus
    != ((start * base + b) % modulus * base + a) % modulus

  residue.factor_can_be_reduced(start * base + a, base, b)
  residue.factor_can_be_reduced(start * base + b, base, a)
  multiple = ((start * base + a) * base + b) / modulus - ((start * base + b) * base + a) / modulus
  factor_cancels(a - b, base - 1, inverse_of_base_less_one, multiple)
}

// By Fermat's little theorem.
const inverse_of_base: Residue = residue.power(base, Int(modulus) - 2)
const inverse_of_base_less_one: Residue = residue.power(base - 1, Int(modulus) - 2)

proof fn factor_cancels(difference: Int, factor: Int, inverse: Int, multiple: Int) {
  require difference != 0, difference.abs() < modulus, factor * inverse % modulus == 1
  claim difference * factor != multiple * modulus

  if difference * factor == multiple * modulus {
    prove difference == modulus * (multiple * inverse - difference * (factor * inverse / modulus))
  }
}
