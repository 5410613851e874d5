// The fingerprint of a sequence: the polynomial that has its items as coefficients, first item
// highest, evaluated at a fixed point.

import ./residue { Residue, modulus }

// The first 61 fraction bits of the square root of 3. This is a primitive root, so its powers don't
// repeat for 2^61 - 2 steps, and no two positions that are closer than that have the same weight.
pub const base: Residue = 0x176c_f5d0_b099_54e7

pub type Count = Int where it >= 0

pub data Polynomial { count: Count = 0, value: Residue = 0 }

pub inline fn Polynomial.extended(self, item: Residue) -> Polynomial {
  proved require @count < Int.max_value()
  claim result.is_extension(self, item)

  Polynomial { count: @count + 1, value: residue.multiply_add(@value, base, item) }
}

// Returns the fingerprint of this sequence followed by the next one.
pub fn Polynomial.joined(self, next: Polynomial) -> Polynomial {
  proved require @count + next.count <= Int.max_value()
  claim result.is_join(self, next)

  Polynomial {
    count: @count + next.count,
    value: residue.multiply_add(@value, residue.power(base, next.count), next.value),
  }
}

pub spec fn Polynomial.is_extension(self, before: Polynomial, item: Int) -> Bool {
  @count == before.count + 1 and @value == (before.value * base + item) % modulus
}

pub spec fn Polynomial.is_join(self, first: Polynomial, second: Polynomial) -> Bool {
  @count == first.count + second.count
    and @value == (first.value * Int(base).power(second.count) + second.value) % modulus
}
