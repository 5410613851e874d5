// Arithmetic modulo the prime 2^61 - 1. Since 2^61 leaves a remainder of 1, reducing a number takes
// a shift and an addition in place of a division.

pub const modulus: u64 = (1 << 61) - 1

pub type Residue = u64 where it < modulus

pub inline fn reduce(n: u64) -> Residue {
  claim result == n % modulus

  folded = (n & modulus) + (n >> 61)
  if folded >= modulus { folded - modulus } else { folded }
}

pub inline fn add(a: Residue, b: Residue) -> Residue {
  claim result == (a + b) % modulus

  sum = a + b
  if sum >= modulus { sum - modulus } else { sum }
}

pub inline fn multiply_add(a: Residue, b: Residue, c: Residue) -> Residue {
  claim result == (a * b + c) % modulus

  // With b shifted by 3, the product's two words split a * b at bit 61.
  shifted = b << 3
  reduce(a.mul_high(shifted) + ((a *% shifted) >> 3) + c)
}

pub fn power(base: Residue, exponent: Int) -> Residue {
  require exponent >= 0
  claim result == Int(base).power(exponent) % modulus

  var product: Residue = 1, square = base, left = exponent
  while left > 0 {
    invariant product * Int(square).power(left) % modulus == Int(base).power(exponent) % modulus

    proof halving_step(product, square, left)
    if left % 2 == 1 { product = multiply_add(product, square, 0) }
    square = multiply_add(square, square, 0)
    left /= 2
  }

  product
}

pub proof fn factor_can_be_reduced(a: Int, b: Int, c: Int) {
  require a >= 0, b >= 0, c >= 0
  claim (a % modulus * b + c) % modulus == (a * b + c) % modulus
}

proof fn halving_step(product: Int, square: Int, left: Int) {
  require 0 <= product < modulus, square >= 0, left > 0

  spec next = if left % 2 == 1 { product * square % modulus } else { product }
  claim next * (square * square % modulus).power(left / 2) % modulus
    == product * square.power(left) % modulus

  half = (square * square).power(left / 2)
  power_of_product(square, square, left / 2)
  power_of_sum(square, left / 2, left / 2)
  power_of_remainder(square * square, left / 2, modulus)
  factor_can_be_reduced((square * square % modulus).power(left / 2), next, 0)
  factor_can_be_reduced(half, next, 0)
}
