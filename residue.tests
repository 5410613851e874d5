fn exact(a: u64, b: u64, c: u64) -> u64 { u64((i128(a) * i128(b) + i128(c)) % i128(modulus)) }

expect reduce(modulus - 1) == modulus - 1
expect reduce(modulus) == 0
expect reduce(u64.max_value()) == 7

test "sums and products agree with 128-bit arithmetic" (a: Residue, b: Residue, c: Residue) {
  expect add(a, c) == exact(a, 1, c)
  expect multiply_add(a, b, c) == exact(a, b, c)
}

const edges: List<Residue> = [0, 1, 2, 1 << 32, 1 << 60, modulus - 2, modulus - 1]

test "they agree at the ends of the range too" {
  (a, b, c) = (each(edges), each(edges), each(edges))
  expect add(a, c) == exact(a, 1, c)
  expect multiply_add(a, b, c) == exact(a, b, c)
}

test "a power is a repeated product" (base: Residue, exponent: u8) {
  var product: u64 = 1
  for _ in 0..exponent { product = exact(product, base, 0) }
  expect power(base, exponent) == product
}

test "a large power obeys Fermat's little theorem" (base: Residue) {
  expect power(base, Int(modulus)) == base
}
