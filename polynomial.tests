import ./residue { modulus }

fn polynomial_of(items: [Residue]) -> Polynomial {
  var polynomial = Polynomial {}
  for item in items { polynomial = polynomial.extended(item) }
  polynomial
}

test "joining two sequences is the same as reading both" (a: List<Residue>, b: List<Residue>) {
  expect polynomial_of(a).joined(polynomial_of(b)) == polynomial_of(a + b)
}

test "a leading zero is noticed" { expect polynomial_of([0, 7]) != polynomial_of([7]) }

test "the base is a primitive root" {
  var unfactored = Int(modulus) - 1
  for prime in [2, 3, 5, 7, 11, 13, 31, 41, 61, 151, 331, 1321] {
    expect residue.power(base, (Int(modulus) - 1) / prime) != 1
    while unfactored % prime == 0 { unfactored /= prime }
  }

  expect unfactored == 1
}
