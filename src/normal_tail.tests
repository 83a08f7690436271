// These tests call the real C code.

// Worked out to 60 digits with Python's mpmath.
const reference: List<(F64, F64)> = [
  (-30.0, 2.130958782838292e-198),
  (-10.0, 3.3092601213067226e-24),
  (-1.0, 0.07502601295781802),
  (0.0, 0.3010299956639812),
  (0.5, 0.5106919892652407),
  (1.0, 0.7995455414919705),
  (3.0, 2.869699035929369),
  (8.0, 15.206142551017155),
  (29.999, 197.29616619962135),
  (30.0, 197.30920926166095),
  (30.001, 197.32225275751566),
  (38.0, 315.5397897039625),
  (40.0, 349.43700645934587),
  (1000.0, 217150.6400419944),
  (1e9, 2.1714724095162592e17),
  (4e15, 3.474355855226015e30),
]

test "each formula agrees with the reference" {
  for (z, expected) in reference {
    // Far below the mean, erfc magnifies the rounding of its argument about z squared times.
    tolerance = if z < -1.0 { 1e-12 } else { 2e-15 }
    expect NormalTail.surprise(z).is_near(expected, expected * tolerance)
  }
}

test "the formulas meet where they're switched" {
  seam = each(0.0, 30.0)
  below = NormalTail.surprise(seam.nextafter(-1.0))
  expect NormalTail.surprise(seam).is_near(below, below * 2e-15)
}

test "surprise keeps growing after the probability has underflowed" {
  var z = 25.0
  while z < 4e15 {
    next = z * 1.01
    expect NormalTail.surprise(z) < NormalTail.surprise(next) < F64.infinity()
    z = next
  }
}

test "the ends of the number line have a score" {
  expect NormalTail.surprise(-F64.infinity()) == 0.0
  expect NormalTail.surprise(F64.max_value()) == F64.infinity()
  expect NormalTail.surprise(F64.infinity()) == F64.infinity()
}
