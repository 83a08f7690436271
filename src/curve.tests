// Stands in for the C library, with a curve of its own.
type FakeTail = ramp | noise | flat

FakeTail is NormalTail {
  fn surprise(self, z: F64) -> Surprise {
    match self {
      :ramp => max(z, 0.0)
      :noise => F64((z.bits() *% 0x9e3779b97f4a7c15) >> 54)  // It jumps with every bit of z.
      :flat => 1.0
    }
  }
}

fn normal(z: F64) -> Surprise { NormalTail.surprise(z) }

test "a curve that already rises is left alone" (x: Finite) with NormalTail = FakeTail.ramp {
  expect rising(x) == max(x, 0.0)
}

test "even noise is made to rise" (a: Finite, b: Finite) with NormalTail = FakeTail.noise {
  expect rising(min(a, b)) <= rising(max(a, b))
}

// The claims assume this.
test "the C library gives an input the same answer each time" (z: Finite, other: Finite) {
  first = normal(z)
  _ = normal(other)
  expect normal(z) == first
}

test "the C library's score never falls from one float to the next, and is barely changed" {
  var z = each(-37.5, -1.3, 0.0, 0.9, 1.7, 30.0, 38.5) - 1e-13
  var previous = 0.0
  for _ in 0..100 {
    score = rising(z)
    expect score >= previous and score.is_near(normal(z), score * 1e-12)
    previous = score
    z = z.nextafter(F64.infinity())
  }
}

test "the crossing is the first float that reaches the threshold" {
  threshold = each(1e-300, 0.1, normal(0.0), 1.0, 8.0, normal(30.0), 400.0, 1e30)
  z = crossing(threshold)
  expect rising(z.nextafter(-F64.infinity())) < threshold <= rising(z)
}

test "a threshold that's out of reach is crossed at infinity" with NormalTail = FakeTail.flat {
  expect crossing(2.0) == F64.infinity()
}

// With glibc 2.36, the uncorrected score falls just after each of these.
test "the C library's own dips are corrected" {
  z = each(-1.7660428036394034, 1.7614978232035035, 1.762448972784689)
  expect rising(z) <= rising(z.nextafter(F64.infinity()))
}
