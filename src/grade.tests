type Verdict = above | equal | below

// Where violation `a` ranks, compared with `b`.
fn verdict(a: Violation, b: Violation, step: ViolationStep?) -> Verdict {
  (own, other) = (grade_of(a, step), grade_of(b, step))
  if own < other { :above } else if own == other { :equal } else { :below }
}

const tiny = F64.from_bits(1)
const huge = F64.max_value()
const infinity = F64.infinity()

test verdict {
  0.1 + 0.2, 0.3, none          => :below
  0.1 + 0.2, 0.3, 0.01          => :equal
  0.75, 1.2, 0.5                => :equal
  0.7, 0.75, 0.5                => :above
  1.2, 1.25, 0.5                => :above
  0.25, 0.3, 0.1                => :equal
  0.15, 0.1, 0.1                => :equal
  0.1, 0.49999999999999994, 1.0 => :equal
  0.4, 0.5, 1.0                 => :above
  0.0, 0.4, 1.0                 => :above
  0.0, tiny, huge               => :above
  0.0, -0.0, 1.0                => :equal
  1e300, 2e300, 1e-300          => :above
  1e-299, 1e300, 1e-300         => :above
  huge, infinity, tiny          => :above
  huge, infinity, huge          => :above
  infinity, infinity, 1.0       => :equal
}

test "violations compare as their numbers of steps do, worked out in whole numbers" {
  for step in 1..=12 {
    for a in 1..=60 {
      for b in 1..=60 {
        (own, other) = ((2 * a + step) / (2 * step), (2 * b + step) / (2 * step))
        expect verdict(F64(a) / 8.0, F64(b) / 8.0, F64(step) / 8.0)
          == if own < other { :above } else if own == other { :equal } else { :below }
      }
    }
  }
}

test "a larger violation never ranks higher" (a: Violation, b: Violation, step: ViolationStep?) {
  expect verdict(min(a, b), max(a, b), step) != :below
}

// Dividing rounds some neighbours to the same number long before it overflows.
test "neighbouring violations stay in order at every size, and differ if they're a step apart" {
  step: ViolationStep = each(tiny, 1e-300, 0.01, 0.75, 1.0, 3.0, 1e290, huge)
  for exponent in -1074..=1023 {
    for start in [(1.0).ldexp(exponent), (1.9).ldexp(exponent), step.ldexp(exponent)] {
      var violation = start.nextafter(0.0).nextafter(0.0)
      for _ in 0..4 {
        next = violation.nextafter(infinity)
        expect verdict(violation, next, step) != :below
        if next - violation >= step { expect verdict(violation, next, step) == :above }
        violation = next
      }
    }
  }
}
