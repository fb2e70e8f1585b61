// What objectives see of a scored candidate, and how two such points compare.
//
// Code compares points by the methods, and claims by the spec functions of the same names.

import ./grade { Grade }
import ./staircase { Cost }

// `at` is the candidate's position in the group that's being ranked. It has a cost for each
// objective.
pub data Point { at: Size, grade: Grade, costs: List<Cost> }

// Whether the two are equal in every way that ranks them.
pub fn Point.repeats(self, other: Point) -> Bool { @grade == other.grade and @costs == other.costs }

// Whether this point dominates or repeats the other.
pub fn Point.covers(self, other: Point) -> Bool {
  require @costs.size == other.costs.size

  claim result == covers(self, other)

  if @grade != other.grade { return @grade < other.grade }

  for objective, cost in @costs {
    if cost > other.costs[objective] { return false }
  }

  true
}

// The front's order. A point always comes before any that it dominates.
fn Point.is_before(self, other: Point) -> Bool {
  require @costs.size == other.costs.size

  claim result == is_before(self, other)

  if @grade != other.grade { return @grade < other.grade }

  for objective, cost in @costs {
    if cost != other.costs[objective] { return cost < other.costs[objective] }
  }

  false
}

// Puts points in the front's order, and leaves equal ones in the order that they had.
pub fn sort_points(edit points: List<Point>) {
  require are_alike(points)

  claim points.size == old points.size and are_alike(points) and are_in_order(points)
  claim are_among(points, old points) and are_among(old points, points)
  claim if are_distinct(old points) { are_distinct(points) }

  prove every a in points {
    every b in points {
      every c in points {
        not (is_before(a, b) and is_before(b, a))
          and (not is_before(a, c) or is_before(a, b) or is_before(b, c))
      }
    }
  }

  points.sort_with((a, b) => a.is_before(b))
}

// Whether the points all have the same number of costs.
pub fn are_alike(points: [Point]) -> Bool {
  points.all(point => point.costs.size == points[0].costs.size)
}

// Whether `a` dominates or equals `b`.
pub spec fn covers(a: Point, b: Point) -> Bool {
  a.grade < b.grade
    or (a.grade == b.grade
      and a.costs.size == b.costs.size
      and every at in 0..a.costs.size { a.costs[at] <= b.costs[at] })
}

pub spec fn dominates(a: Point, b: Point) -> Bool { covers(a, b) and not covers(b, a) }

pub spec fn is_before(a: Point, b: Point) -> Bool {
  a.grade < b.grade
    or (a.grade == b.grade and any at in 0..min(a.costs.size, b.costs.size) {
      a.costs[at] < b.costs[at] and every earlier in 0..at { a.costs[earlier] == b.costs[earlier] }
    })
}

pub spec fn are_in_order(points: [Point]) -> Bool {
  every later in 0..points.size {
    every earlier in 0..later { not is_before(points[later], points[earlier]) }
  }
}

// Whether no two of these stand for the same candidate.
pub spec fn are_distinct(points: [Point]) -> Bool {
  opaque

  every later in 0..points.size {
    every earlier in 0..later { points[earlier].at != points[later].at }
  }
}

pub spec fn are_apart(points: [Point], others: [Point]) -> Bool {
  opaque

  every point in points {
    every other in others { point.at != other.at }
  }
}

pub spec fn is_in(point: Point, points: [Point]) -> Bool {
  any other in points { identical(other, point) }
}

pub spec fn are_among(few: [Point], points: [Point]) -> Bool {
  every point in few { is_in(point, points) }
}

pub proof fn order_is_total(a: Point, b: Point) {
  require a.costs.size == b.costs.size

  claim is_before(a, b) or is_before(b, a) or (a.grade == b.grade and a.costs == b.costs)
  claim not (is_before(a, b) and is_before(b, a))
  claim if covers(a, b) { not is_before(b, a) }
  claim if dominates(a, b) { is_before(a, b) }
}

pub proof fn order_is_consistent(a: Point, b: Point, c: Point) {
  require a.costs.size == b.costs.size and b.costs.size == c.costs.size

  about is_before(a, c), is_before(a, b)
  claim not is_before(a, c) or is_before(a, b) or is_before(b, c)

  order_is_total(a, b)
}
