// What objectives see of a scored candidate, and how two such points compare.

import ./ranking { Violation }
import ./staircase { Cost }

// `at` is the candidate's position in the group that's being ranked. It has a cost for each
// objective.
pub data Point { at: Size, violation: Violation, costs: List<Cost> }

pub fn dominates(a: Point, b: Point) -> Bool {
  require a.costs.size == b.costs.size

  if a.violation != b.violation { return a.violation < b.violation }

  for objective, cost in a.costs {
    if cost > b.costs[objective] { return false }
  }

  a.costs != b.costs
}

// The front's order. A point always comes before any that it dominates.
fn precedes(a: Point, b: Point) -> Bool {
  require a.costs.size == b.costs.size

  if a.violation != b.violation { return a.violation < b.violation }

  for objective, cost in a.costs {
    if cost != b.costs[objective] { return cost < b.costs[objective] }
  }

  false
}

// Puts points in the front's order, and leaves equal ones in the order that they had.
pub fn sort_points(edit points: List<Point>) { points.sort_with(precedes) }
