// Ranks scored candidates by objectives. The work is done on their points, so that each objective
// is only asked once about a score.

import ./goal { Objective }
import ./layer { front_of, in_layers }
import ./point { Point }
import ./ranking { Scored }
import ./staircase { Cost }

fn point_of<C: Owned, S: Owned>(
  scored: Scored<C, S>,
  at: Size,
  objectives: [Objective<S>],
) -> Point {
  costs = objectives.map(objective => Cost(objective.cost_of(scored.score)))
  Point { at, violation: scored.violation, costs }
}

// Returns the first `count` of the group, in an island's order.
pub fn best_in_layers<C: Owned + Copy, S: Owned + Copy>(
  group: [Scored<C, S>],
  count: Size,
  objectives: [Objective<S>],
) -> List<Scored<C, S>> {
  points = List.filled_by(group.size, at => point_of(group[at], at, objectives))
  in_layers(points).first_items(count).map(point => group[point.at])
}

// A front may be far larger than a batch, so each generation's shares its candidates with the last.
pub type Front<C: Owned, S: Owned> = List<Frozen<Scored<C, S>>>

// Returns those of the group that none of it dominates, in the front's order. Of equal ones, it
// only has the one that was listed first.
pub fn undominated<C: Owned, S: Owned>(
  group: Front<C, S>,
  objectives: [Objective<S>],
) -> Front<C, S> {
  points = List.filled_by(group.size, at => point_of(group[at].value, at, objectives))
  front_of(points).map(point => group[point.at])
}
