// Ranks scored candidates by objectives. The work is done on their points, so that objectives
// aren't worked out again for every pair that's compared.

import ./goal { Objective, can_plot, is_plottable, leads_on }
import ./grade { Grade, ViolationStep, grade_of, graded }
import ./layer { front_of, in_layers }
import ./point as geometry { Point }
import ./ranking {
  Scored, covers, dominates, is_among, respects_dominance, violates_equally, violates_less,
}
import ./staircase { Cost }

inline fn point_of<C: Owned, S: Owned>(
  scored: Scored<C, S>,
  at: Size,
  objectives: [Objective<S>],
  step: ViolationStep?,
) -> Point {
  claim result.at == at and stands_for(result, scored, objectives, step)

  costs = objectives.map(objective => Cost(objective.cost_of(scored.score)))
  Point { at, grade: Grade(grade_of(scored.violation, step)), costs }
}

// Returns the first `count` of the group, in an island's order.
pub fn best_in_layers<C: Owned, S: Owned>(
  take unranked: List<Scored<C, S>>,
  count: Size,
  objectives: [Objective<S>],
  step: ViolationStep?,
) -> List<Scored<C, S>> {
  require unranked.all(scored => can_plot(scored.score, objectives))

  spec group = old unranked

  claim result.size == min(count, group.size)
  claim every member in result { is_among(member, group) }
  claim respects_dominance(result, objectives, step)
  claim if count > 0 {
    every scored in group { not is_before(scored, result[0], objectives, step) }
  }

  points = List.filled_by(unranked.size, at => point_of(unranked[at], at, objectives, step))
  spec all = points
  ranked = in_layers(points)
  prove geometry.are_distinct(ranked)
  prove every point in ranked {
    point.at < group.size and stands_for(point, group[point.at], objectives, step)
  }

  prove every later in 0..ranked.size {
    every earlier in 0..later {
      not dominates(group[ranked[later].at], group[ranked[earlier].at], objectives, step)
    }
  } by {
    points_compare_alike(
      ranked[later],
      ranked[earlier],
      group[ranked[later].at],
      group[ranked[earlier].at],
      objectives,
      step,
    )
  }

  prove every at in 0..group.size {
    not is_before(group[at], group[ranked[0].at], objectives, step)
  } by {
    points_compare_alike(all[at], ranked[0], group[at], group[ranked[0].at], objectives, step)
  }

  pick(unranked, ranked.first_items(count))
}

// Returns the items that these points stand for. It moves them, since a candidate may be large.
fn pick<T: Owned>(take items: List<T>, points: [Point]) -> List<T> {
  require points.all(point => point.at < items.size)

  spec given = old items

  claim result.size == points.size
  claim every rank, point in points { identical(result[rank], given[point.at]) }

  var left = List<T?>(), picked = List<T>()
  left.reserve(items.size)
  picked.reserve(points.size)
  for at, item in take items {
    invariant left.size == at and every done in 0..at { identical(left[done], some(given[done])) }

    left.push(item)
  }

  for rank, point in points {
    invariant left.size == given.size and picked.size == rank
    invariant every at in 0..left.size {
      if left[at] is some(item) {
        identical(item, given[at])
      } else {
        any done in points[..rank] { done.at == at }
      }
    }

    invariant every done in 0..rank { identical(picked[done], given[points[done].at]) }

    picked.push(left[point.at].take() else panic("a point is only ranked once"))
  }

  picked
}

// A front may be far larger than a batch, so each generation's shares its candidates with the last.
pub type Front<C: Owned, S: Owned> = List<Frozen<Scored<C, S>>>

// Returns those of the group that none of it dominates, in the front's order. Of equal ones, it
// only has the one that was listed first.
pub fn undominated<C: Owned, S: Owned>(
  group: Front<C, S>,
  objectives: [Objective<S>],
  step: ViolationStep?,
) -> Front<C, S> {
  require group.all(shared => can_plot(shared.score, objectives))

  claim every kept in result { is_on(kept.value, group) }
  claim every shared in group { is_covered(shared.value, result, objectives, step) }
  claim every shared in group {
    every kept in result { not dominates(shared.value, kept.value, objectives, step) }
  }

  points = List.filled_by(group.size, at => point_of(group[at].value, at, objectives, step))
  spec all = points
  front = front_of(points)
  prove every point in front {
    point.at < group.size and stands_for(point, group[point.at].value, objectives, step)
  }

  prove every at in 0..group.size {
    every kept in front {
      not dominates(group[at].value, group[kept.at].value, objectives, step)
        and (not geometry.covers(kept, all[at])
          or covers(group[kept.at].value, group[at].value, objectives, step))
    }
  } by {
    points_compare_alike(all[at], kept, group[at].value, group[kept.at].value, objectives, step)
    points_compare_alike(kept, all[at], group[kept.at].value, group[at].value, objectives, step)
  }

  front.map(point => group[point.at])
}

pub spec fn is_on<C: Owned, S: Owned>(scored: Scored<C, S>, front: Front<C, S>) -> Bool {
  any kept in front { identical(kept.value, scored) }
}

pub spec fn is_covered<C: Owned, S: Owned>(
  scored: Scored<C, S>,
  front: Front<C, S>,
  objectives: [Objective<S>],
  step: ViolationStep?,
) -> Bool {
  any kept in front { covers(kept.value, scored, objectives, step) }
}

// Whether `a` comes before `b` in the front's order.
pub spec fn is_before<C: Owned, S: Owned>(
  a: Scored<C, S>,
  b: Scored<C, S>,
  objectives: [Objective<S>],
  step: ViolationStep?,
) -> Bool {
  violates_less(a, b, step)
    or (violates_equally(a, b, step) and leads_on(objectives, a.score, b.score))
}

spec fn stands_for<C: Owned, S: Owned>(
  point: Point,
  scored: Scored<C, S>,
  objectives: [Objective<S>],
  step: ViolationStep?,
) -> Bool {
  point.grade == graded(scored.violation, step)
    and point.costs.size == objectives.size
    and every at in 0..objectives.size {
      point.costs[at]
        == if objectives[at] is :lower(_) {
          objectives[at].value(scored.score)
        } else {
          -objectives[at].value(scored.score)
        }
    }
}

proof fn points_compare_alike<C: Owned, S: Owned>(
  p: Point,
  q: Point,
  a: Scored<C, S>,
  b: Scored<C, S>,
  objectives: [Objective<S>],
  step: ViolationStep?,
) {
  require stands_for(p, a, objectives, step) and stands_for(q, b, objectives, step)

  claim geometry.covers(p, q) == covers(a, b, objectives, step)
  claim geometry.dominates(p, q) == dominates(a, b, objectives, step)
  claim geometry.is_before(p, q) == is_before(a, b, objectives, step)
}

// A front that takes account of an earlier one also takes account of all that it covered.
pub proof fn cover_carries_over<C: Owned, S: Owned>(
  earlier: Front<C, S>,
  front: Front<C, S>,
  objectives: [Objective<S>],
  step: ViolationStep?,
) {
  require every shared in earlier {
    is_plottable(shared.score, objectives)
      and is_covered(shared.value, front, objectives, step)
      and every kept in front { not dominates(shared.value, kept.value, objectives, step) }
  }

  claim every rival: Scored<C, S> {
    if is_plottable(rival.score, objectives) and is_covered(rival, earlier, objectives, step) {
      is_covered(rival, front, objectives, step)
        and every kept in front { not dominates(rival, kept.value, objectives, step) }
    }
  }
}
