// A slow, plain model of ranking, survival and migration, as README.md and NOTES.md tell them.
// runs.tests compares the package with it, so it mustn't use any of the package's own code.

import genetic { Route, Scored }
import ./plans { IslandPlan, ObjectivePlan, OrderPlan, PatternPlan, Plan, routes_within, value_in }

pub type Member = Scored<Int, Int>
pub type Members = List<Member>

// The model ranks these stand-ins. With a step, an infeasible one's violation is 1 more than its
// number of steps, so that it's never 0. Violations here are whole numbers.
pub fn rounded(scored: Member, plan: Plan) -> Member {
  step = plan.step else return scored
  if scored.is_feasible() { return scored }

  amount = scored.violation.to_int() else panic("it's a small number")
  steps = amount / step + if 2 * (amount % step) >= step { 1 } else { 0 }
  Scored { ..scored, violation: F64(1 + steps) }
}

pub type Judge = lower_score | order(OrderPlan) | objectives(List<ObjectivePlan>)

// The lowest key is the best. With objectives, that's the front's order.
pub fn Judge.key(self, scored: Member) -> (F64, List<F64>) {
  costs: List<F64> = match self {
    :lower_score => [F64(scored.score)]
    :order(order) => [F64(order.levels[scored.score % 5])]
    :objectives(objectives) => objectives.map(objective => 0.0 - merit(scored, objective))
  }

  (scored.violation, costs)
}

fn merit(scored: Member, objective: ObjectivePlan) -> F64 {
  value_in(scored.score, objective) * if objective.is_higher_better { 1.0 } else { -1.0 }
}

fn dominates(a: Member, b: Member, objectives: [ObjectivePlan]) -> Bool {
  a.violation < b.violation
    or (a.violation == b.violation
      and objectives.all(objective => merit(a, objective) >= merit(b, objective))
      and objectives.any(objective => merit(a, objective) > merit(b, objective)))
}

fn undominated(group: Members, objectives: [ObjectivePlan]) -> Members {
  judge = Judge.objectives(objectives)
  group
    .filter(scored => not group.any(other => dominates(other, scored, objectives)))
    .sorted_by(scored => judge.key(scored))
}

fn without_repeats(layer: Members, objectives: [ObjectivePlan]) -> Members {
  judge = Judge.objectives(objectives)
  var distinct = copy layer
  distinct.dedup_by(scored => judge.key(scored))
  distinct
}

pub fn front_of(log: Members, objectives: [ObjectivePlan]) -> Members {
  without_repeats(undominated(log.sorted_by(scored => scored.id), objectives), objectives)
}

pub fn best_of(log: Members, judge: Judge) -> Member? {
  log.min_by(scored => (judge.key(scored), scored.id))
}

fn best_first_in(layer: Members, objective: ObjectivePlan) -> Members {
  layer.sorted_by(scored => 0.0 - merit(scored, objective))
}

fn room(scored: Member, layer: Members, objectives: [ObjectivePlan]) -> F64 {
  objectives.sum(objective => {
    line = best_first_in(layer, objective)
    at = line.find(scored) else panic("it's in the layer")
    range = merit(line[0], objective) - merit(line[line.size - 1], objective)
    gap = merit(line.get(at - 1) else scored, objective)
      - merit(line.get(at + 1) else scored, objective)
    if range > 0.0 and range.is_finite() { gap / range } else { 0.0 }
  })
}

fn in_layers(group: Members, objectives: [ObjectivePlan]) -> Members {
  var ranked = Members()
  while ranked.size < group.size {
    layer = undominated(group.filter(scored => not ranked.has(scored)), objectives)
    distinct = without_repeats(layer, objectives)
    bests = objectives.map(objective => best_first_in(distinct, objective)[0])
    by_room = distinct.sorted_by(scored => 0.0 - room(scored, distinct, objectives))
    for scored in bests + by_room + layer { ranked.push_unique(scored) }
  }

  ranked
}

pub fn survivors(
  island: IslandPlan,
  members: Members,
  newcomers: Members,
  judge: Judge,
) -> Members {
  if judge is :objectives(_) and newcomers.is_empty() { return members }

  elites = island.elites else if judge is :objectives(_) { island.size } else { 1 }
  var stayers = copy members
  while stayers.size > elites and stayers.size + newcomers.size > island.size { _ = stayers.pop() }

  ranked = match judge {
    :lower_score | :order(_) => (newcomers + stayers).sorted_by(scored => judge.key(scored))
    :objectives(objectives) => in_layers(newcomers + stayers, objectives)
  }

  copy ranked.first_items(island.size)
}

pub fn migrated(plan: Plan, islands: [Members], routes: [Route], judge: Judge) -> List<Members> {
  List.filled_by(islands.size, at => {
    var arrivals = Members()
    for (from, to) in routes {
      for migrant in islands[from].first_items(plan.migrants) {
        if to == at and not islands[at].has(migrant) { arrivals.push_unique(migrant) }
      }
    }

    survivors(plan.islands[at], islands[at], arrivals, judge)
  })
}

// Returns each list of routes that a migration may take.
pub fn possible_routes(pattern: PatternPlan, count: Int) -> List<List<Route>> {
  var pairs = List<Route>()
  for from in 0..count {
    for to in 0..count {
      if from != to { pairs.push((from, to)) }
    }
  }

  match pattern {
    :ring => [pairs.filter(((from, to)) => to == (from + 1) % count)]
    :all_to_all => [pairs]
    :routes(listed) => [routes_within(listed, count)]
    :random => {
      var ways: List<List<Route>> = [[]]
      for exits in pairs.chunks_by(route => route.0) {
        ways = ways.flat_map(way => exits.map(exit => way + [exit]))
      }

      ways
    }
  }
}
