// Plans from which whole runs are generated, with every feature in use at once.

import genetic { Constraint, Entry, Island, Migration, Objective, Optimiser, Rng, Route }
import random

pub type Run = Optimiser<Int, Int>

pub type Few = Int where 1 <= it <= 5
pub type Starters = List<i8> where 1 <= it.size <= 5
pub data IslandPlan { starters: Starters, size: Few, children: Few, elites: Few? }
pub type IslandPlans = List<IslandPlan> where 1 <= it.size <= 3
pub type PatternPlan = ring | all_to_all | random | routes(List<(Few, Few)>)

pub data Plan {
  islands: IslandPlans,
  pattern: PatternPlan,
  interval: Few,
  migrants: Few,
  seed: Int,
  step: Few? = none,
}

// Any consistent order on five kinds of score. Each kind is on some level, and the lowest is the
// best. Asked about two on the same level, it says yes both ways or no both ways, pair by pair.
pub data OrderPlan { levels: [Few; 5], says_yes_to_tie: [Bool; 25] }

pub fn is_better_in(a: Int, b: Int, order: OrderPlan) -> Bool {
  (x, y) = (a % 5, b % 5)
  if order.levels[x] != order.levels[y] { return order.levels[x] < order.levels[y] }
  order.says_yes_to_tie[5 * min(x, y) + max(x, y)]
}

// Any objective on five kinds of score.
pub data ObjectivePlan { is_higher_better: Bool, levels: [Few; 5] }
pub type ObjectivePlans = List<ObjectivePlan> where 1 <= it.size <= 4

// Level 1 is minus infinity, and the others are unevenly spaced.
pub fn value_in(score: Int, objective: ObjectivePlan) -> F64 {
  [-F64.infinity(), -1.0, 0.0, 3.0, 7.0][objective.levels[score % 5] - 1]
}

fn nudge(edit n: Int, edit rng: Rng) { n += rng.between(-9, 9) }
fn average(edit n: Int, mate: Int, edit _rng: Rng) { n = (n + mate) / 2 }

fn make_even(edit n: Int, edit rng: Rng) {
  if n % 2 != 0 { n += 2 * rng.below(2) - 1 }
}

pub fn excess_over_twenty(n: Int) -> F64 { F64(n / 10 - 2) }

const constraints: List<Constraint<Int>> = [:measure(excess_over_twenty), :repair(make_even)]

// These may repeat a route, or lead from an island to itself.
pub fn routes_within(listed: [(Few, Few)], count: Int) -> List<Route> {
  listed.map(((from, to)) => (Size(from % count), Size(to % count)))
}

fn settings_of(plan: Plan) -> (List<Island<Int>>, Migration) {
  islands = plan.islands.map(island => Island<Int> {
    starters: island.starters.map(n => Int(n)),
    operator: :sequence([:sometimes(0.7, :crossover(average)), :mutation(nudge)]),
    selection: :one_of([(2.0, :tournament(3)), (1.0, :among_best(0.5, :linear_rank))]),
    size: island.size,
    children: island.children,
    elites: island.elites.map(count => genetic.Count(count)),
  })

  migration = Migration {
    pattern: match plan.pattern {
      :ring => :ring
      :all_to_all => :all_to_all
      :random => :random
      :routes(listed) => :routes(routes_within(listed, islands.size))
    },
    interval: plan.interval,
    migrants: plan.migrants,
  }

  (islands, migration)
}

fn step_of(plan: Plan) -> genetic.ViolationStep? {
  plan.step.map(size => genetic.ViolationStep(F64(size)))
}

pub fn start(plan: Plan, take is_better: fn(Int, Int) -> Bool) -> Run {
  (islands, migration) = settings_of(plan)
  Run.new(islands, is_better, plan.seed, constraints, migration, step_of(plan))
}

pub fn start_with_objectives(plan: Plan, planned: [ObjectivePlan]) -> Run {
  (islands, migration) = settings_of(plan)
  objectives = planned.map(objective => if objective.is_higher_better {
    Objective<Int>.higher(value_in(_, objective))
  } else {
    Objective<Int>.lower(value_in(_, objective))
  })

  Run.with_objectives(islands, objectives, plan.seed, constraints, migration, step_of(plan))
}

// The scores are noisy and have many ties, and a quarter of the candidates fail.
pub fn score_of(entry: Entry<Int>, seed: Int) -> Int? {
  var noise = random.stream(seed, 1000 + entry.id)
  if noise.chance(0.25) { none } else { (entry.candidate - 40).abs() / 8 + noise.below(2) }
}
