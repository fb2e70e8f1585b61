// Whole runs, seen from outside the package, with every feature in use at once.

import genetic { Entry, Route, Scored }
import random
import tasks
import ./plans {
  IslandPlan, ObjectivePlan, ObjectivePlans, OrderPlan, PatternPlan, Plan, Run, excess_over_twenty,
  is_better_in, routes_within, score_of, start, start_with_objectives, value_in,
}

fn answer(edit optimiser: Run, id: Int, score: Int?) {
  if score is some(n) { optimiser.score(id, n) } else { optimiser.mark_failed(id) }
}

fn look_alike(a: Run, b: Run) -> Bool {
  for at in 0..a.island_count() {
    if a.members(at) != b.members(at) { return false }
  }

  a.generation == b.generation
    and a.pending() == b.pending()
    and a.best() == b.best()
    and a.front() == b.front()
}

// Rock, paper, scissors, which is no order at all.
fn beats_in_a_circle(a: Int, b: Int) -> Bool { (a - b).floor_mod(3) == 1 }

type Kind = consistent | circular | objectives

fn start_as(plan: Plan, kind: Kind) -> Run {
  match kind {
    :consistent => start(plan, genetic.lower_is_better)
    :circular => start(plan, beats_in_a_circle)
    :objectives => start_with_objectives(plan, [
      ObjectivePlan { is_higher_better: false, levels: [2, 3, 4, 5, 5] },
      ObjectivePlan { is_higher_better: true, levels: [2, 3, 4, 5, 1] },
    ])
  }
}

test "shuffled, repeated and stray scores give the same run as orderly ones" (
  plan: Plan,
  seed: Int,
) {
  kind = each(Kind.all)
  var orderly = start_as(plan, kind), unruly = start_as(plan, kind), rng = random.new(seed)
  for _ in 0..8 {
    var entries = orderly.pending()
    for entry in entries { answer(edit orderly, entry.id, score_of(entry, plan.seed)) }
    unused_id = entries[entries.size - 1].id + 1

    rng.shuffle(edit entries)
    for done, entry in entries {
      expect unruly.advance() fails genetic.Waiting(waiting)
        and waiting.count == entries.size - done
      answer(edit unruly, entry.id, score_of(entry, plan.seed))
      expect answer(edit unruly, entry.id, rng.choice([-99, none]) else none) fails :repeated(_)
      expect unruly.score(unused_id, -99) fails :unknown(_)
    }

    orderly.advance()
    unruly.advance()
    expect look_alike(orderly, unruly)
  }
}

// The models rank these stand-ins. With a step, an infeasible one's violation is 1 more than its
// number of steps, so that it's never 0. Violations here are whole numbers.
fn rounded(scored: Scored<Int, Int>, plan: Plan) -> Scored<Int, Int> {
  step = plan.step else return scored
  if scored.is_feasible() { return scored }

  amount = scored.violation.to_int() else panic("it's a small number")
  steps = amount / step + if 2 * (amount % step) >= step { 1 } else { 0 }
  Scored { ..scored, violation: F64(1 + steps) }
}

// Also checks that each of the group is shown with the violation that was measured.
fn all_rounded(group: [Scored<Int, Int>], plan: Plan) -> List<Scored<Int, Int>> {
  expect group.all(scored => scored.violation == max(excess_over_twenty(scored.candidate), 0.0))
  group.map(scored => rounded(scored, plan))
}

fn rounded_best(optimiser: Run, plan: Plan) -> Scored<Int, Int>? {
  all_rounded([try optimiser.best()], plan)[0]
}

// The model's ranking, in which the lowest key is the best.
fn key(scored: Scored<Int, Int>) -> (Bool, F64, Int) {
  (scored.violation > 0.0, scored.violation, scored.score)
}

test "the best is always the best in a log of every score" (plan: Plan, seed: Int) {
  var optimiser = start(plan, genetic.lower_is_better), rng = random.new(seed)
  var log = List<Scored<Int, Int>>()
  for _ in 0..8 {
    var entries = optimiser.pending()
    rng.shuffle(edit entries)
    for entry in entries {
      Entry { id, island, candidate, violation } = entry
      expect candidate % 2 == 0 and violation == max(excess_over_twenty(candidate), 0.0)

      outcome = score_of(entry, plan.seed)
      answer(edit optimiser, id, outcome)
      if outcome is some(score) {
        log.push(rounded(Scored { id, island, candidate, violation, score }, plan))
      }

      expect rounded_best(optimiser, plan)
        == log.sorted_by(scored => (key(scored), scored.id)).first()
    }

    optimiser.advance()

    // No island has lost ground, and each holds only candidates that were really scored, once each.
    for at, island in plan.islands {
      members = all_rounded(optimiser.members(at), plan)
      expect members.size <= island.size
        and members.is_sorted_by(key)
        and members.all(member => log.has(member))
      expect Set.of(members.map(member => member.id)).size == members.size
      expect log.all(scored => scored.island != at or key(members[0]) <= key(scored))
    }
  }
}

type Members = List<Scored<Int, Int>>

fn OrderPlan.key(self, scored: Scored<Int, Int>) -> (F64, Int) {
  (scored.violation, @levels[scored.score % 5])
}

// The model of objectives, as README.md tells it.
fn merit(scored: Scored<Int, Int>, objective: ObjectivePlan) -> F64 {
  value_in(scored.score, objective) * if objective.is_higher_better { 1.0 } else { -1.0 }
}

fn front_key(scored: Scored<Int, Int>, objectives: [ObjectivePlan]) -> (F64, List<F64>) {
  (scored.violation, objectives.map(objective => 0.0 - merit(scored, objective)))
}

fn dominates(a: Scored<Int, Int>, b: Scored<Int, Int>, objectives: [ObjectivePlan]) -> Bool {
  a.violation < b.violation
    or (a.violation == b.violation
      and objectives.all(objective => merit(a, objective) >= merit(b, objective))
      and objectives.any(objective => merit(a, objective) > merit(b, objective)))
}

fn undominated(group: Members, objectives: [ObjectivePlan]) -> Members {
  group
    .filter(scored => not group.any(other => dominates(other, scored, objectives)))
    .sorted_by(scored => front_key(scored, objectives))
}

fn without_repeats(layer: Members, objectives: [ObjectivePlan]) -> Members {
  var distinct = copy layer
  distinct.dedup_by(scored => front_key(scored, objectives))
  distinct
}

fn best_first_in(layer: Members, objective: ObjectivePlan) -> Members {
  layer.sorted_by(scored => 0.0 - merit(scored, objective))
}

fn room(scored: Scored<Int, Int>, layer: Members, objectives: [ObjectivePlan]) -> F64 {
  objectives.sum(objective => {
    line = best_first_in(layer, objective)
    at = line.find(scored) else panic("it's in the layer")
    range = merit(line[0], objective) - merit(line[line.size - 1], objective)
    gap = merit(line.get(at - 1) else scored, objective)
      - merit(line.get(at + 1) else scored, objective)
    if range > 0.0 and range.is_finite() { gap / range } else { 0.0 }
  })
}

fn in_layers(group: Members, objectives: [ObjectivePlan]) -> Members {
  var ranked = Members()
  while ranked.size < group.size {
    layer = undominated(group.filter(scored => not ranked.has(scored)), objectives)
    distinct = without_repeats(layer, objectives)
    bests = objectives.map(objective => best_first_in(distinct, objective)[0])
    by_room = distinct.sorted_by(scored => 0.0 - room(scored, distinct, objectives))
    for scored in bests + by_room + layer { ranked.push_unique(scored) }
  }

  ranked
}

type Judge = order(OrderPlan) | objectives(ObjectivePlans)

// The lowest key is the best.
fn Judge.key(self, scored: Scored<Int, Int>) -> (F64, List<F64>) {
  match self {
    :order(order) => (scored.violation, [F64(order.key(scored).1)])
    :objectives(objectives) => front_key(scored, objectives)
  }
}

// The model of who survives, as README.md and NOTES.md tell it.
fn survivors(island: IslandPlan, members: Members, newcomers: Members, judge: Judge) -> Members {
  if judge is :objectives(_) and newcomers.is_empty() { return members }

  elites = island.elites else if judge is :objectives(_) { island.size } else { 1 }
  var stayers = copy members
  while stayers.size > elites and stayers.size + newcomers.size > island.size { _ = stayers.pop() }

  ranked = match judge {
    :order(order) => (newcomers + stayers).sorted_by(scored => order.key(scored))
    :objectives(objectives) => in_layers(newcomers + stayers, objectives)
  }

  copy ranked.first_items(island.size)
}

fn migrated(plan: Plan, islands: [Members], routes: [Route], judge: Judge) -> List<Members> {
  List.filled_by(islands.size, at => {
    var arrivals = Members()
    for (from, to) in routes {
      for migrant in islands[from].first_items(plan.migrants) {
        if to == at and not islands[at].has(migrant) { arrivals.push_unique(migrant) }
      }
    }

    survivors(plan.islands[at], islands[at], arrivals, judge)
  })
}

// Returns each list of routes that a migration may take.
fn possible_routes(pattern: PatternPlan, count: Int) -> List<List<Route>> {
  var pairs = List<Route>()
  for from in 0..count {
    for to in 0..count {
      if from != to { pairs.push((from, to)) }
    }
  }

  match pattern {
    :ring => [pairs.filter(((from, to)) => to == (from + 1) % count)]
    :all_to_all => [pairs]
    :routes(listed) => [routes_within(listed, count)]
    :random => {
      var ways: List<List<Route>> = [[]]
      for exits in pairs.chunks_by(route => route.0) {
        ways = ways.flat_map(way => exits.map(exit => way + [exit]))
      }

      ways
    }
  }
}

fn compare_with_model(edit optimiser: Run, plan: Plan, judge: Judge) {
  var log = Members(), model = plan.islands.map(_ => Members())
  for generation in 1..=11 {
    var born = plan.islands.map(_ => Members())
    for entry in optimiser.pending() {
      Entry { id, island, candidate, violation } = entry
      outcome = score_of(entry, plan.seed)
      answer(edit optimiser, id, outcome)
      if outcome is some(score) {
        born[island].push(rounded(Scored { id, island, candidate, violation, score }, plan))
      }
    }

    optimiser.advance()
    for at, island in plan.islands {
      model[at] = survivors(island, model[at], born[at], judge)
      log.extend(born[at])
      expect optimiser.pending().count(entry => entry.island == at) == island.children
    }

    actual = List.filled_by(model.size, at => all_rounded(optimiser.members(at), plan))
    if generation % plan.interval == 0 {
      ways = possible_routes(plan.pattern, model.size)
      expect ways.any(routes => migrated(plan, model, routes, judge) == actual)
      model = copy actual
    } else {
      expect actual == model
    }

    // Whatever the model says, an island leads with one that's as good as any that it has bred.
    expect log.all(scored => judge.key(actual[scored.island][0]) <= judge.key(scored))
    expect rounded_best(optimiser, plan) == log.min_by(scored => (judge.key(scored), scored.id))
  }
}

test "islands and the best agree with a plain model, under any consistent order" (
  plan: Plan,
  order: OrderPlan,
) {
  var optimiser = start(plan, is_better_in(_, _, order))
  compare_with_model(edit optimiser, plan, :order(order))
}

test "islands and the best agree with a plain model, under any objectives" (
  plan: Plan,
  objectives: ObjectivePlans,
) {
  var optimiser = start_with_objectives(plan, objectives)
  compare_with_model(edit optimiser, plan, :objectives(objectives))
}

test "the front is always that of a log of every score" (
  plan: Plan,
  objectives: ObjectivePlans,
  seed: Int,
) {
  var optimiser = start_with_objectives(plan, objectives), rng = random.new(seed), log = Members()
  for _ in 0..4 {
    var entries = optimiser.pending()
    rng.shuffle(edit entries)
    for entry in entries {
      Entry { id, island, candidate, violation } = entry
      outcome = score_of(entry, plan.seed)
      answer(edit optimiser, id, outcome)
      if outcome is some(score) {
        log.push(rounded(Scored { id, island, candidate, violation, score }, plan))
      }

      expected =
        without_repeats(undominated(log.sorted_by(scored => scored.id), objectives), objectives)
      expect all_rounded(optimiser.front(), plan) == expected
        and rounded_best(optimiser, plan) == expected.first()
    }

    optimiser.advance()
  }
}

shared port Scores = Desk { report, advanced, accepted_count }

type Desk { optimiser: Run, accepted: Int = 0 }

fn Desk.report(edit self, id: Int, score: Int?) fails genetic.Refusal {
  answer(edit @optimiser, id, score) catch :repeated(_) { return }
  @accepted += 1
}

fn Desk.advanced(self) -> Run fails genetic.Waiting {
  var next = copy @optimiser
  next.advance()
  next
}

fn Desk.accepted_count(self) -> Int { @accepted }

test "three workers race to score the same batch, and each candidate counts once" {
  island = IslandPlan { starters: [3, 30, 60], size: 3, children: 3, elites: 1 }
  plan = Plan { islands: [island, island], pattern: :ring, interval: 1, migrants: 1, seed: 5 }
  kind = each(Kind.consistent, Kind.objectives)
  var alone = start_as(plan, kind)
  entries = alone.pending()
  for entry in entries { answer(edit alone, entry.id, score_of(entry, plan.seed)) }
  alone.advance()

  simulate(only: [], () => {
    with Scores = Desk { optimiser: start_as(plan, kind) } {
      tasks.each_index(3, _ => {
        _ = tasks.map(entries, entry => {
          _ = tasks.yield_now()
          Scores.report(entry.id, score_of(entry, plan.seed))
        })
      })

      expect Scores.accepted_count() == 6 and look_alike(Scores.advanced(), alone)
    }
  })
}
