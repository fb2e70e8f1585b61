// Whole runs, seen from outside the package, with every feature in use at once.

import genetic { Entry, Island, Migration, Optimiser, Rng, Route, Scored }
import random
import tasks

fn nudge(edit n: Int, edit rng: Rng) { n += rng.between(-9, 9) }
fn average(edit n: Int, mate: Int, edit _rng: Rng) { n = (n + mate) / 2 }

fn make_even(edit n: Int, edit rng: Rng) {
  if n % 2 != 0 { n += 2 * rng.below(2) - 1 }
}

fn excess_over_twenty(n: Int) -> F64 { F64(n / 10 - 2) }

// Rock, paper, scissors, which is no order at all.
fn beats_in_a_circle(a: Int, b: Int) -> Bool { (a - b).floor_mod(3) == 1 }

type Few = Int where 1 <= it <= 5
type Starters = List<i8> where 1 <= it.size <= 5
data IslandPlan { starters: Starters, size: Few, children: Few, elites: Few }
type IslandPlans = List<IslandPlan> where 1 <= it.size <= 3
type PatternPlan = ring | all_to_all | random | routes(List<(Few, Few)>)
data Plan { islands: IslandPlans, pattern: PatternPlan, interval: Few, migrants: Few, seed: Int }

// These may repeat a route, or lead from an island to itself.
fn routes_within(listed: [(Few, Few)], count: Int) -> List<Route> {
  listed.map(((from, to)) => (Size(from % count), Size(to % count)))
}

fn start(plan: Plan, take is_better: fn(Int, Int) -> Bool) -> Optimiser<Int, Int> {
  islands = plan.islands.map(island => Island<Int> {
    starters: island.starters.map(n => Int(n)),
    operator: :sequence([:sometimes(0.7, :crossover(average)), :mutation(nudge)]),
    selection: :one_of([(2.0, :tournament(3)), (1.0, :among_best(0.5, :linear_rank))]),
    size: island.size,
    children: island.children,
    elites: island.elites,
  })

  migration = Migration {
    pattern: match plan.pattern {
      :ring => :ring
      :all_to_all => :all_to_all
      :random => :random
      :routes(listed) => :routes(routes_within(listed, islands.size))
    },
    interval: plan.interval,
    migrants: plan.migrants,
  }

  Optimiser<Int, Int>.new(
    islands,
    is_better,
    plan.seed,
    [:measure(excess_over_twenty), :repair(make_even)],
    migration,
  )
}

// The scores are noisy and have many ties, and a quarter of the candidates fail.
fn score_of(entry: Entry<Int>, seed: Int) -> Int? {
  var noise = random.stream(seed, 1000 + entry.id)
  if noise.chance(0.25) { none } else { (entry.candidate - 40).abs() / 8 + noise.below(2) }
}

fn answer(edit optimiser: Optimiser<Int, Int>, id: Int, score: Int?) {
  if score is some(n) { optimiser.score(id, n) } else { optimiser.mark_failed(id) }
}

fn look_alike(a: Optimiser<Int, Int>, b: Optimiser<Int, Int>) -> Bool {
  for at in 0..a.island_count() {
    if a.members(at) != b.members(at) { return false }
  }

  a.generation == b.generation and a.pending() == b.pending() and a.best() == b.best()
}

test "shuffled, repeated and stray scores give the same run as orderly ones" (
  plan: Plan,
  seed: Int,
) {
  is_better: fn(Int, Int) -> Bool = each(genetic.lower_is_better<Int>, beats_in_a_circle)
  var orderly = start(plan, is_better), unruly = start(plan, is_better), rng = random.new(seed)
  for _ in 0..8 {
    var entries = orderly.pending()
    for entry in entries { answer(edit orderly, entry.id, score_of(entry, plan.seed)) }
    unused_id = entries[entries.size - 1].id + 1

    rng.shuffle(edit entries)
    for done, entry in entries {
      expect unruly.advance() fails genetic.Waiting(waiting)
        and waiting.count == entries.size - done
      answer(edit unruly, entry.id, score_of(entry, plan.seed))
      expect answer(edit unruly, entry.id, rng.choice([-99, none]) else none) fails :repeated(_)
      expect unruly.score(unused_id, -99) fails :unknown(_)
    }

    orderly.advance()
    unruly.advance()
    expect look_alike(orderly, unruly)
  }
}

// The model's ranking, in which the lowest key is the best.
fn key(scored: Scored<Int, Int>) -> (Bool, F64, Int) {
  (scored.violation > 0.0, scored.violation, scored.score)
}

test "the best is always the best in a log of every score" (plan: Plan, seed: Int) {
  var optimiser = start(plan, genetic.lower_is_better), rng = random.new(seed)
  var log = List<Scored<Int, Int>>()
  for _ in 0..8 {
    var entries = optimiser.pending()
    rng.shuffle(edit entries)
    for entry in entries {
      Entry { id, island, candidate, violation } = entry
      expect candidate % 2 == 0 and violation == max(excess_over_twenty(candidate), 0.0)

      outcome = score_of(entry, plan.seed)
      answer(edit optimiser, id, outcome)
      if outcome is some(score) { log.push(Scored { id, island, candidate, violation, score }) }
      expect optimiser.best() == log.sorted_by(scored => (key(scored), scored.id)).first()
    }

    optimiser.advance()

    // No island has lost ground, and each holds only candidates that were really scored, once each.
    for at, island in plan.islands {
      members = optimiser.members(at)
      expect members.size <= island.size
        and members.is_sorted_by(key)
        and members.all(member => log.has(member))
      expect Set.of(members.map(member => member.id)).size == members.size
      expect log.all(scored => scored.island != at or key(members[0]) <= key(scored))
    }
  }
}

// Any consistent order on five kinds of score. Each kind is on some level, and the lowest is the
// best. Asked about two on the same level, it says yes both ways or no both ways, pair by pair.
data Order { levels: [Few; 5], says_yes_to_tie: [Bool; 25] }

fn is_better_in(a: Int, b: Int, order: Order) -> Bool {
  (x, y) = (a % 5, b % 5)
  if order.levels[x] != order.levels[y] { return order.levels[x] < order.levels[y] }
  order.says_yes_to_tie[5 * min(x, y) + max(x, y)]
}

type Members = List<Scored<Int, Int>>

fn Order.key(self, scored: Scored<Int, Int>) -> (F64, Int) {
  (scored.violation, @levels[scored.score % 5])
}

// The model of who survives, as README.md and NOTES.md tell it.
fn survivors(island: IslandPlan, members: Members, newcomers: Members, order: Order) -> Members {
  var stayers = copy members
  while stayers.size > island.elites and stayers.size + newcomers.size > island.size {
    _ = stayers.pop()
  }

  ranked = (newcomers + stayers).sorted_by(scored => order.key(scored))
  copy ranked.first_items(island.size)
}

fn migrated(plan: Plan, islands: [Members], routes: [Route], order: Order) -> List<Members> {
  List.filled_by(islands.size, at => {
    var arrivals = Members()
    for (from, to) in routes {
      for migrant in islands[from].first_items(plan.migrants) {
        if to == at and not islands[at].has(migrant) { arrivals.push_unique(migrant) }
      }
    }

    survivors(plan.islands[at], islands[at], arrivals, order)
  })
}

// Returns each list of routes that a migration may take.
fn possible_routes(pattern: PatternPlan, count: Int) -> List<List<Route>> {
  var pairs = List<Route>()
  for from in 0..count {
    for to in 0..count {
      if from != to { pairs.push((from, to)) }
    }
  }

  match pattern {
    :ring => [pairs.filter(((from, to)) => to == (from + 1) % count)]
    :all_to_all => [pairs]
    :routes(listed) => [routes_within(listed, count)]
    :random => {
      var ways: List<List<Route>> = [[]]
      for exits in pairs.chunks_by(route => route.0) {
        ways = ways.flat_map(way => exits.map(exit => way + [exit]))
      }

      ways
    }
  }
}

test "islands and the best agree with a plain model, under any consistent order" (
  plan: Plan,
  order: Order,
) {
  var optimiser = start(plan, is_better_in(_, _, order)), log = Members()
  var model = plan.islands.map(_ => Members())
  for generation in 1..=11 {
    var born = plan.islands.map(_ => Members())
    for entry in optimiser.pending() {
      Entry { id, island, candidate, violation } = entry
      outcome = score_of(entry, plan.seed)
      answer(edit optimiser, id, outcome)
      if outcome is some(score) {
        born[island].push(Scored { id, island, candidate, violation, score })
      }
    }

    optimiser.advance()
    for at, island in plan.islands {
      model[at] = survivors(island, model[at], born[at], order)
      log.extend(born[at])
      expect optimiser.pending().count(entry => entry.island == at) == island.children
    }

    actual = List.filled_by(model.size, at => copy optimiser.members(at))
    if generation % plan.interval == 0 {
      ways = possible_routes(plan.pattern, model.size)
      expect ways.any(routes => migrated(plan, model, routes, order) == actual)
      model = copy actual
    } else {
      expect actual == model
    }

    // Whatever the model says, an island leads with one that's as good as any that it has bred.
    expect log.all(scored => order.key(actual[scored.island][0]) <= order.key(scored))
    expect optimiser.best() == log.min_by(scored => (order.key(scored), scored.id))
  }
}

shared port Scores = Desk { report, advanced, accepted_count }

type Desk { optimiser: Optimiser<Int, Int>, accepted: Int = 0 }

fn Desk.report(edit self, id: Int, score: Int?) fails genetic.Refusal {
  answer(edit @optimiser, id, score) catch :repeated(_) { return }
  @accepted += 1
}

fn Desk.advanced(self) -> Optimiser<Int, Int> fails genetic.Waiting {
  var next = copy @optimiser
  next.advance()
  next
}

fn Desk.accepted_count(self) -> Int { @accepted }

test "three workers race to score the same batch, and each candidate counts once" {
  island = IslandPlan { starters: [3, 30, 60], size: 3, children: 3, elites: 1 }
  plan = Plan { islands: [island, island], pattern: :ring, interval: 1, migrants: 1, seed: 5 }
  var alone = start(plan, genetic.lower_is_better)
  entries = alone.pending()
  for entry in entries { answer(edit alone, entry.id, score_of(entry, plan.seed)) }
  alone.advance()

  simulate(only: [], () => {
    with Scores = Desk { optimiser: start(plan, genetic.lower_is_better) } {
      tasks.each_index(3, _ => {
        _ = tasks.map(entries, entry => {
          _ = tasks.yield_now()
          Scores.report(entry.id, score_of(entry, plan.seed))
        })
      })

      expect Scores.accepted_count() == 6 and look_alike(Scores.advanced(), alone)
    }
  })
}
