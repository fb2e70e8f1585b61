// Whole runs, seen from outside the package, with every feature in use at once.

import genetic { Entry, Island, Migration, Optimiser, Rng, Scored }
import random
import tasks

fn nudge(edit n: Int, edit rng: Rng) { n += rng.between(-9, 9) }
fn average(edit n: Int, mate: Int, edit _rng: Rng) { n = (n + mate) / 2 }

fn make_even(edit n: Int, edit rng: Rng) {
  if n % 2 != 0 { n += 2 * rng.below(2) - 1 }
}

fn excess_over_twenty(n: Int) -> F64 { F64(n / 10 - 2) }

// Rock, paper, scissors, which is no order at all.
fn beats_in_a_circle(a: Int, b: Int) -> Bool { (a - b).floor_mod(3) == 1 }

type Few = Int where 1 <= it <= 5
type Starters = List<i8> where 1 <= it.size <= 5
data IslandPlan { starters: Starters, size: Few, children: Few, elites: Few }
type IslandPlans = List<IslandPlan> where 1 <= it.size <= 3
type PatternPlan = ring | all_to_all | random
data Plan { islands: IslandPlans, pattern: PatternPlan, interval: Few, migrants: Few, seed: Int }

fn start(plan: Plan, take is_better: fn(Int, Int) -> Bool) -> Optimiser<Int, Int> {
  islands = plan.islands.map(island => Island<Int> {
    starters: island.starters.map(n => Int(n)),
    operator: :sequence([:sometimes(0.7, :crossover(average)), :mutation(nudge)]),
    selection: :one_of([(2.0, :tournament(3)), (1.0, :among_best(0.5, :linear_rank))]),
    size: island.size,
    children: island.children,
    elites: island.elites,
  })

  migration = Migration {
    pattern: match plan.pattern {
      :ring => :ring
      :all_to_all => :all_to_all
      :random => :random
    },
    interval: plan.interval,
    migrants: plan.migrants,
  }

  Optimiser<Int, Int>.new(
    islands,
    is_better,
    plan.seed,
    [:measure(excess_over_twenty), :repair(make_even)],
    migration,
  )
}

// The scores are noisy and have many ties, and a quarter of the candidates fail.
fn score_of(entry: Entry<Int>, seed: Int) -> Int? {
  var noise = random.stream(seed, 1000 + entry.id)
  if noise.chance(0.25) { none } else { (entry.candidate - 40).abs() / 8 + noise.below(2) }
}

fn answer(edit optimiser: Optimiser<Int, Int>, id: Int, score: Int?) {
  if score is some(n) { optimiser.score(id, n) } else { optimiser.mark_failed(id) }
}

fn look_alike(a: Optimiser<Int, Int>, b: Optimiser<Int, Int>) -> Bool {
  for at in 0..a.island_count() {
    if a.members(at) != b.members(at) { return false }
  }

  a.generation == b.generation and a.pending() == b.pending() and a.best() == b.best()
}

test "shuffled, repeated and stray scores give the same run as orderly ones" (
  plan: Plan,
  seed: Int,
) {
  is_better: fn(Int, Int) -> Bool = each(genetic.lower_is_better<Int>, beats_in_a_circle)
  var orderly = start(plan, is_better), unruly = start(plan, is_better), rng = random.new(seed)
  for _ in 0..8 {
    var entries = orderly.pending()
    for entry in entries { answer(edit orderly, entry.id, score_of(entry, plan.seed)) }
    unused_id = entries[entries.size - 1].id + 1

    rng.shuffle(edit entries)
    for done, entry in entries {
      expect unruly.advance() fails genetic.Waiting(waiting)
        and waiting.count == entries.size - done
      answer(edit unruly, entry.id, score_of(entry, plan.seed))
      expect answer(edit unruly, entry.id, rng.choice([-99, none]) else none) fails :repeated(_)
      expect unruly.score(unused_id, -99) fails :unknown(_)
    }

    orderly.advance()
    unruly.advance()
    expect look_alike(orderly, unruly)
  }
}

// The model's ranking, in which the lowest key is the best.
fn key(scored: Scored<Int, Int>) -> (Bool, F64, Int) {
  (scored.violation > 0.0, scored.violation, scored.score)
}

test "the best is always the best in a log of every score" (plan: Plan, seed: Int) {
  var optimiser = start(plan, genetic.lower_is_better), rng = random.new(seed)
  var log = List<Scored<Int, Int>>()
  for _ in 0..8 {
    var entries = optimiser.pending()
    rng.shuffle(edit entries)
    for entry in entries {
      Entry { id, island, candidate, violation } = entry
      expect candidate % 2 == 0 and violation == max(excess_over_twenty(candidate), 0.0)

      outcome = score_of(entry, plan.seed)
      answer(edit optimiser, id, outcome)
      if outcome is some(score) { log.push(Scored { id, island, candidate, violation, score }) }
      expect optimiser.best() == log.sorted_by(scored => (key(scored), scored.id)).first()
    }

    optimiser.advance()

    // No island has lost ground, and each holds only candidates that were really scored, once each.
    for at, island in plan.islands {
      members = optimiser.members(at)
      expect members.size <= island.size
        and members.is_sorted_by(key)
        and members.all(member => log.has(member))
      expect Set.of(members.map(member => member.id)).size == members.size
      expect log.all(scored => scored.island != at or key(members[0]) <= key(scored))
    }
  }
}

shared port Scores = Desk { report, advanced, accepted_count }

type Desk { optimiser: Optimiser<Int, Int>, accepted: Int = 0 }

fn Desk.report(edit self, id: Int, score: Int?) fails genetic.Refusal {
  answer(edit @optimiser, id, score) catch :repeated(_) { return }
  @accepted += 1
}

fn Desk.advanced(self) -> Optimiser<Int, Int> fails genetic.Waiting {
  var next = copy @optimiser
  next.advance()
  next
}

fn Desk.accepted_count(self) -> Int { @accepted }

test "three workers race to score the same batch, and each candidate counts once" {
  island = IslandPlan { starters: [3, 30, 60], size: 3, children: 3, elites: 1 }
  plan = Plan { islands: [island, island], pattern: :ring, interval: 1, migrants: 1, seed: 5 }
  var alone = start(plan, genetic.lower_is_better)
  entries = alone.pending()
  for entry in entries { answer(edit alone, entry.id, score_of(entry, plan.seed)) }
  alone.advance()

  simulate(only: [], () => {
    with Scores = Desk { optimiser: start(plan, genetic.lower_is_better) } {
      tasks.each_index(3, _ => {
        _ = tasks.map(entries, entry => {
          _ = tasks.yield_now()
          Scores.report(entry.id, score_of(entry, plan.seed))
        })
      })

      expect Scores.accepted_count() == 6 and look_alike(Scores.advanced(), alone)
    }
  })
}
