// Whole runs, seen from outside the package. They're generated from plans.tests, and compared with
// each other or with model.tests.

import genetic { Entry, Scored }
import random
import tasks
import ./model {
  Judge, Member, Members, best_of, front_of, migrated, possible_routes, rounded, survivors,
}
import ./plans {
  IslandPlan, ObjectivePlan, ObjectivePlans, OrderPlan, Plan, Run, excess_over_twenty, is_better_in,
  score_of, start, start_with_objectives,
}

fn answer(edit optimiser: Run, id: Int, score: Int?) {
  if score is some(n) { optimiser.score(id, n) } else { optimiser.mark_failed(id) }
}

fn look_alike(a: Run, b: Run) -> Bool {
  for at in 0..a.island_count() {
    if a.members(at) != b.members(at) { return false }
  }

  a.generation == b.generation
    and a.pending() == b.pending()
    and a.best() == b.best()
    and a.front() == b.front()
}

// Rock, paper, scissors, which is no order at all.
fn beats_in_a_circle(a: Int, b: Int) -> Bool { (a - b).floor_mod(3) == 1 }

type Kind = consistent | circular | objectives

fn start_as(plan: Plan, kind: Kind) -> Run {
  match kind {
    :consistent => start(plan, genetic.lower_is_better)
    :circular => start(plan, beats_in_a_circle)
    :objectives => start_with_objectives(plan, [
      ObjectivePlan { is_higher_better: false, levels: [2, 3, 4, 5, 5] },
      ObjectivePlan { is_higher_better: true, levels: [2, 3, 4, 5, 1] },
    ])
  }
}

test "shuffled, repeated and stray scores give the same run as orderly ones" (
  plan: Plan,
  seed: Int,
) {
  kind = each(Kind.all)
  var orderly = start_as(plan, kind), unruly = start_as(plan, kind), rng = random.new(seed)
  for _ in 0..8 {
    var entries = orderly.pending()
    for entry in entries { answer(edit orderly, entry.id, score_of(entry, plan.seed)) }
    unused_id = entries[entries.size - 1].id + 1

    rng.shuffle(edit entries)
    for done, entry in entries {
      expect unruly.advance() fails genetic.Waiting(waiting)
        and waiting.count == entries.size - done
      answer(edit unruly, entry.id, score_of(entry, plan.seed))
      expect answer(edit unruly, entry.id, rng.choice([-99, none]) else none) fails :repeated(_)
      expect unruly.score(unused_id, -99) fails :unknown(_)
    }

    orderly.advance()
    unruly.advance()
    expect look_alike(orderly, unruly)
  }
}

// Also checks that the candidate was repaired and then measured. The log is for the model.
fn answer_and_log(edit optimiser: Run, entry: Entry<Int>, plan: Plan, edit log: Members) {
  Entry { id, island, candidate, violation } = entry
  expect candidate % 2 == 0 and violation == max(excess_over_twenty(candidate), 0.0)

  outcome = score_of(entry, plan.seed)
  answer(edit optimiser, id, outcome)
  if outcome is some(score) {
    log.push(rounded(Scored { id, island, candidate, violation, score }, plan))
  }
}

// Also checks that each of the group is shown with the violation that was measured.
fn all_rounded(group: [Member], plan: Plan) -> List<Member> {
  expect group.all(scored => scored.violation == max(excess_over_twenty(scored.candidate), 0.0))
  group.map(scored => rounded(scored, plan))
}

fn rounded_best(optimiser: Run, plan: Plan) -> Member? {
  all_rounded([try optimiser.best()], plan)[0]
}

test "the best is always the best in a log of every score" (plan: Plan, seed: Int) {
  var optimiser = start(plan, genetic.lower_is_better), rng = random.new(seed)
  var log = Members()
  judge = Judge.lower_score
  for _ in 0..8 {
    var entries = optimiser.pending()
    rng.shuffle(edit entries)
    for entry in entries {
      answer_and_log(edit optimiser, entry, plan, edit log)
      expect rounded_best(optimiser, plan) == best_of(log, judge)
    }

    optimiser.advance()

    // No island has lost ground, and each holds only candidates that were really scored, once each.
    for at, island in plan.islands {
      members = all_rounded(optimiser.members(at), plan)
      expect members.size <= island.size
        and members.is_sorted_by(member => judge.key(member))
        and members.all(member => log.has(member))
      expect Set.of(members.map(member => member.id)).size == members.size
      expect log.all(scored => scored.island != at or judge.key(members[0]) <= judge.key(scored))
    }
  }
}

fn compare_with_model(edit optimiser: Run, plan: Plan, judge: Judge) {
  var log = Members(), expected = plan.islands.map(_ => Members())
  for generation in 1..=11 {
    var born = Members()
    for entry in optimiser.pending() { answer_and_log(edit optimiser, entry, plan, edit born) }
    log.extend(born)

    optimiser.advance()
    for at, island in plan.islands {
      expected[at] =
        survivors(island, expected[at], born.filter(child => child.island == at), judge)
      expect optimiser.pending().count(entry => entry.island == at) == island.children
    }

    actual = List.filled_by(expected.size, at => all_rounded(optimiser.members(at), plan))
    if generation % plan.interval == 0 {
      ways = possible_routes(plan.pattern, expected.size)
      expect ways.any(routes => migrated(plan, expected, routes, judge) == actual)
      expected = copy actual
    } else {
      expect actual == expected
    }

    // Whatever the model says, an island leads with one that's as good as any that it has bred.
    expect log.all(scored => judge.key(actual[scored.island][0]) <= judge.key(scored))
    expect rounded_best(optimiser, plan) == best_of(log, judge)
  }
}

test "islands and the best agree with a plain model, under any consistent order" (
  plan: Plan,
  order: OrderPlan,
) {
  var optimiser = start(plan, is_better_in(_, _, order))
  compare_with_model(edit optimiser, plan, :order(order))
}

test "islands and the best agree with a plain model, under any objectives" (
  plan: Plan,
  objectives: ObjectivePlans,
) {
  var optimiser = start_with_objectives(plan, objectives)
  compare_with_model(edit optimiser, plan, :objectives(objectives))
}

test "the front is always that of a log of every score" (
  plan: Plan,
  objectives: ObjectivePlans,
  seed: Int,
) {
  var optimiser = start_with_objectives(plan, objectives), rng = random.new(seed), log = Members()
  for _ in 0..4 {
    var entries = optimiser.pending()
    rng.shuffle(edit entries)
    for entry in entries {
      answer_and_log(edit optimiser, entry, plan, edit log)
      expected = front_of(log, objectives)
      expect all_rounded(optimiser.front(), plan) == expected
        and rounded_best(optimiser, plan) == expected.first()
    }

    optimiser.advance()
  }
}

shared port Scores = Desk { report, advanced, accepted_count }

type Desk { optimiser: Run, accepted: Int = 0 }

fn Desk.report(edit self, id: Int, score: Int?) fails genetic.Refusal {
  answer(edit @optimiser, id, score) catch :repeated(_) { return }
  @accepted += 1
}

fn Desk.advanced(self) -> Run fails genetic.Waiting {
  var next = copy @optimiser
  next.advance()
  next
}

fn Desk.accepted_count(self) -> Int { @accepted }

test "three workers race to score the same batch, and each candidate counts once" {
  island = IslandPlan { starters: [3, 30, 60], size: 3, children: 3, elites: 1 }
  plan = Plan { islands: [island, island], pattern: :ring, interval: 1, migrants: 1, seed: 5 }
  kind = each(Kind.consistent, Kind.objectives)
  var alone = start_as(plan, kind)
  entries = alone.pending()
  for entry in entries { answer(edit alone, entry.id, score_of(entry, plan.seed)) }
  alone.advance()

  simulate(only: [], () => {
    with Scores = Desk { optimiser: start_as(plan, kind) } {
      tasks.each_index(3, _ => {
        _ = tasks.map(entries, entry => {
          _ = tasks.yield_now()
          Scores.report(entry.id, score_of(entry, plan.seed))
        })
      })

      expect Scores.accepted_count() == 6 and look_alike(Scores.advanced(), alone)
    }
  })
}
