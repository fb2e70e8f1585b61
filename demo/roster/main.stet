// Draws up a fortnight's nursing roster on three islands, each with its own way of breeding.

import genetic { Island, Migration, Operator, Optimiser, Rng }
import genetic/lists

type Nurse = ada | ben | cho | dev | eli | fay

// A day has one nurse on each shift.
data Day { early: Nurse, late: Nurse, night: Nurse }
type Roster = List<Day>

const day_count = 14

fn Day.nurses(self) -> [Nurse; 3] { [@early, @late, @night] }

fn is_on_leave(nurse: Nurse, day: Int) -> Bool {
  (nurse == :ada and day < 4) or (nurse == :eli and 7 <= day < 10)
}

// Replaces anyone who's on leave, or who already has a shift that day.
fn fill_gaps(edit roster: Roster, edit rng: Rng) {
  for at, edit day in roster {
    var free = Nurse.all.filter(nurse => not is_on_leave(nurse, at))
    rng.shuffle(edit free)
    day.early = book(day.early, edit free)
    day.late = book(day.late, edit free)
    day.night = book(day.night, edit free)
  }
}

fn book(wanted: Nurse, edit free: List<Nurse>) -> Nurse { free.remove(free.find(wanted) else 0) }

// Nobody may work a day shift straight after a night.
fn short_rests(roster: Roster) -> F64 {
  var count = 0
  for at in 1..roster.size {
    tired = roster[at - 1].night
    if tired == roster[at].early or tired == roster[at].late { count += 1 }
  }

  F64(count)
}

// Nobody may work four days running.
fn long_runs(roster: Roster) -> F64 {
  var count = 0
  for end in 4..=roster.size {
    count += Nurse.all.count(nurse => roster[end - 4..end].all(day => day.nurses().has(nurse)))
  }

  F64(count)
}

// Sharing the shifts evenly comes first, and then sharing the nights. A sum of squares is least
// when its parts are equal.
fn unfairness(roster: Roster) -> (Int, Int) {
  shifts = Nurse.all.sum(nurse => roster.count(day => day.nurses().has(nurse)).pow(2))
  nights = Nurse.all.sum(nurse => roster.count(day => day.night == nurse).pow(2))
  (shifts, nights)
}

fn reassign(edit day: Day, edit rng: Rng) {
  nurse = Nurse.all[rng.below(Nurse.all.size)]
  match rng.below(3) {
    0 => day.early = nurse
    1 => day.late = nurse
    else => day.night = nurse
  }
}

fn draw_up(seed: Int) -> genetic.Scored<Roster, (Int, Int)> {
  starter = List.filled(day_count, Day { early: :ada, late: :ben, night: :cho })
  mutate = Operator<Roster>.one_of([
    (4.0, :mutation(lists.mutate_genes(_, _, 0.15, reassign))),
    (1.0, :mutation(lists.swap_two)),
  ])

  plain = Island<Roster> { starters: [starter], size: 30, operator: mutate }
  islands = [
    Island { ..plain, selection: :among_best(0.2, :uniform), elites: 30 },
    Island { ..plain, operator: :sequence([:crossover(lists.two_point), :sometimes(0.5, mutate)]) },
    Island {
      ..plain,
      operator: :sequence([:crossover(lists.uniform), mutate]),
      selection: :tournament(4),
    },
  ]

  var optimiser = Optimiser<Roster, (Int, Int)>.new(
    islands,
    genetic.lower_is_better,
    seed,
    constraints: [:repair(fill_gaps), :measure(short_rests), :measure(long_runs)],
    migration: Migration { pattern: :ring, interval: 5, migrants: 2 },
  )

  for _ in 0..100 {
    optimiser.score_pending(roster => unfairness(roster))
    optimiser.advance()
  }

  optimiser.best() else panic("every roster was scored")
}

fn letter(day: Day, nurse: Nurse) -> Str {
  if day.early == nurse {
    "E"
  } else if day.late == nurse {
    "L"
  } else if day.night == nurse {
    "N"
  } else {
    "."
  }
}

fn main() -> u8 {
  best = draw_up(seed: 1)
  if not best.is_feasible() {
    Log.line("found no roster that gives everyone enough rest")
    return 1
  }

  Console.print("     M T W T F S S M T W T F S S")
  for nurse in Nurse.all {
    Console.print("{nurse.name}  {best.candidate.map(day => Text(letter(day, nurse))).join(" ")}")
  }

  0
}
