// A program that has no comparison, and whose objectives could panic. A proof is about the
// functions that a program stores, so this has the package's claims proved for such a program too.
// Each function here claims something that rests on them.

import genetic { Entry, Id, Island, Optimiser, Rng, Scored }

type Values = List<F64>
type Run = Optimiser<Int, Values>
type Member = Scored<Int, Values>

fn item(values: Values, at: Size) -> F64 { values[at] }
fn add_one(edit number: Int, edit _rng: Rng) { number += 1 }

fn start() -> Run {
  claim succeeds
  claim if succeeds { result.has_sound_members() }
  claim if succeeds { result.has_consistent_order() and result.obeys_constraints() }
  claim if succeeds {
    result.island_count() == 1 and result.violation_step() is none
  }

  island = Island<Int> { starters: [1, 2, 3], operator: :mutation(add_one) }
  Run.with_objectives([island], [:lower(item(_, 0)), :higher(item(_, 1))], seed: 1)
}

fn pending(run: Run) -> List<Entry<Int>> {
  claim result.size == run.waiting()
  claim every entry in result { run.hands_out(entry) }

  run.pending()
}

fn score(edit run: Run, id: Id, values: Values) {
  claim if fails { identical(run, old run) } else { not run.is_pending(id) }

  run.score(id, values)
}

fn mark_failed(edit run: Run, id: Id) {
  claim succeeds == (old run).is_pending(id)

  run.mark_failed(id)
}

fn score_pending(edit run: Run) {
  claim if succeeds { run.waiting() == 0 }

  run.score_pending(number => [F64(number), F64(number)])
}

fn advance(edit run: Run) {
  claim fails == ((old run).waiting() > 0)
  claim if succeeds { run.waiting() > 0 }
  claim identical(run.violation_step(), (old run).violation_step())
  claim if (old run).obeys_constraints() { run.obeys_constraints() }
  claim if (old run).has_sound_members() { run.has_sound_members() }
  claim every scored: Member {
    if (old run).has_weighed(scored) { run.has_weighed(scored) }
  }

  run.advance()
}

fn best(run: Run) -> Member? {
  claim every rival: Member {
    if run.has_transitive_order() and run.has_counted(rival) {
      result is some(found)
        and run.grade_of(found.violation) <= run.grade_of(rival.violation)
        and (run.violation_step() is not none or found.violation <= rival.violation)
    }
  }

  run.best()
}

fn front(run: Run) -> List<Member> {
  claim every rival: Member {
    if run.has_weighed(rival) {
      any kept in result { is_no_worse(kept, rival, run) }
    }
  }

  run.front()
}

fn members(run: Run) -> [Member] {
  claim if run.has_sound_members() and not run.objectives().is_empty() {
    every member in result {
      run.grade_of(result[0].violation) <= run.grade_of(member.violation)
    }
  }

  run.members(0)
}

spec fn is_no_worse(a: Member, b: Member, run: Run) -> Bool {
  run.grade_of(a.violation) < run.grade_of(b.violation)
    or every objective in run.objectives() { not objective.favours(b.score, a.score) }
}

fn main() -> u8 {
  var run = start()
  starters = pending(run)
  score(edit run, starters[0].id, [1.0, 1.0])
  mark_failed(edit run, starters[1].id)
  score_pending(edit run)
  advance(edit run)

  if best(run)?.candidate != 1
      or front(run).map(kept => kept.candidate) != [1, 3]
      or members(run).map(member => member.candidate) != [1, 3] {
    Log.line("the two that were scored should both be kept, lowest first")
    return 1
  }

  0
}
