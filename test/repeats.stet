// Times large islands on which most scores are repeats, with four or more objectives.

import genetic { Island, Objective, Optimiser, Rng }

const island_size = 100_000

type Counts = List<F64>
type Run = Optimiser<Int, Counts>

fn item(counts: Counts, at: Size) -> F64 { counts[at] }
fn redraw(edit number: Int, edit rng: Rng) { number = rng.below(1_000_000_000) }

fn start(objective_count: Size) -> Run {
  starters = List.filled_by(island_size, at => Int(at))
  objectives = List.filled_by(objective_count, at => Objective<Counts>.lower(item(_, at)))
  Run.with_objectives([Island { starters, operator: :mutation(redraw) }], objectives, 1)
}

// The number's last `count` digits, with the units first.
fn digits_of(number: Int, base: Int, count: Size) -> Counts {
  List.filled_by(count, at => F64(number / base.pow(at) % base))
}

fn ranks_small_counts_quickly() -> Bool {
  started = Clock.monotonic()
  var run = start(4)
  for generation in 0..5 {
    run.score_pending(number => digits_of(number, 3, 4))
    run.advance()
    if generation == 0 and run.members(0)[..3].map(member => member.id) != [0, 81, 162] {
      return false
    }
  }

  took = Clock.monotonic() - started
  Console.print("five generations of 81 scores: {took}")
  run.front().map(kept => kept.id) == [0] and took < 10s
}

fn main() -> u8 {
  if not ranks_small_counts_quickly() {
    Log.line("that's too slow, or it kept the wrong candidates")
    return 1
  }

  0
}
