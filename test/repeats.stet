// Times large islands on which most scores are repeats, with four or more objectives.

import genetic { Island, Objective, Optimiser, Rng }
import random

const island_size = 100_000

type Counts = List<F64>
type Run = Optimiser<Int, Counts>

fn item(counts: Counts, at: Size) -> F64 { counts[at] }
fn redraw(edit number: Int, edit rng: Rng) { number = rng.below(1_000_000_000) }

fn start(objective_count: Size) -> Run {
  starters = List.filled_by(island_size, at => Int(at))
  objectives = List.filled_by(objective_count, at => Objective<Counts>.lower(item(_, at)))
  Run.with_objectives([Island { starters, operator: :mutation(redraw) }], objectives, 1)
}

// The number's last `count` digits, with the units first.
fn digits_of(number: Int, base: Int, count: Size) -> Counts {
  List.filled_by(count, at => F64(number / base.pow(at) % base))
}

fn ranks_small_counts_quickly() -> Bool {
  started = Clock.monotonic()
  var run = start(4)
  for generation in 0..5 {
    run.score_pending(number => digits_of(number, 3, 4))
    run.advance()
    if generation == 0 and run.members(0)[..3].map(member => member.id) != [0, 81, 162] {
      return false
    }
  }

  took = Clock.monotonic() - started
  Console.print("five generations of 81 scores: {took}")
  run.front().map(kept => kept.id) == [0] and took < 10s
}

// With `few_values`, scores also tie in single objectives. With `one_layer`, they all have the same
// sum, so none dominates another.
type Shape = any_values | few_values | one_layer

fn draw_score(shape: Shape, objective_count: Size, edit rng: Rng) -> Counts {
  values = if shape is :few_values { 4 } else { 1_000_000 }
  var score = List.filled_by(objective_count, _ => F64(rng.below(values)))
  if shape is :one_layer { score[objective_count - 1] -= score.sum() }
  score
}

// How long a generation takes if its candidates share these scores between them.
fn time_with(scores: [Counts], objective_count: Size) -> Duration {
  var run = start(objective_count)
  started = Clock.monotonic()
  run.score_pending(number => scores[number % scores.size])
  run.advance()
  Clock.monotonic() - started
}

// Three objectives never need every pair to be compared, so they're the yardstick.
fn ranks_any_repeats_quickly() -> Bool {
  var rng = random.new(1)
  for shape in Shape.all {
    for score_count in [1, 30, 300, 3_000] {
      objective_count = rng.between(4, 7)
      scores = List.filled_by(score_count, _ => draw_score(shape, objective_count, edit rng))
      (took, with_three) = (time_with(scores, objective_count), time_with(scores, 3))
      Console.print(
        "{shape.name}, {score_count} scores: {took} with {objective_count} objectives, {with_three} with 3"
      )

      if took > with_three * 5 + 500ms { return false }
    }
  }

  true
}

fn main() -> u8 {
  if not (ranks_any_repeats_quickly() and ranks_small_counts_quickly()) {
    Log.line("that's too slow, or it kept the wrong candidates")
    return 1
  }

  0
}
