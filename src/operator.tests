import random

fn append(edit child: Text, edit _rng: Rng, suffix: Str) { child.add(suffix) }
fn join(edit child: Text, mate: Text, edit _rng: Rng) { child.add("+{mate}") }
fn appending(suffix: Str) -> Operator<Text> { :mutation(append(_, _, suffix)) }

// Counts each kind of child among 4,000 of the parents A and B.
fn children(operator: Operator<Text>, selection: Selection) -> Map<Text, Int> {
  names: List<Text> = ["A", "B"]
  parents: [read Text] = [names[0], names[1]]
  var rng = random.new(1), counts = Map<Text, Int>()
  for _ in 0..4000 {
    counts.increment(breed(operator, parents, selection, edit rng))
  }

  counts
}

const only_best = Selection.among_best(0.5, :uniform)

test "a sequence applies its operators in order" {
  operator = Operator.sequence([appending("x"), :crossover(join), appending("y")])
  expect children(operator, only_best).keys() == ["Ax+Ay"]
  expect children(:sequence([]), only_best).keys() == ["A"]
}

test "a mate is selected apart from the first parent" {
  expect children(:crossover(join), :uniform).keys().sorted() == ["A+A", "A+B", "B+A", "B+B"]
}

test "weights and probabilities multiply when operators are nested" {
  operator = Operator.one_of([(3.0, appending("x")), (1.0, :sometimes(0.2, appending("y")))])
  counts = children(operator, only_best)
  expect counts.size == 3
  expect 2900 < (counts.get("Ax") else 0) < 3100
  expect 150 < (counts.get("Ay") else 0) < 250
}

test "a probability of 0 is never, and one of 1 is always" {
  never_x = Operator.sometimes(0.0, appending("x"))
  operator = Operator.sequence([never_x, :sometimes(1.0, appending("y"))])
  expect children(operator, only_best).keys() == ["Ay"]
}
