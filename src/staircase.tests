type Level = Int where 0 <= it <= 5

const costs: List<Cost> = [-F64.infinity(), -1.0, -0.0, 0.0, 2.5, F64.infinity()]

fn step_at(x: Level, y: Level) -> Step { Step { x: costs[x], y: costs[y] } }

test "a pair is covered exactly when one that was added is as low in both" (
  added: List<(Level, Level)>,
) {
  var stairs = Staircase.new()
  pairs = added.map(((x, y)) => step_at(x, y))
  for pair in pairs { stairs.add(pair) }

  for x in costs {
    for y in costs {
      expect stairs.covers(Step { x, y }) == pairs.any(pair => pair.x <= x and pair.y <= y)
    }
  }
}

test "only the pairs that no other covers are kept" {
  var stairs = Staircase.new()
  for (x, y) in [(0, 5), (3, 4), (4, 3), (5, 0), (5, 5), (1, 1), (1, 1)] {
    stairs.add(step_at(Level(x), Level(y)))
  }

  expect stairs.steps == [step_at(0, 5), step_at(1, 1), step_at(5, 0)]
}
