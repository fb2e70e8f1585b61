type Level = Int where 0 <= it <= 5

const costs: List<Cost> = [-F64.infinity(), -1.0, -0.0, 0.0, 2.5, F64.infinity()]

fn corner_at(x: Level, y: Level) -> Corner { Corner { x: costs[x], y: costs[y] } }

test "a pair is covered exactly when one that was added is as low in both" (
  added: List<(Level, Level)>,
) {
  var stairs = Staircase.new()
  pairs = added.map(((x, y)) => corner_at(x, y))
  for pair in pairs { stairs.add(pair) }

  for x in costs {
    for y in costs {
      expect stairs.covers(Corner { x, y }) == pairs.any(pair => pair.x <= x and pair.y <= y)
    }
  }
}

test "only the pairs that no other covers are kept" {
  var stairs = Staircase.new()
  for (x, y) in [(0, 5), (3, 4), (4, 3), (5, 0), (5, 5), (1, 1), (1, 1)] {
    stairs.add(corner_at(Level(x), Level(y)))
  }

  expect stairs.corners == [corner_at(0, 5), corner_at(1, 1), corner_at(5, 0)]
}
