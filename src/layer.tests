import ./staircase { Cost }

fn feasible(rows: [List<Cost>]) -> List<Point> {
  List.filled_by(rows.size, at => Point { at, grade: 0.0, costs: rows[at] })
}

fn front_positions(rows: List<List<Cost>>) -> List<Int> {
  front_of(feasible(rows)).map(point => Int(point.at))
}

test front_positions {
  []                        => []
  [[2.0], [1.0], [1.0]]     => [1]
  [[5.0, 5.0], [9.0, 0.0], [1.0, 7.0], [5.0, 6.0]] => [2, 0, 1]
  [[0.0, 1.0], [-0.0, 1.0]] => [0]
  [[1.0, 2.0, 3.0], [1.0, 1.0, 4.0], [2.0, 2.0, 3.0]] => [1, 0]
  [[1.0, 1.0, 1.0, 2.0], [2.0, 2.0, 2.0, 1.0]] => [0, 1]
}

type Width = Int where 1 <= it <= 5
type Level = Int where 0 <= it <= 5
data Row { is_feasible: Bool, levels: [Level; 5] }

const costs: List<Cost> = [-F64.infinity(), -1.0, -0.0, 0.0, 2.5, F64.infinity()]

fn points_from(rows: [Row], width: Width) -> List<Point> {
  List.filled_by(rows.size, at => Point {
    at,
    grade: if rows[at].is_feasible { 0.0 } else { 1.0 },
    costs: rows[at].levels[..width].map(level => costs[level]),
  })
}

fn plainly_dominates(a: Point, b: Point) -> Bool {
  pairs = List.filled_by(a.costs.size, at => (a.costs[at], b.costs[at]))
  a.grade < b.grade
    or (a.grade == b.grade and pairs.all(((x, y)) => x <= y) and pairs.any(((x, y)) => x < y))
}

fn undominated(points: [Point]) -> List<Point> {
  points
    .filter(point => not points.any(other => plainly_dominates(other, point)))
    .sorted_by(point => point.costs)
}

test "the front is what's left when every pair is compared" (rows: List<Row>, width: Width) {
  points = points_from(rows, width)
  var expected = undominated(points)
  expected.dedup_by(point => point.costs)
  expect front_of(points) == expected
}

test "the layers are what's found by taking away one front after another" (
  rows: List<Row>,
  width: Width,
) {
  points = points_from(rows, width)
  var left = copy points, expected = List<Point>()
  while not left.is_empty() {
    layer = undominated(left)
    expected.append(spread_out(layer))
    left.retain(point => not layer.has(point))
  }

  expect in_layers(points) == expected
}
