import ./staircase { Cost }

const infinity = F64.infinity()
const largest = F64.max_value()

expect room_around([0.0, 1.0, 3.0, 8.0], 1) == 0.375
expect room_around([0.0, 1.0, 3.0, 8.0], 0) == 0.125
expect room_around([0.0, 1.0, 3.0, 8.0], 3) == 0.625
expect room_around([4.0], 0) == 0.0
expect room_around([4.0, 4.0, 4.0], 1) == 0.0
expect room_around([0.0, 1.0, infinity], 1) == 0.0
expect room_around([-infinity, 1.0, 2.0, 3.0], 2) == 0.0
expect room_around([-largest, 0.0, 1.0, largest], 2) == 0.5
expect room_around([0.0, F64.from_bits(1), F64.from_bits(4)], 0) == 0.25

// Takes a layer in the front's order, and returns its positions in the island's.
fn order_of(rows: [List<Int>]) -> List<Int> {
  layer = List.filled_by(rows.size, at => {
    Point { at, grade: 0.0, costs: rows[at].map(n => Cost(F64(n))) }
  })

  spread_out(layer).map(point => Int(point.at))
}

test "the best in each objective come first, and then those with most room" {
  expect order_of([[0, 100], [1, 99], [2, 98], [50, 50], [100, 0]]) == [0, 4, 3, 2, 1]
}

test "room is a share of each objective's own range" {
  // By the gaps alone, the second would have more room than the third.
  expect order_of([[0, 1000], [1, 500], [2, 400], [10, 0]]) == [0, 3, 2, 1]
}

test "equal room goes by the front's order" {
  expect order_of([[0, 4], [1, 3], [2, 2], [3, 1], [4, 0]]) == [0, 4, 1, 2, 3]
}

test "the front's order settles a tie for the best, and one point may be the best in several" {
  expect order_of([[0, 5, 5], [1, 9, 0], [2, 0, 9], [3, 0, 8], [4, 8, 0]])[..3] == [0, 2, 1]
  expect order_of([[0, 0, 9], [1, 1, 8], [2, 2, 7], [9, 9, 0]]) == [0, 3, 2, 1]
}

test "repeats go last, and don't take room from the points that they repeat" {
  rows: List<List<Int>> = [[0, 9], [0, 9], [1, 8], [5, 4], [5, 4], [5, 4], [9, 0]]
  expect order_of(rows) == [0, 6, 3, 2, 1, 4, 5]
}
