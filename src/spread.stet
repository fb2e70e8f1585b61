// Orders one layer of an island, so that those who survive and breed are spread along it.

import ./point { Point, are_alike, are_among, are_distinct }

// `best_in` is the first objective that the point is the best in, or their number if there's none.
data Place { is_repeat: Bool, best_in: Size, room: F64 }

fn Place.key(self) -> (Bool, Int, F64) { (@is_repeat, @best_in, -@room) }

// The layer has to be in the front's order, which settles every tie.
pub fn spread_out(layer: [Point]) -> List<Point> {
  require are_alike(layer)

  claim result.size == layer.size and are_among(result, layer)
  claim layer.is_empty() or identical(result[0], layer[0])
  claim if are_distinct(layer) { are_distinct(result) }

  if layer.size <= 1 { return copy layer }

  first = layer[0]
  places = places_in(layer, first.costs.size)

  // The first is already the best in the first objective.
  var others = List.filled_by(layer.size - 1, at => at + 1)
  others.sort_with((a, b) => places[a].key() < places[b].key())
  [first] + others.map(at => layer[at])
}

fn places_in(layer: [Point], objective_count: Size) -> List<Place> {
  require layer.all(point => point.costs.size == objective_count)

  claim result.size == layer.size

  var places = List<Place>(), distinct = List<Size>()
  places.reserve(layer.size)
  distinct.reserve(layer.size)
  for at, point in layer {
    is_repeat = at > 0 and point.repeats(layer[at - 1])
    places.push(Place { is_repeat, best_in: objective_count, room: 0.0 })
    if not is_repeat { distinct.push(at) }
  }

  for objective in 0..objective_count {
    var line = copy distinct
    line.sort_with((a, b) => layer[a].costs[objective] < layer[b].costs[objective])
    costs = line.map(at => layer[at].costs[objective])
    for rank, at in line {
      if rank == 0 { places[at].best_in = min(places[at].best_in, objective) }
      places[at].room += room_around(costs, rank)
    }
  }

  places
}

// The gap between the neighbours of one of these sorted costs, as a share of their range. A cost at
// either end stands in for the neighbour that it lacks.
fn room_around(costs: [F64], rank: Size) -> F64 {
  require rank < costs.size

  last = costs.size - 1
  (low, high) = (costs[0], costs[last])
  if low == high or not low.is_finite() or not high.is_finite() { return 0.0 }

  // Two finite costs can be further apart than an F64 can hold, but their halves can't.
  scale = if (high - low).is_finite() { 1.0 } else { 0.5 }
  gap = scale * costs[min(rank + 1, last)] - scale * costs[max(rank - 1, 0)]
  gap / (scale * high - scale * low)
}
