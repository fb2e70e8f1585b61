// Sorts points into layers: those that none dominates, those that only they dominate, and so on.

import ./point {
  Point, are_alike, are_among, are_apart, are_distinct, are_in_order, covers, dominates, is_before,
  order_is_total, sort_points,
}
import ./spread { spread_out }
import ./staircase { Corner, Staircase, is_as_low }

// A layer's points are added in the front's order, which settles the first objective, and its
// staircase settles the next two. Any more take a search.
const objectives_without_search = 3

// Points of which none dominates another, so they all have the same grade.
type Layer {
  points: List<Point> = [],
  stairs: Staircase = Staircase.new(),

  // The positions of the points that a search has to try, which leave out repeats.
  to_search: List<Size> = [],
}
  claim every member in @points { member.costs.size == @points[0].costs.size }
  claim every pair: Corner {
    @stairs.reaches(pair) == any member in @points { is_as_low(corner_of(member), pair) }
  }
  claim every at in @to_search { at < @points.size }
  claim every member in @points {
    not needs_search(member) or any at in @to_search { member.repeats(@points[at]) }
  }

fn needs_search(point: Point) -> Bool { point.costs.size > objectives_without_search }

// An objective that the run doesn't have is the same for every point.
fn corner_of(point: Point) -> Corner {
  Corner { x: point.costs.get(1) else 0.0, y: point.costs.get(2) else 0.0 }
}

fn Layer.fits(self, point: Point) -> Bool {
  @points.is_empty() or @points[0].costs.size == point.costs.size
}

// In the front's order, a repeat comes straight after a point that it equals.
fn Layer.ends_with(self, point: Point) -> Bool {
  @points.last() is some(last) and point.repeats(last)
}

// Whether any point here dominates or equals this one, which mustn't come before them in the
// front's order.
fn Layer.covers(self, point: Point) -> Bool {
  require @fits(point)

  claim if is_layer(@points) and can_follow(point, @points) { result == is_covered(point, @points) }

  last = @points.last() else return false
  proof if is_layer(@points) and can_follow(point, @points) { shortcuts_hold(@points, point) }

  // The point comes later, so a grade that differs is a worse one.
  if last.grade != point.grade { return true }
  if not @stairs.covers(corner_of(point)) { return false }
  if not needs_search(point) { return true }

  prove is_covered(point, @points) == any at in @to_search { covers(@points[at], point) }

  // The later points are worse in the first objective, so they're likelier to be good in the rest.
  @to_search.find_last_where(at => @points[at].covers(point)) is not none
}

fn Layer.add(edit self, take point: Point) {
  require @fits(point)

  claim identical(@points, old @points + [old point])

  if needs_search(point) and not @ends_with(point) { @to_search.push(@points.size) }
  @stairs.add(corner_of(point))
  @points.push(point)
}

// Returns the points that no other dominates, in the front's order. Of equal points, it only has
// the one that was listed first.
pub fn front_of(take points: List<Point>) -> List<Point> {
  require are_alike(points)

  claim are_among(result, old points) and are_in_order(result)
  claim every point in old points { is_covered(point, result) }
  claim every kept in result { not is_dominated(kept, old points) }

  sort_points(edit points)
  spec sorted = points
  var front = Layer {}
  for at, point in take points {
    invariant is_layer(front.points) and are_among(front.points, sorted[..at])
    invariant every done in sorted[..at] { is_covered(done, front.points) }

    prove can_follow(point, front.points)
    proof if not is_dominated(point, front.points) { layer_grows(front.points, point) }
    if not front.covers(point) { front.add(point) }
  }

  prove every kept in front.points { not is_dominated(kept, sorted) } by {
    is_out_of_reach(kept, front.points, sorted)
  }

  front.points
}

// Returns the points in an island's order. Of equal points, the one that was listed first leads.
pub fn in_layers(take points: List<Point>) -> List<Point> {
  require are_alike(points)

  claim result.size == old points.size and are_among(result, old points)
  claim every point in old points { not is_before(point, result[0]) }
  claim has_no_upset(result)
  claim if are_distinct(old points) { are_distinct(result) }

  sort_points(edit points)
  spec sorted = points
  layers = layers_of(points)
  var ranked = List<Point>()
  for depth, layer in layers {
    invariant ranked.size == layers[..depth].sum(done => done.points.size)
    invariant are_among(ranked, sorted) and has_no_upset(ranked)
    invariant depth == 0 or (not ranked.is_empty() and identical(ranked[0], sorted[0]))
    invariant every later in depth..layers.size {
      every point in ranked { not is_dominated(point, layers[later].points) }
    }

    invariant if are_distinct(sorted) { leaves_out(ranked, layers, depth) }

    prove every later in depth..layers.size {
      every point in layer.points { not is_dominated(point, layers[later].points) }
    } by {
      later_layer_is_no_threat(layers, depth, later)
    }

    spread = spread_out(layer.points)
    prove if are_distinct(sorted) { are_distinct(layer.points) }
    prove has_no_upset(spread)
    prove every point in ranked { not is_dominated(point, spread) }
    prove has_no_upset(ranked + spread)
    proof if are_distinct(sorted) { stays_distinct(ranked, spread, layers, depth) }
    ranked.append(spread)
  }

  ranked
}

// The points have to be in the front's order.
fn layers_of(take points: List<Point>) -> List<Layer> {
  require are_alike(points)

  spec given = old points

  claim result.sum(layer => layer.points.size) == given.size
  claim every layer in result { are_among(layer.points, given) }
  claim if are_distinct(given) { share_no_point(result) }
  claim if are_in_order(given) { are_layers(result) }
  claim if are_in_order(given) and not given.is_empty() { identical(result[0].points[0], given[0]) }

  var layers = List<Layer>(), depth: Size = 0
  for at, point in take points {
    invariant layers.sum(layer => layer.points.size) == at
    invariant every layer in layers {
      not layer.points.is_empty() and are_among(layer.points, given[..at])
    }

    invariant if are_distinct(given) { share_no_point(layers) }
    invariant if are_in_order(given) { are_layers(layers) }
    invariant if at > 0 {
      not layers.is_empty() and identical(layers[0].points[0], given[0])
    }

    invariant if at > 0 {
      depth < layers.size and identical(layers[depth].points.last(), some(given[at - 1]))
    }

    prove if are_in_order(given) {
      every layer in layers { can_follow(point, layer.points) }
    }

    prove if are_in_order(given) { can_only_repeat_at(depth, point, layers) } by {
      if at > 0 { repeats_are_adjacent(given, at) }
    }

    depth = depth_of(point, layers, depth)
    proof if are_in_order(given) and depth < layers.size {
      layer_grows(layers[depth].points, point)
    }

    prove if are_distinct(given) {
      every layer in layers {
        every other in layer.points { other.at != point.at }
      }
    }

    if depth == layers.size { layers.push(Layer {}) }
    layers[depth].add(point)
  }

  layers
}

// Finds the first layer that doesn't dominate the point. A repeat belongs at the `previous` point's
// depth. Any other point is dominated by each layer that covers it, and the search can be binary
// because, if one layer dominates it, so do all of those before.
fn depth_of(point: Point, layers: [Layer], previous: Size) -> Size {
  spec is_orderly = are_layers(layers)
    and (every layer in layers { can_follow(point, layer.points) })
    and can_only_repeat_at(previous, point, layers)

  claim result <= layers.size
  claim if is_orderly {
    (every earlier in 0..result { is_dominated(point, layers[earlier].points) })
      and (result == layers.size or not is_dominated(point, layers[result].points))
  }

  if layers.get(previous) is some(layer) and layer.ends_with(point) { return previous }

  var low = 0, high = layers.size
  while low < high {
    // The answer lies between a layer that dominates the point and one that doesn't.
    invariant if is_orderly and low > 0 { is_dominated(point, layers[low - 1].points) }
    invariant if is_orderly and high < layers.size { not is_dominated(point, layers[high].points) }

    middle = (low + high) / 2
    if layers[middle].covers(point) { low = middle + 1 } else { high = middle }
  }

  proof if is_orderly and low > 0 { earlier_layers_dominate(layers, low - 1, point) }
  low
}

pub spec fn is_dominated(point: Point, points: [Point]) -> Bool {
  any other in points { dominates(other, point) }
}

pub spec fn is_covered(point: Point, points: [Point]) -> Bool {
  any other in points { covers(other, point) }
}

// Whether no point ranks above one that dominates it.
pub spec fn has_no_upset(ranked: [Point]) -> Bool {
  every later in 0..ranked.size {
    every earlier in 0..later { not dominates(ranked[later], ranked[earlier]) }
  }
}

spec fn is_layer(points: [Point]) -> Bool {
  are_in_order(points) and every point in points { not is_dominated(point, points) }
}

// Whether each layer's points are dominated by every layer before it, and not by their own.
spec fn are_layers(layers: [Layer]) -> Bool {
  (every layer in layers { is_layer(layer.points) }) and every later in 0..layers.size {
    every earlier in 0..later {
      every point in layers[later].points { is_dominated(point, layers[earlier].points) }
    }
  }
}

// Whether no candidate is in two layers, or in one twice.
spec fn share_no_point(layers: [Layer]) -> Bool {
  opaque

  (every layer in layers { are_distinct(layer.points) }) and every later in 0..layers.size {
    every earlier in 0..later { are_apart(layers[earlier].points, layers[later].points) }
  }
}

// Whether no candidate is ranked twice, and none from the layers at `depth` and below is ranked
// yet.
spec fn leaves_out(ranked: [Point], layers: [Layer], depth: Int) -> Bool {
  opaque

  are_distinct(ranked)
    and every later in max(depth, 0)..layers.size { are_apart(ranked, layers[later].points) }
}

spec fn can_follow(point: Point, points: [Point]) -> Bool {
  every other in points {
    other.costs.size == point.costs.size and not is_before(point, other)
  }
}

// Whether the point either repeats the last of the layer at `depth`, or covers no point of any.
spec fn can_only_repeat_at(depth: Size, point: Point, layers: [Layer]) -> Bool {
  (depth < layers.size and layers[depth].ends_with(point)) or every layer in layers {
    every other in layer.points { not covers(point, other) }
  }
}

// If a layer covers some points, none of them dominates any of the layer.
proof fn is_out_of_reach(kept: Point, layer: [Point], points: [Point]) {
  require not is_dominated(kept, layer) and every point in points { is_covered(point, layer) }

  claim not is_dominated(kept, points)
}

proof fn later_layer_is_no_threat(layers: [Layer], depth: Int, later: Int) {
  require are_layers(layers) and 0 <= depth <= later < layers.size

  claim every point in layers[depth].points { not is_dominated(point, layers[later].points) }

  if depth < later {
    prove every point in layers[depth].points { not is_dominated(point, layers[later].points) } by {
      is_out_of_reach(point, layers[depth].points, layers[later].points)
    }
  }
}

proof fn stays_distinct(ranked: [Point], spread: [Point], layers: [Layer], depth: Int) {
  require 0 <= depth < layers.size and share_no_point(layers) and leaves_out(ranked, layers, depth)
  require are_distinct(spread) and are_among(spread, layers[depth].points)

  claim leaves_out(ranked + spread, layers, depth + 1)
}

proof fn earlier_layers_dominate(layers: [Layer], depth: Int, point: Point) {
  require are_layers(layers)
    and 0 <= depth < layers.size
    and is_dominated(point, layers[depth].points)

  claim every earlier in 0..depth { is_dominated(point, layers[earlier].points) }

  prove every earlier in 0..depth { is_dominated(point, layers[earlier].points) } by {
    if not is_dominated(point, layers[earlier].points) {
      is_out_of_reach(point, layers[earlier].points, layers[depth].points)
    }
  }
}

proof fn layer_grows(points: [Point], point: Point) {
  require is_layer(points) and can_follow(point, points) and not is_dominated(point, points)

  claim is_layer(points + [point])

  prove every other in points { not dominates(point, other) }
}

// Why `Layer.covers` needn't look at every point.
proof fn shortcuts_hold(points: [Point], point: Point) {
  require not points.is_empty() and is_layer(points) and can_follow(point, points)

  spec last = points[points.size - 1]

  claim if last.grade != point.grade { covers(last, point) }
  claim if last.grade == point.grade {
    every other in points {
      (not covers(other, point) or is_as_low(corner_of(other), corner_of(point)))
        and (needs_search(point)
          or not is_as_low(corner_of(other), corner_of(point))
          or covers(other, point))
    }
  }
}

// Why a point need only be compared with the one before it in order to spot a repeat.
proof fn repeats_are_adjacent(points: [Point], at: Int) {
  require are_alike(points) and are_in_order(points) and 0 < at < points.size

  claim points[at].repeats(points[at - 1])
    or every other in points[..at] { not covers(points[at], other) }

  order_is_total(points[at - 1], points[at])
}
