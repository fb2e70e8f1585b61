// Sorts points into layers: those that none dominates, those that only they dominate, and so on.

import ./point { Point, dominates, sort_points }
import ./spread { spread_out }
import ./staircase { Staircase, Step }

// Points of which none dominates another, so they all have the same violation. They're added in the
// front's order, which settles the first objective, and `stairs` has the next two.
type Layer { points: List<Point> = [], stairs: Staircase = Staircase.new() }

// An objective that the run doesn't have is the same for every point.
fn step_of(point: Point) -> Step {
  Step { x: point.costs.get(1) else 0.0, y: point.costs.get(2) else 0.0 }
}

// Whether any point here dominates this one, which mustn't come before them in the front's order.
fn Layer.dominates(self, point: Point) -> Bool {
  last = @points.last() else return false
  if last.violation != point.violation { return true }
  if last.costs == point.costs or not @stairs.covers(step_of(point)) { return false }

  point.costs.size <= 3 or @points.any(member => dominates(member, point))
}

fn Layer.add(edit self, take point: Point) {
  @stairs.add(step_of(point))
  @points.push(point)
}

// Returns the points that no other dominates, in the front's order. Of equal points, it only has
// the one that was listed first.
pub fn front_of(take points: List<Point>) -> List<Point> {
  sort_points(edit points)
  var front = Layer {}
  for point in take points {
    is_repeat = front.points.last() is some(last) and last.costs == point.costs
    if not is_repeat and not front.dominates(point) { front.add(point) }
  }

  front.points
}

// Returns the points in an island's order. Of equal points, the one that was listed first leads.
pub fn in_layers(take points: List<Point>) -> List<Point> {
  sort_points(edit points)
  var ranked = List<Point>()
  for layer in layers_of(points) { ranked.append(spread_out(layer.points)) }
  ranked
}

// The points have to be in the front's order.
fn layers_of(take points: List<Point>) -> List<Layer> {
  var layers = List<Layer>()
  for point in take points {
    // If a layer dominates a point, so do all of the layers before it.
    depth = layers.partition_point(layer => layer.dominates(point))
    if depth == layers.size { layers.push(Layer {}) }
    layers[depth].add(point)
  }

  layers
}
