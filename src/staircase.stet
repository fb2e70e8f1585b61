// Says whether any of the pairs of costs that it's been given is as low in both as another pair.

// An objective's value, negated if higher is better, so that lower always is.
pub type Cost = F64 where not it.is_nan()

pub data Corner { x: Cost, y: Cost }

// It only keeps the pairs that no other is as low as. So as x rises, y falls.
pub type Staircase { corners: List<Corner> }
  claim every later in 0..@corners.size {
    every earlier in 0..later {
      @corners[earlier].x < @corners[later].x and @corners[earlier].y > @corners[later].y
    }
  }

pub fn Staircase.new() -> Staircase { Staircase { corners: [] } }

pub fn Staircase.covers(self, pair: Corner) -> Bool {
  claim result == @reaches(pair)

  // Of the corners whose x is low enough, the last has the lowest y.
  count = @corners.partition_point(corner => corner.x <= pair.x)
  count > 0 and @corners[count - 1].y <= pair.y
}

pub fn Staircase.add(edit self, pair: Corner) {
  claim every other: Corner {
    @reaches(other) == ((old self).reaches(other) or is_as_low(pair, other))
  }

  if @covers(pair) { return }

  // The corners that the new one covers are all in a row.
  from = @corners.partition_point(corner => corner.x < pair.x)
  to = @corners.partition_point(corner => corner.y >= pair.y)
  @corners.remove_range(from, to)
  @corners.insert(from, pair)
}

pub spec fn is_as_low(a: Corner, b: Corner) -> Bool { a.x <= b.x and a.y <= b.y }

pub spec fn Staircase.reaches(self, pair: Corner) -> Bool {
  any corner in @corners { is_as_low(corner, pair) }
}
