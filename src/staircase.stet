// Says whether any of the pairs of costs that it's been given is as low in both as another pair.

// An objective's value, negated if higher is better, so that lower always is.
pub type Cost = F64 where not it.is_nan()

pub data Step { x: Cost, y: Cost }

// It only keeps the pairs that no other is as low as. So as x rises, y falls.
pub type Staircase { steps: List<Step> }
  claim every later in 0..@steps.size {
    every earlier in 0..later {
      @steps[earlier].x < @steps[later].x and @steps[earlier].y > @steps[later].y
    }
  }

pub fn Staircase.new() -> Staircase { Staircase { steps: [] } }

pub fn Staircase.covers(self, pair: Step) -> Bool {
  claim result == @reaches(pair)

  // Of the steps whose x is low enough, the last has the lowest y.
  count = @steps.partition_point(step => step.x <= pair.x)
  count > 0 and @steps[count - 1].y <= pair.y
}

pub fn Staircase.add(edit self, pair: Step) {
  claim every other: Step {
    @reaches(other) == ((old self).reaches(other) or is_as_low(pair, other))
  }

  if @covers(pair) { return }

  // The steps that the new one covers are all in a row.
  from = @steps.partition_point(step => step.x < pair.x)
  to = @steps.partition_point(step => step.y >= pair.y)
  @steps.remove_range(from, to)
  @steps.insert(from, pair)
}

pub spec fn is_as_low(a: Step, b: Step) -> Bool { a.x <= b.x and a.y <= b.y }

pub spec fn Staircase.reaches(self, pair: Step) -> Bool {
  any step in @steps { is_as_low(step, pair) }
}
