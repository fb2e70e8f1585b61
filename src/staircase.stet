// Says whether any of the pairs of costs that it's been given is as low in both as another pair.

// An objective's value, negated if higher is better, so that lower always is.
pub type Cost = F64 where not it.is_nan()

pub data Step { x: Cost, y: Cost }

// It only keeps the pairs that no other is as low as. So as x rises, y falls.
pub type Staircase { steps: List<Step> }

pub fn Staircase.new() -> Staircase { Staircase { steps: [] } }

pub fn Staircase.covers(self, pair: Step) -> Bool {
  // Of the steps whose x is low enough, the last has the lowest y.
  count = @steps.partition_point(step => step.x <= pair.x)
  count > 0 and @steps[count - 1].y <= pair.y
}

pub fn Staircase.add(edit self, pair: Step) {
  if @covers(pair) { return }

  // The steps that the new one covers are all in a row.
  from = @steps.partition_point(step => step.x < pair.x)
  to = @steps.partition_point(step => step.y >= pair.y)
  @steps.remove_range(from, to)
  @steps.insert(from, pair)
}
