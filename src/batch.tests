import ./helpers { is_lower, lowest }

// Its ids are 10, 11 and 12.
fn three_wings() -> Batch<Text, Int> {
  var batch = Batch<Text, Int>.new(10)
  for name in ["delta", "swept", "gull"] { batch.add(0, name, 0.0) }
  batch
}

test "a candidate is pending until it's scored or marked failed" {
  var batch = three_wings()
  expect batch.pending().map(entry => entry.id) == [10, 11, 12]
  batch.score(12, 2, lowest)
  batch.mark_failed(10)
  expect batch.pending() == [Entry { id: 11, island: 0, candidate: "swept", violation: 0.0 }]
  expect batch.waiting == 1
}

test "a second answer is refused, and changes nothing" {
  var batch = three_wings()
  batch.score(10, 2, lowest)
  batch.mark_failed(11)
  before = copy batch

  id = each(0, 9, 10, 11)
  expect batch.score(id, 1, lowest) fails :repeated(id)
  expect batch.mark_failed(id) fails :repeated(id)
  expect batch == before
}

test "an answer for an unknown id is refused, and changes nothing" {
  var batch = three_wings()
  id = each(Int.min_value(), -1, 13, Int.max_value())
  expect batch.score(id, 1, lowest) fails :unknown(id)
  expect batch.mark_failed(id) fails :unknown(id)
  expect batch == three_wings()
}

fn first_part(score: (Int, F64)) -> F64 { F64(score.0) }

test "a NaN is refused wherever it is in a score, but an infinity isn't" {
  goal = Goal<(Int, F64)> {
    aim: each(:comparison(is_lower<(Int, F64)>), :objectives([:lower(first_part)])),
  }

  var batch = Batch<Text, (Int, F64)>.new(0)
  batch.add(0, "delta", 0.0)
  expect batch.score(0, (1, 0.0 / 0.0), goal) fails :not_a_number(0)
  expect batch.waiting == 1
  batch.score(0, (1, F64.infinity()), goal)
  expect batch.waiting == 0
}

expect "{Refusal.repeated(4)}" == "candidate 4 has already been scored or marked failed"
