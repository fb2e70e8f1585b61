import random

test "random routes reach every other island" {
  var rng = random.new(1), seen = Set<Route>()
  for _ in 0..50 {
    network = network_of(:random, 3, edit rng)
    for to in 0..3 {
      for from in network.senders_to(to) { seen.add((from, to)) }
    }
  }

  expect seen.keys().sorted() == [(0, 1), (0, 2), (1, 0), (1, 2), (2, 0), (2, 1)]
}

test unknown_island {
  :ring, 1                     => none
  :routes([(0, 1), (1, 0)]), 2 => none
  :routes([(0, 1), (2, 0)]), 2 => some(2)
  :routes([(0, 5)]), 2         => some(5)
}

test "an island sends to another exactly when it's one of that island's senders" (seed: Int) {
  pattern: Pattern = each(:ring, :all_to_all, :random, :routes([(0, 1), (0, 3), (2, 2), (0, 1)]))
  var rng = random.new(seed)
  network = network_of(pattern, 4, edit rng)
  for from in 0..4 {
    for to in 0..4 {
      expect network.sends_to_any(from, other => other == to) == network.senders_to(to).has(from)
    }
  }
}
