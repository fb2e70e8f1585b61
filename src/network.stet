// Works out which islands send migrants to which.

import random { Rng }

// The positions of the island that sends migrants and the one that receives them.
pub type Route = (Size, Size)

pub type Pattern =
  // Each island sends to the next, and the last to the first.
  | ring
  | all_to_all
  // Each island sends to one other, which is drawn afresh each time.
  | random
  | routes(List<Route>)

// Returns an island that the pattern names, but that isn't one of the `island_count`.
pub fn unknown_island(pattern: Pattern, island_count: Size) -> Size? {
  claim (result is none) == stays_within(pattern, island_count)

  :routes(routes) = pattern else return none
  routes.map(((from, to)) => max(from, to)).first_where(island => island >= island_count)
}

// The routes of one migration. `complete` only has the number of islands, since a list of all their
// pairs could be far larger than the population.
pub type Network = listed(Links) | complete(Size)

// Each route is listed at both of its ends.
pub type Links { senders: List<List<Size>>, receivers: List<List<Size>> }

fn Links.new(island_count: Size) -> Links {
  Links {
    senders: List.filled_by(island_count, _ => List<Size>()),
    receivers: List.filled_by(island_count, _ => List<Size>()),
  }
}

fn Links.add(edit self, from: Size, to: Size) {
  @senders[to].push(from)
  @receivers[from].push(to)
}

pub fn network_of(pattern: Pattern, island_count: Size, edit rng: Rng) -> Network {
  require unknown_island(pattern, island_count) is none

  claim result.joins(island_count) and result.follows(pattern, island_count)

  var links = Links.new(island_count)
  if island_count < 2 { return :listed(links) }

  match pattern {
    :ring => for from in 0..island_count { links.add(from, (from + 1) % island_count) }
    :all_to_all => return :complete(island_count)
    :random => for from in 0..island_count {
      links.add(from, (from + rng.between(1, island_count - 1)) % island_count)
    }
    :routes(routes) => for (from, to) in routes { links.add(from, to) }
  }

  :listed(links)
}

pub fn Network.senders_to(self, to: Size) -> List<Size> {
  match self {
    :listed(links) => links.senders[to]
    :complete(count) => List.filled_by(count, from => Size(from)).filter(from => from != to)
  }
}

// Whether the island `from` sends to any that passes the test.
pub inline fn Network.sends_to_any(self, from: Size, passes: fn(Size) -> Bool) -> Bool {
  match self {
    :listed(links) => links.receivers[from].any(to => passes(to))
    :complete(count) => {
      for to in 0..count {
        if to != from and passes(to) { return true }
      }

      false
    }
  }
}

pub spec fn stays_within(pattern: Pattern, island_count: Size) -> Bool {
  :routes(routes) = pattern else return true
  every route in routes { route.0 < island_count and route.1 < island_count }
}

// Whether the pattern ever sends migrants this way.
pub spec fn allows(pattern: Pattern, island_count: Size, from: Int, to: Int) -> Bool {
  match pattern {
    :ring => from < island_count and to == if from == island_count - 1 { 0 } else { from + 1 }
    :all_to_all | :random => from < island_count and to < island_count and from != to
    :routes(routes) => any route in routes { route.0 == from and route.1 == to }
  }
}

// Whether the network has this many islands, and sends to no others.
pub spec fn Network.joins(self, island_count: Size) -> Bool {
  match self {
    :complete(count) => count == island_count
    :listed(links) => links.senders.size == island_count
      and links.receivers.size == island_count
      and every own in links.receivers {
        every to in own { to < island_count }
      }
  }
}

// Whether the pattern allows each of the network's routes.
pub spec fn Network.follows(self, pattern: Pattern, island_count: Size) -> Bool {
  match self {
    :complete(_) => pattern is :all_to_all
    :listed(links) => every to, own in links.senders {
      every from in own { allows(pattern, island_count, from, to) }
    }
  }
}
