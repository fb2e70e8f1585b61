// Sends copies of each island's best members to other islands.

import random { Rng }
import ./island { Population }
import ./ranking { Id, Scored, are_rankable, is_among, is_best_first, is_consistent }
import ./selection { Count }

// The positions of the island that sends migrants and the one that receives them.
pub type Route = (Size, Size)

pub type Pattern =
  // Each island sends to the next, and the last to the first.
  | ring
  | all_to_all
  // Each island sends to one other, which is drawn afresh each time.
  | random
  | routes(List<Route>)

pub data Migration {
  pattern: Pattern = :ring,

  // Migrants move each time that this many generations have ended.
  interval: Count = 10,

  // How many of an island's best are sent along each route. With 0, the islands never mix.
  migrants: Size = 1,
}

// Returns an island that the pattern names, but that isn't one of the `island_count`.
pub fn unknown_island(pattern: Pattern, island_count: Size) -> Size? {
  claim (result is none) == stays_within(pattern, island_count)

  :routes(routes) = pattern else return none
  routes.map(((from, to)) => max(from, to)).first_where(island => island >= island_count)
}

fn routes_of(pattern: Pattern, island_count: Size, edit rng: Rng) -> List<Route> {
  claim every route in result { allows(pattern, island_count, route.0, route.1) }

  var routes = List<Route>()
  if island_count < 2 { return routes }

  match pattern {
    :ring => for from in 0..island_count { routes.push((from, (from + 1) % island_count)) }
    :all_to_all => for from in 0..island_count {
      for to in 0..island_count {
        if to != from { routes.push((from, to)) }
      }
    }
    :random => for from in 0..island_count {
      routes.push((from, (from + rng.between(1, island_count - 1)) % island_count))
    }
    :routes(listed) => routes.extend(listed)
  }

  routes
}

pub fn migrate<C: Owned + Copy, S: Owned + Copy + Equal>(
  migration: Migration,
  edit populations: [Population<C, S>],
  is_better: fn(S, S) -> Bool,
  edit rng: Rng,
) {
  require unknown_island(migration.pattern, populations.size) is none

  claim every at, population in populations {
    every member in population.members {
      is_among(member, (old populations)[at].members)
        or is_sent(migration, old populations, at, member)
    }
  }

  claim every at, before in old populations {
    populations[at].children == before.children
      and (before.members.is_empty() or not populations[at].members.is_empty())
  }

  claim if is_consistent(is_better) and have_rankable_members(old populations) {
    every at, population in populations {
      is_best_first(population.members, is_better)
        and population.is_led_as_well_as((old populations)[at], is_better)
    }
  }

  // All of the migrants leave before any arrive, so none travels two routes at once.
  arrivals = gather_migrants(migration, populations, edit rng)
  for at, newcomers in take arrivals { populations[at].admit(newcomers, is_better) }
}

// Returns the migrants that are bound for each island.
fn gather_migrants<C: Owned + Copy, S: Owned + Copy + Equal>(
  migration: Migration,
  populations: [Population<C, S>],
  edit rng: Rng,
) -> List<List<Scored<C, S>>> {
  require unknown_island(migration.pattern, populations.size) is none

  claim result.size == populations.size and are_sent(migration, populations, result)

  var arrivals = List.filled_by(populations.size, _ => List<Scored<C, S>>())
  var present =
    populations.map(population => Set<Id>.of(population.members.map(member => member.id)))
  for (from, to) in routes_of(migration.pattern, populations.size, edit rng) {
    invariant arrivals.size == populations.size and are_sent(migration, populations, arrivals)

    for migrant in populations[from].members.first_items(migration.migrants) {
      // Otherwise a long-lived member would fill an island with copies of itself.
      if present[to].has(migrant.id) { continue }
      present[to].add(migrant.id)
      arrivals[to].push(migrant)
    }
  }

  arrivals
}

pub spec fn stays_within(pattern: Pattern, island_count: Size) -> Bool {
  :routes(routes) = pattern else return true
  every route in routes { route.0 < island_count and route.1 < island_count }
}

pub spec fn have_rankable_members<C: Owned, S: Owned + Equal>(
  populations: [Population<C, S>],
) -> Bool {
  every population in populations { are_rankable(population.members) }
}

// Whether the pattern ever sends migrants this way.
spec fn allows(pattern: Pattern, island_count: Size, from: Int, to: Int) -> Bool {
  match pattern {
    :ring => from < island_count and to == if from == island_count - 1 { 0 } else { from + 1 }
    :all_to_all | :random => from < island_count and to < island_count and from != to
    :routes(routes) => any route in routes { route.0 == from and route.1 == to }
  }
}

// Whether this is one of the best few on an island that may send to the island `to`.
pub spec fn is_sent<C: Owned, S: Owned + Equal>(
  migration: Migration,
  populations: [Population<C, S>],
  to: Int,
  migrant: Scored<C, S>,
) -> Bool {
  any from, sender in populations {
    allows(migration.pattern, populations.size, from, to) and any rank, member in sender.members {
      rank < migration.migrants and identical(member, migrant)
    }
  }
}

spec fn are_sent<C: Owned, S: Owned + Equal>(
  migration: Migration,
  populations: [Population<C, S>],
  arrivals: [List<Scored<C, S>>],
) -> Bool {
  every to, migrants in arrivals {
    every migrant in migrants { is_sent(migration, populations, to, migrant) }
  }
}
