// Sends copies of each island's best members to other islands.

import random { Rng }
import ./goal { Goal }
import ./island { Population, lead_carries_over }
import ./ranking {
  Id, Scored, are_rankable, are_sound, follows_comparison, is_among, is_consistent,
}
import ./selection { Count }
import ./tradeoffs { are_valued, have_values }

// The positions of the island that sends migrants and the one that receives them.
pub type Route = (Size, Size)

pub type Pattern =
  // Each island sends to the next, and the last to the first.
  | ring
  | all_to_all
  // Each island sends to one other, which is drawn afresh each time.
  | random
  | routes(List<Route>)

pub data Migration {
  pattern: Pattern = :ring,

  // Migrants move each time that this many generations have ended.
  interval: Count = 10,

  // How many of an island's best are sent along each route. With 0, the islands never mix.
  migrants: Size = 1,
}

// Returns an island that the pattern names, but that isn't one of the `island_count`.
pub fn unknown_island(pattern: Pattern, island_count: Size) -> Size? {
  claim (result is none) == stays_within(pattern, island_count)

  :routes(routes) = pattern else return none
  routes.map(((from, to)) => max(from, to)).first_where(island => island >= island_count)
}

// Who sends to whom in one migration. `listed` has each island's senders, and `complete` has the
// number of islands, since a list of all their pairs could be far larger than the population.
type Network = listed(List<List<Size>>) | complete(Size)

fn network_of(pattern: Pattern, island_count: Size, edit rng: Rng) -> Network {
  require unknown_island(pattern, island_count) is none

  claim match result {
    :complete(count) => count == island_count and pattern is :all_to_all
    :listed(senders) => senders.size == island_count and every to, own in senders {
      every from in own { allows(pattern, island_count, from, to) }
    }
  }

  var senders = List.filled_by(island_count, _ => List<Size>())
  if island_count < 2 { return :listed(senders) }

  match pattern {
    :ring => for from in 0..island_count { senders[(from + 1) % island_count].push(from) }
    :all_to_all => return :complete(island_count)
    :random => for from in 0..island_count {
      senders[(from + rng.between(1, island_count - 1)) % island_count].push(from)
    }
    :routes(routes) => for (from, to) in routes { senders[to].push(from) }
  }

  :listed(senders)
}

fn Network.senders_to(self, to: Size) -> List<Size> {
  match self {
    :listed(senders) => senders[to]
    :complete(count) => List.filled_by(count, from => Size(from)).filter(from => from != to)
  }
}

pub fn migrate<C: Owned + Copy, S: Owned + Copy + Equal>(
  migration: Migration,
  edit populations: [Population<C, S>],
  goal: Goal<S>,
  edit rng: Rng,
) {
  require unknown_island(migration.pattern, populations.size) is none
  require populations.all(population => are_valued(population.members, goal))

  claim every at, population in populations {
    every member in population.members {
      is_among(member, (old populations)[at].members)
        or is_sent(migration, old populations, at, member)
    }
  }

  claim every at, before in old populations {
    populations[at].children == before.children
      and (before.members.is_empty() or not populations[at].members.is_empty())
  }

  claim if have_sound_members(old populations, goal) { have_sound_members(populations, goal) }
  claim if is_consistent(goal) and have_sound_members(old populations, goal) {
    every at, population in populations {
      follows_comparison(population.members, goal)
        and population.is_led_as_well_as((old populations)[at], goal)
    }
  }

  claim every at in 0..populations.size {
    if is_consistent(goal) and have_sound_members(old populations, goal) {
      populations[at].matches_all_of((old populations)[at], goal)
    }
  } by {
    lead_carries_over(populations[at], (old populations)[at], goal)
  }

  network = network_of(migration.pattern, populations.size, edit rng)
  var residents =
    populations.map(population => Set<Id>.of(population.members.map(member => member.id)))

  // All of the migrants leave before any arrive, so none travels two routes at once.
  leavers = leavers_of(populations, migration.migrants, network, residents)
  spec has_values = every population in old populations { have_values(population.members, goal) }
  prove if has_values {
    every own in leavers { have_values(own, goal) }
  }

  spec is_sound = have_sound_members(old populations, goal)

  // They were members, so none has a NaN.
  prove if is_sound {
    every own in leavers { are_rankable(own, goal) }
  }

  // They're copied for one island at a time, since there may be far more routes than islands.
  for to, edit population in populations {
    invariant if is_sound {
      every done in 0..to { are_sound(populations[done].members, goal) }
    }

    newcomers = arrivals(replace(edit residents[to], Set()), network.senders_to(to), leavers)

    // This is what `admit` needs in order to keep the island sound.
    prove if is_sound {
      are_sound(population.members, goal) and are_rankable(newcomers, goal)
    }

    prove if has_values {
      have_values(newcomers, goal) and have_values(population.members, goal)
    }

    population.admit(newcomers, goal)
  }
}

// Returns copies of each island's first `count` members. A candidate may be large, so it leaves out
// any that no island would take in. `residents` has the ids on each island.
fn leavers_of<C: Owned + Copy, S: Owned + Copy + Equal>(
  populations: [Population<C, S>],
  count: Size,
  network: Network,
  residents: [Set<Id>],
) -> List<List<Scored<C, S>>> {
  claim result.size == populations.size
  claim every from, own in result {
    every migrant in own {
      is_among(migrant, populations[from].members.first_items(count))
    }
  }

  var receivers = List.filled_by(populations.size, _ => List<Size>())
  if network is :listed(senders) {
    for to, own in senders {
      invariant every listed in receivers {
        every other in listed { other < to }
      }

      for from in own {
        invariant every listed in receivers {
          every other in listed { other <= to }
        }

        receivers[from].push(to)
      }
    }
  }

  List.filled_by(populations.size, from => {
    populations[from].members.first_items(count).filter(migrant => match network {
      :listed(_) => receivers[from].any(to => not residents[to].has(migrant.id))
      :complete(_) => residents.any(present => not present.has(migrant.id))
    })
  })
}

// Returns copies of those who leave the `senders`, for an island on which these ids are `present`.
fn arrivals<C: Owned + Copy, S: Owned + Copy + Equal>(
  take present: Set<Id>,
  senders: [Size],
  leavers: [List<Scored<C, S>>],
) -> List<Scored<C, S>> {
  require senders.all(from => from < leavers.size)

  claim every migrant in result {
    any from in senders { is_among(migrant, leavers[from]) }
  }

  var newcomers = List<Scored<C, S>>()
  for from in senders {
    for migrant in leavers[from] {
      // Otherwise a long-lived member would fill an island with copies of itself.
      if present.add(migrant.id) { newcomers.push(migrant) }
    }
  }

  newcomers
}

pub spec fn stays_within(pattern: Pattern, island_count: Size) -> Bool {
  :routes(routes) = pattern else return true
  every route in routes { route.0 < island_count and route.1 < island_count }
}

pub spec fn have_sound_members<C: Owned, S: Owned + Equal>(
  populations: [Population<C, S>],
  goal: Goal<S>,
) -> Bool {
  every population in populations { are_sound(population.members, goal) }
}

// Whether the pattern ever sends migrants this way.
pub spec fn allows(pattern: Pattern, island_count: Size, from: Int, to: Int) -> Bool {
  match pattern {
    :ring => from < island_count and to == if from == island_count - 1 { 0 } else { from + 1 }
    :all_to_all | :random => from < island_count and to < island_count and from != to
    :routes(routes) => any route in routes { route.0 == from and route.1 == to }
  }
}

// Whether this is one of the best few on an island that may send to the island `to`.
pub spec fn is_sent<C: Owned, S: Owned + Equal>(
  migration: Migration,
  populations: [Population<C, S>],
  to: Int,
  migrant: Scored<C, S>,
) -> Bool {
  any from, sender in populations {
    allows(migration.pattern, populations.size, from, to) and any rank, member in sender.members {
      rank < migration.migrants and identical(member, migrant)
    }
  }
}
