// Sends copies of each island's best members to other islands.

import random { Rng }
import ./goal { Goal }
import ./island { Population, have_sound_members, lead_carries_over }
import ./network as networks { Network, Pattern, allows, network_of, unknown_island }
import ./ranking {
  Id, Scored, are_plottable, can_plot_all, follows_comparison, is_among, is_consistent,
}
import ./selection { Count }

pub data Migration {
  pattern: Pattern = :ring,

  // Migrants move each time that this many generations have ended.
  interval: Count = 10,

  // How many of an island's best are sent along each route. With 0, the islands never mix.
  migrants: Size = 1,
}

pub fn migrate<C: Owned + Copy, S: Owned + Copy + Equal>(
  migration: Migration,
  edit populations: [Population<C, S>],
  goal: Goal<S>,
  edit rng: Rng,
) {
  require unknown_island(migration.pattern, populations.size) is none
  require populations.all(population => can_plot_all(population.members, goal))

  claim every at, population in populations {
    every member in population.members {
      is_among(member, (old populations)[at].members)
        or is_sent(migration, old populations, at, member)
    }
  }

  claim every at, before in old populations {
    populations[at].children == before.children
      and (before.members.is_empty() or not populations[at].members.is_empty())
  }

  claim if have_sound_members(old populations, goal) { have_sound_members(populations, goal) }
  claim if is_consistent(goal) and have_sound_members(old populations, goal) {
    every at, population in populations {
      follows_comparison(population.members, goal)
        and population.is_led_as_well_as((old populations)[at], goal)
    }
  }

  // This follows from the claim above. `advance` needs it to show that an island's best is still as
  // good as each of its children, and `turn_over` mustn't work that out (see MAINTAINING.md).
  claim every at in 0..populations.size {
    if is_consistent(goal) and have_sound_members(old populations, goal) {
      populations[at].matches_all_of((old populations)[at], goal)
    }
  } by {
    lead_carries_over(populations[at], (old populations)[at], goal)
  }

  network = network_of(migration.pattern, populations.size, edit rng)
  var residents =
    populations.map(population => Set<Id>.of(population.members.map(member => member.id)))

  // All of the migrants leave before any arrive, so none travels two routes at once.
  leavers = leavers_of(populations, migration.migrants, network, residents)

  // `admit` would panic on a score that isn't plottable, so the proof that it doesn't needs this.
  prove if (every before in old populations { are_plottable(before.members, goal) }) {
    every own in leavers { are_plottable(own, goal) }
  }

  // Migrants are copied for one island at a time, since there may be far more routes than islands.
  for to, edit population in populations {
    newcomers = arrivals(replace(edit residents[to], Set()), network.senders_to(to), leavers)
    population.admit(newcomers, goal)
  }
}

// Returns copies of each island's first `count` members. A candidate may be large, so it leaves out
// any that no island would take in. `residents` has the ids on each island.
fn leavers_of<C: Owned + Copy, S: Owned + Copy + Equal>(
  populations: [Population<C, S>],
  count: Size,
  network: Network,
  residents: [Set<Id>],
) -> List<List<Scored<C, S>>> {
  claim result.size == populations.size
  claim every from, own in result {
    every migrant in own {
      is_among(migrant, populations[from].members.first_items(count))
    }
  }

  List.filled_by(populations.size, from => {
    populations[from].members.first_items(count).filter(migrant => {
      network.sends_to_any(from, to => not residents[to].has(migrant.id))
    })
  })
}

// Returns copies of those who leave the `senders`, for an island on which these ids are `present`.
fn arrivals<C: Owned + Copy, S: Owned + Copy + Equal>(
  take present: Set<Id>,
  senders: [Size],
  leavers: [List<Scored<C, S>>],
) -> List<Scored<C, S>> {
  require senders.all(from => from < leavers.size)

  claim every migrant in result {
    any from in senders { is_among(migrant, leavers[from]) }
  }

  var newcomers = List<Scored<C, S>>()
  for from in senders {
    for migrant in leavers[from] {
      // Otherwise a long-lived member would fill an island with copies of itself.
      if present.add(migrant.id) { newcomers.push(migrant) }
    }
  }

  newcomers
}

// Whether this is one of the best few on an island that may send to the island `to`.
pub spec fn is_sent<C: Owned, S: Owned + Equal>(
  migration: Migration,
  populations: [Population<C, S>],
  to: Int,
  migrant: Scored<C, S>,
) -> Bool {
  any from, sender in populations {
    allows(migration.pattern, populations.size, from, to) and any rank, member in sender.members {
      rank < migration.migrants and identical(member, migrant)
    }
  }
}
