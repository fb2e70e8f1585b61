// One island's settings, and the population that lives on it.

import random { Rng }
import ./goal { Goal }
import ./operator { Operator, breed }
import ./ranking { Scored, are_rankable, is_among, is_as_good, is_best_first, is_consistent, rank }
import ./selection { Count, Selection }
import ./tradeoffs { best_in_layers }

pub data Island<C: Owned> {
  // The island's first batch.
  starters: List<C>,
  operator: Operator<C>,
  selection: Selection = :tournament(2),

  // How many members the island keeps. By default, it's the number of starters.
  size: Count? = none,

  // How many children it breeds in each generation. By default, it's the size.
  children: Count? = none,

  // How many of the best members only give way to newcomers that are at least as good. The rest
  // give way to any. If it's the size or more, parents and children compete on equal terms. By
  // default it's 1 with a comparison, and the size with objectives.
  elites: Count? = none,
}

pub type Population<C: Owned, S: Owned + Equal> {
  operator: Operator<C>,
  selection: Selection,
  pub readonly size: Count,
  pub readonly children: Count,
  elites: Count,
  pub rng: Rng,

  // The best comes first.
  pub readonly members: List<Scored<C, S>>,
}

pub fn Population.new<C: Owned + Copy, S: Owned + Equal>(
  island: Island<C>,
  goal: Goal<S>,
  rng: Rng,
) -> Population<C, S> {
  require not island.starters.is_empty()

  size = island.size else island.starters.size
  Population {
    operator: island.operator,
    selection: island.selection,
    size,
    children: island.children else size,
    elites: island.elites else default_elites(goal, size),
    rng,
    members: [],
  }
}

fn default_elites<S: Owned>(goal: Goal<S>, size: Count) -> Count {
  match goal {
    :comparison(_) => 1
    :objectives(_) => size
  }
}

// Makes room for newcomers by dropping the worst members, but not the elites. If there are then
// still too many, the best stay.
pub fn Population.admit<C: Owned + Copy, S: Owned + Copy + Equal>(
  edit self,
  take newcomers: List<Scored<C, S>>,
  goal: Goal<S>,
) {
  claim @members.size == min(@size, old @members.size + (old newcomers).size)
  claim @has_admitted(old self, old newcomers, goal)

  // Room depends on who else is there, so ranking the survivors again could change their order.
  if newcomers.is_empty() and goal is :objectives(_) { return }

  @members.truncate(max(@elites, @size - newcomers.size))

  // Newcomers go first so that they win ties, which lets a population drift across a plateau.
  newcomers.append(replace(edit @members, []))
  match goal {
    :comparison(_) => {
      rank(edit newcomers, goal)
      newcomers.truncate(@size)

      // Otherwise every island would keep room for a migrant from every other.
      newcomers.shrink_to_fit()
      @members = newcomers
    }
    :objectives(objectives) => @members = best_in_layers(newcomers, @size, objectives)
  }
}

// Breeds the next batch. An island on which nothing has been scored yet has no members, so it
// breeds from the candidates that just `failed`, in the hope that some of their children won't.
pub fn Population.breed<C: Owned + Copy, S: Owned + Equal>(edit self, failed: [C]) -> List<C> {
  require not (@members.is_empty() and failed.is_empty())

  claim result.size == @children and identical(self, Population { ..old self, rng: @rng })

  var parents = List<read C>()
  if @members.is_empty() {
    for candidate in failed { parents.push(candidate) }
    return List.filled_by(@children, _ => breed(@operator, parents, :uniform, edit @rng))
  }

  for member in @members { parents.push(member.candidate) }
  List.filled_by(@children, _ => breed(@operator, parents, @selection, edit @rng))
}

// Whether the first member is as good as the first one was `before`, if there was one.
pub spec fn Population.is_led_as_well_as(self, before: Population<C, S>, goal: Goal<S>) -> Bool {
  before.members.is_empty() or is_as_good(@members.first(), before.members[0], goal)
}

// Whether this is a fair outcome of offering `newcomers` to the island as it was `before`. Nobody
// else joins, the best doesn't get worse, and no newcomer that's better than it is turned away.
pub spec fn Population.has_admitted(
  self,
  before: Population<C, S>,
  newcomers: [Scored<C, S>],
  goal: Goal<S>,
) -> Bool {
  @children == before.children
    and @members.is_empty() == (before.members.is_empty() and newcomers.is_empty())
    and (every member in @members {
      is_among(member, before.members) or is_among(member, newcomers)
    })
    and if is_consistent(goal) and are_rankable(before.members) and are_rankable(newcomers) {
      is_best_first(@members, goal)
        and @is_led_as_well_as(before, goal)
        and every newcomer in newcomers { is_as_good(@members.first(), newcomer, goal) }
    }
}
