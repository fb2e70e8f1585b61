// One island's settings, and the population that lives on it.

import random { Rng }
import ./operator { Operator, breed }
import ./ranking { Scored, outranks }
import ./selection { Count, Selection }

pub data Island<C: Owned> {
  // The island's first batch.
  starters: List<C>,
  operator: Operator<C>,
  selection: Selection = :tournament(2),

  // How many members the island keeps. By default, it's the number of starters.
  size: Count? = none,

  // How many children it breeds in each generation. By default, it's the size.
  children: Count? = none,

  // How many of the best members only give way to newcomers that are at least as good. The rest
  // give way to any. If it's the size or more, parents and children compete on equal terms.
  elites: Count = 1,
}

pub type Population<C: Owned, S: Owned> {
  operator: Operator<C>,
  selection: Selection,
  pub readonly size: Count,
  pub readonly children: Count,
  elites: Count,
  pub rng: Rng,

  // The best comes first.
  pub readonly members: List<Scored<C, S>>,
}

pub fn Population.new<C: Owned + Copy, S: Owned>(island: Island<C>, rng: Rng) -> Population<C, S> {
  require not island.starters.is_empty()

  size = island.size else island.starters.size
  Population {
    operator: island.operator,
    selection: island.selection,
    size,
    children: island.children else size,
    elites: island.elites,
    rng,
    members: [],
  }
}

// Makes room for newcomers by dropping the worst members, but not the elites. If there are then
// still too many, the best stay.
pub fn Population.admit(
  edit self,
  take newcomers: List<Scored<C, S>>,
  is_better: fn(S, S) -> Bool,
) {
  claim @members.size == min(@size, old @members.size + (old newcomers).size)

  @members.truncate(max(@elites, @size - newcomers.size))

  // Newcomers go first so that they win ties, which lets a population drift across a plateau.
  newcomers.append(replace(edit @members, []))
  newcomers.sort_with((a, b) => outranks(a, b, is_better))
  newcomers.truncate(@size)
  @members = newcomers
}

// Breeds the next batch. An island on which nothing has been scored yet has no members, so it
// breeds from the candidates that just `failed`, in the hope that some of their children won't.
pub fn Population.breed<C: Owned + Copy, S: Owned>(edit self, failed: [C]) -> List<C> {
  require not (@members.is_empty() and failed.is_empty())

  var parents = List<read C>()
  if @members.is_empty() {
    for candidate in failed { parents.push(candidate) }
    return List.filled_by(@children, _ => breed(@operator, parents, :uniform, edit @rng))
  }

  for member in @members { parents.push(member.candidate) }
  List.filled_by(@children, _ => breed(@operator, parents, @selection, edit @rng))
}
