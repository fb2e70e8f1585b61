// One island's settings, and the population that lives on it.

import random { Rng }
import ./goal { Goal, is_rankable }
import ./operator { Operator, breed }
import ./ranking {
  Scored, are_rankable, are_sound, can_plot_all, follows_comparison, is_among, is_as_good,
  is_best_first, is_consistent, outranks, respects_dominance,
}
import ./selection { Count, Selection }
import ./tradeoffs { best_in_layers }

pub data Island<C: Owned> {
  // The island's first batch.
  starters: List<C>,
  operator: Operator<C>,
  selection: Selection = :tournament(2),

  // How many members the island keeps. By default, it's the number of starters.
  size: Count? = none,

  // How many children it breeds in each generation. By default, it's the size.
  children: Count? = none,

  // How many of the best members only give way to newcomers that are at least as good. The rest
  // give way to any. If it's the size or more, parents and children compete on equal terms. By
  // default it's 1 with a comparison, and the size with objectives.
  elites: Count? = none,
}

pub type Population<C: Owned, S: Owned + Equal> {
  operator: Operator<C>,
  selection: Selection,
  pub readonly size: Count,
  pub readonly children: Count,
  elites: Count,
  pub rng: Rng,

  // The best comes first.
  pub readonly members: List<Scored<C, S>>,
}
  // For why this isn't claimed of the type, see "Importers' proofs" in MAINTAINING.md.
  claim every method {
    if old @members.size <= old @size { @members.size <= @size }
  }

pub fn Population.new<C: Owned + Copy, S: Owned + Equal>(
  island: Island<C>,
  goal: Goal<S>,
  rng: Rng,
) -> Population<C, S> {
  require not island.starters.is_empty()

  size = island.size else island.starters.size
  Population {
    operator: island.operator,
    selection: island.selection,
    size,
    children: island.children else size,
    elites: island.elites else default_elites(goal, size),
    rng,
    members: [],
  }
}

fn default_elites<S: Owned>(goal: Goal<S>, size: Count) -> Count {
  match goal.aim {
    :comparison(_) => 1
    :objectives(_) => size
  }
}

// Makes room for newcomers by dropping the worst members, but not the elites. If there are then
// still too many, the best stay.
pub fn Population.admit<C: Owned + Copy, S: Owned + Copy + Equal>(
  edit self,
  take newcomers: List<Scored<C, S>>,
  goal: Goal<S>,
) {
  claim if old @members.size <= @size {
    @members.size == min(@size, old @members.size + (old newcomers).size)
  }

  claim @has_admitted(old self, old newcomers, goal)
  claim if is_consistent(goal) { @has_kept_best(old self, old newcomers, goal) }

  // Room depends on who else is there, so ranking the survivors again could change their order.
  if newcomers.is_empty() and goal.aim is :objectives(_) { return }

  @members.truncate(max(@elites, @size - newcomers.size))

  // Newcomers go first so that they win ties, which lets a population drift across a plateau.
  newcomers.append(replace(edit @members, []))
  prove every scored in newcomers {
    is_among(scored, old newcomers) or is_among(scored, old @members)
  }

  @members = best_of(newcomers, @size, goal)
}

// Ranks the group, and returns the first `count`. Of any that tie, the one listed first leads.
fn best_of<C: Owned + Copy, S: Owned + Copy + Equal>(
  take group: List<Scored<C, S>>,
  count: Count,
  goal: Goal<S>,
) -> List<Scored<C, S>> {
  require can_plot_all(group, goal)

  spec given = old group

  claim result.size == min(count, given.size)
  claim every scored in result { is_among(scored, given) }
  claim if goal.aim is :objectives(objectives) { respects_dominance(result, objectives, goal.step) }
  claim if is_consistent(goal) and are_rankable(given, goal) { follows_comparison(result, goal) }
  claim if is_consistent(goal) and are_rankable(given, goal) {
    every scored in given { is_as_good(result.first(), scored, goal) }
  }

  match goal.aim {
    :comparison(_) => {
      sort_best_first(edit group, goal)
      group.truncate(count)

      // Otherwise every island would keep room for a migrant from every other.
      group.shrink_to_fit()
      group
    }
    :objectives(objectives) => best_in_layers(group, count, objectives, goal.step)
  }
}

fn sort_best_first<C: Owned, S: Owned + Equal>(edit group: List<Scored<C, S>>, goal: Goal<S>) {
  require goal.aim is :comparison(_)

  spec given = old group

  claim group.size == given.size
  claim every scored in group { is_among(scored, given) }
  claim every scored in given { is_among(scored, group) }
  claim if is_consistent(goal) and are_rankable(given, goal) { is_best_first(group, goal) }

  :comparison(is_better) = goal.aim else panic("objectives rank in layers")

  // Without this, the proof that the group ends up in order takes a long search.
  prove if is_consistent(goal) and are_rankable(given, goal) {
    is_strict_weak_order(group, (a, b) => outranks(a, b, goal.step, is_better))
  }

  // A run with no step has a sort of its own, so that it doesn't look for one at every pair.
  if goal.step is none {
    group.sort_with((a, b) => outranks(a, b, none, is_better))
  } else {
    group.sort_with((a, b) => outranks(a, b, goal.step, is_better))
  }

  // This repeats the last claim, and the package's own proof doesn't need it. But it saves some
  // importers a minute or more. See "Importers' proofs" in MAINTAINING.md.
  prove if is_consistent(goal) and are_rankable(given, goal) { is_best_first(group, goal) }
}

// Breeds the next batch. An island on which nothing has been scored yet has no members, so it
// breeds from the candidates that just `failed`, in the hope that some of their children won't.
pub fn Population.breed<C: Owned + Copy, S: Owned + Equal>(edit self, failed: [C]) -> List<C> {
  require not (@members.is_empty() and failed.is_empty())

  claim result.size == @children and identical(self, Population { ..old self, rng: @rng })

  var parents = List<read C>()
  if @members.is_empty() {
    for candidate in failed { parents.push(candidate) }
    return List.filled_by(@children, _ => breed(@operator, parents, :uniform, edit @rng))
  }

  for member in @members { parents.push(member.candidate) }
  List.filled_by(@children, _ => breed(@operator, parents, @selection, edit @rng))
}

pub spec fn have_sound_members<C: Owned, S: Owned + Equal>(
  populations: [Population<C, S>],
  goal: Goal<S>,
) -> Bool {
  every population in populations { are_sound(population.members, goal) }
}

// Whether the first member is as good as the first one was `before`, if there was one.
pub spec fn Population.is_led_as_well_as(self, before: Population<C, S>, goal: Goal<S>) -> Bool {
  before.members.is_empty() or is_as_good(@members.first(), before.members[0], goal)
}

// Whether this is a fair outcome of offering `newcomers` to the island as it was `before`. Nobody
// else joins, it's only empty if it had nobody to keep, and members that were sound still are.
pub spec fn Population.has_admitted(
  self,
  before: Population<C, S>,
  newcomers: [Scored<C, S>],
  goal: Goal<S>,
) -> Bool {
  @children == before.children
    and @members.is_empty() == (before.members.is_empty() and newcomers.is_empty())
    and (every member in @members {
      is_among(member, before.members) or is_among(member, newcomers)
    })
    and if are_sound(before.members, goal) and are_rankable(newcomers, goal) {
      are_sound(@members, goal)
    }
}

// Whether the best hasn't got worse, and no newcomer that's better than it has been turned away.
pub spec fn Population.has_kept_best(
  self,
  before: Population<C, S>,
  newcomers: [Scored<C, S>],
  goal: Goal<S>,
) -> Bool {
  if are_sound(before.members, goal) and are_rankable(newcomers, goal) {
    follows_comparison(@members, goal)
      and @is_led_as_well_as(before, goal)
      and every newcomer in newcomers { is_as_good(@members.first(), newcomer, goal) }
  }
}

// Whether the first member is as good as any candidate that the first one was `before`.
pub spec fn Population.matches_all_of(self, before: Population<C, S>, goal: Goal<S>) -> Bool {
  every rival: Scored<C, S> {
    if is_rankable(rival.score, goal) and is_as_good(before.members.first(), rival, goal) {
      is_as_good(@members.first(), rival, goal)
    }
  }
}

// An island that's led as well as before is still led by one as good as any that its leader was.
pub proof fn lead_carries_over<C: Owned, S: Owned + Equal>(
  after: Population<C, S>,
  before: Population<C, S>,
  goal: Goal<S>,
) {
  require is_consistent(goal) and after.is_led_as_well_as(before, goal)
  require are_rankable(after.members, goal) and are_rankable(before.members, goal)

  claim after.matches_all_of(before, goal)
}
