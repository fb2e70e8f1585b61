// Passes a generation's results to the islands, and collects their next batch.

import ./batch { Batch, Results }
import ./constraint { Constraint }
import ./goal { Goal }
import ./island { Population }
import ./ranking { can_plot_all, is_consistent }

// Moves each island's scored candidates out of `results`, and into its population.
pub fn admit_children<C: Owned + Copy, S: Owned + Copy + Equal>(
  edit populations: [Population<C, S>],
  edit results: [Results<C, S>],
  goal: Goal<S>,
) {
  require results.size == populations.size
  require populations.all(population => can_plot_all(population.members, goal))
  require results.all(own => can_plot_all(own.scored, goal))

  claim every at in 0..populations.size {
    populations[at].has_admitted((old populations)[at], (old results)[at].scored, goal)
      and identical(results[at].failed, (old results)[at].failed)
  }

  claim if is_consistent(goal) {
    every at in 0..populations.size {
      populations[at].has_kept_best((old populations)[at], (old results)[at].scored, goal)
    }
  }

  for at, edit population in populations {
    // Admitting to one island leaves the earlier ones alone.
    invariant every done in 0..at {
      populations[done].has_admitted((old populations)[done], (old results)[done].scored, goal)
    }

    population.admit(replace(edit results[at].scored, []), goal)
  }
}

pub fn breed_batch<C: Owned + Copy, S: Owned + Equal>(
  first_id: Size,
  edit populations: [Population<C, S>],
  results: [Results<C, S>],
  constraints: [Constraint<C>],
) -> Batch<C, S> {
  // Every island has somebody to breed from.
  require results.size == populations.size and every at, population in populations {
    not (population.members.is_empty() and results[at].failed.is_empty())
  }

  claim result.first_id == first_id and result.is_untouched() and result.obeys(constraints)
  claim result.covers_islands(populations.size)
  claim every at, population in old populations {
    result.count_from(at) == population.children
      and populations[at].children == population.children
      and identical(populations[at].members, population.members)
  }

  var batch = Batch<C, S>.new(first_id)
  for at, edit population in populations {
    children = population.breed(results[at].failed)
    batch.add_all(at, children, constraints, edit population.rng)
  }

  batch
}
