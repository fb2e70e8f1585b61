// One generation's candidates, and what the caller has said about each so far.
//
// An answer goes in its candidate's own slot, and nothing records when it came. That's why the
// order in which scores arrive can't affect a run.

import random { Rng }
import ./constraint { Constraint, enforce, is_enforced }
import ./goal { Goal, Objective, is_rankable }
import ./grade { Violation, ViolationStep }
import ./ranking { Id, Scored, is_among, is_as_good, is_transitive, outranks }
import ./tradeoffs { Front, is_covered, is_on, undominated }

// A candidate that's handed out to be scored.
pub data Entry<C: Owned> { id: Id, island: Size, candidate: C, violation: Violation }

pub type Slot<C: Owned, S: Owned> = waiting(Entry<C>) | scored(Scored<C, S>) | failed(Entry<C>)

fn island_of<C: Owned, S: Owned>(slot: Slot<C, S>) -> Size {
  match slot {
    :waiting(entry) | :failed(entry) => entry.island
    :scored(scored) => scored.island
  }
}

// Why a score or a failure wasn't accepted.
pub type Refusal = unknown(Id) | repeated(Id) | not_a_number(Id)

Refusal is Shown {
  fn text(self) -> Text {
    match self {
      :unknown(id) => "no candidate has the id {id}"
      :repeated(id) => "candidate {id} has already been scored or marked failed"
      :not_a_number(id) => "the score for candidate {id} holds a NaN, or an objective makes one of it, so it can't be ranked"
    }
  }
}

pub type Batch<C: Owned, S: Owned + Equal> {
  pub readonly first_id: Size,
  pub readonly slots: List<Slot<C, S>>,
  pub readonly waiting: Size,
}
  claim @waiting == @slots.count(slot => slot is :waiting(_))
  claim every at, slot in @slots {
    if slot is :waiting(entry) { entry.id == @first_id + at }
  }

pub fn Batch.new(first_id: Size) -> Batch<C, S> { Batch { first_id, slots: [], waiting: 0 } }

pub fn Batch.next_id(self) -> Id { @first_id + @slots.size }

// This is the only way into a batch, so no candidate is handed out without being repaired.
pub fn Batch.add_all<C: Owned + Copy, S: Owned + Equal>(
  edit self,
  island: Size,
  take candidates: List<C>,
  constraints: [Constraint<C>],
  edit rng: Rng,
) {
  claim if (old self).is_untouched() { @is_untouched() }
  claim if (old self).obeys(constraints) { @obeys(constraints) }
  claim @first_id == old @first_id and @slots.size == old @slots.size + (old candidates).size
  claim if (old self).covers_islands(island) and not (old candidates).is_empty() {
    @covers_islands(island + 1) and @count_from(island) == (old candidates).size
  }

  claim every other: Size {
    @count_from(other)
      == (old self).count_from(other) + if other == island { (old candidates).size } else { 0 }
  }

  for unrepaired in take candidates {
    var candidate = unrepaired
    violation = enforce(constraints, edit candidate, edit rng)
    @add(island, candidate, violation)
  }
}

fn Batch.add(edit self, island: Size, take candidate: C, violation: Violation) {
  @slots.push(:waiting(Entry { id: @next_id(), island, candidate, violation }))
  @waiting += 1
}

pub fn Batch.pending<C: Owned + Copy, S: Owned + Equal>(self) -> List<Entry<C>> {
  claim result.size == @waiting
  claim every id: Id { result.any(entry => entry.id == id) == @is_waiting_for(id) }

  @slots.filter_map(slot => if slot is :waiting(entry) { entry } else { none })
}

pub fn Batch.score<C: Owned + Copy, S: Owned + Equal>(
  edit self,
  id: Id,
  take score: S,
  goal: Goal<S>,
) fails Refusal {
  Entry { island, candidate, violation, .. } = @waiting_entry(id)
  if not goal.can_rank(score) { fail :not_a_number(id) }

  @slots[id - @first_id] = :scored(Scored { id, island, candidate, violation, score })
  @waiting -= 1
}

pub fn Batch.mark_failed<C: Owned + Copy, S: Owned + Equal>(edit self, id: Id) fails Refusal {
  entry = @waiting_entry(id)
  @slots[id - @first_id] = :failed(entry)
  @waiting -= 1
}

fn Batch.waiting_entry(self, id: Id) -> read Entry<C> fails Refusal {
  if id < 0 or id >= @next_id() { fail :unknown(id) }

  // Earlier batches only ended once all of their candidates had been answered.
  if id < @first_id { fail :repeated(id) }

  :waiting(entry) = @slots[id - @first_id] else fail :repeated(id)
  entry
}

// Returns the best of `earlier_best` and this batch's scored candidates. The slots are read in the
// order of their ids, so a tie goes to the one that was handed out first, whichever was scored
// first.
pub fn Batch.best<C: Owned + Copy, S: Owned + Copy + Equal>(
  self,
  take earlier_best: Scored<C, S>?,
  goal: Goal<S>,
) -> Scored<C, S>? {
  spec earlier = old earlier_best

  claim if @is_untouched() { identical(result, earlier) }
  claim identical(result, earlier) or (result is some(found) and @has_scored(found))
  claim if @can_find_best(earlier, goal) { is_best_of(result, earlier, @slots, goal) }

  at = @find_best(earlier_best, goal) else return earlier_best
  :scored(best) = @slots[at] else panic("only a scored candidate can be the best")
  best
}

// Returns the position of the best scored candidate, or none if none outranks `earlier`. It's apart
// from `best`, for the sake of "Importers' proofs" in MAINTAINING.md.
fn Batch.find_best<C: Owned + Copy, S: Owned + Copy + Equal>(
  self,
  earlier: Scored<C, S>?,
  goal: Goal<S>,
) -> Size? {
  claim if result is some(at) { at < @slots.size and @slots[at] is :scored(_) }
  claim if @can_find_best(earlier, goal) {
    is_best_of(@leader(result, earlier), earlier, @slots, goal)
  }

  var best: Size? = none
  for at, slot in @slots {
    invariant if best is some(done) { done < at and @slots[done] is :scored(_) }
    invariant if @can_find_best(earlier, goal) {
      is_best_of(@leader(best, earlier), earlier, @slots[..at], goal)
    }

    :scored(scored) = slot else continue
    if @leader(best, earlier) is some(leader)
        and not outranks(scored, leader, goal.step, (a, b) => goal.prefers(a, b)) {
      continue
    }

    best = at
  }

  best
}

fn Batch.leader(self, at: Size?, earlier: Scored<C, S>?) -> read Scored<C, S>? {
  if at is some(found) and @slots.get(found) is some(:scored(scored)) { return scored }
  if earlier is some(scored) { scored } else { none }
}

// Returns the front of `earlier` and this batch's scored candidates. As in `best`, a tie goes to
// the one that was handed out first.
pub inline fn Batch.front<C: Owned + Copy, S: Owned + Copy + Equal>(
  self,
  earlier: Front<C, S>,
  objectives: [Objective<S>],
  step: ViolationStep?,
) -> Front<C, S> {
  claim every kept in result { is_on(kept.value, earlier) or @has_scored(kept.value) }
  claim every scored: Scored<C, S> {
    if is_on(scored, earlier) or @has_scored(scored) {
      is_covered(scored, result, objectives, step)
        and every kept in result { not ranking.dominates(scored, kept.value, objectives, step) }
    }
  }

  var group = copy earlier
  for at, slot in @slots {
    invariant every scored: Scored<C, S> {
      is_on(scored, group) == (is_on(scored, earlier) or holds(@slots[..at], scored))
    }

    if slot is :scored(scored) { group.push(Frozen.of(scored)) }
  }

  undominated(group, objectives, step)
}

// What became of one island's candidates.
pub data Results<C: Owned, S: Owned> { scored: List<Scored<C, S>> = [], failed: List<C> = [] }

pub fn Batch.into_results(take self, island_count: Size) -> List<Results<C, S>> {
  require @waiting == 0 and @slots.all(slot => island_of(slot) < island_count)

  spec slots = old @slots

  claim result.size == island_count
  claim are_results_of(result, slots)

  var results = List.filled_by(island_count, _ => Results<C, S> {})
  for at, slot in take @slots {
    invariant results.size == island_count and are_results_of(results, slots[..at])

    match take slot {
      :scored(scored) => results[scored.island].scored.push(scored)
      :failed(entry) => results[entry.island].failed.push(entry.candidate)
      :waiting(_) => panic("a batch only ends when nothing is waiting")
    }
  }

  results
}

// Whether each island's results have all of its own scored candidates, and no others.
pub spec fn are_results_of<C: Owned, S: Owned>(
  results: [Results<C, S>],
  slots: [Slot<C, S>],
) -> Bool {
  (every island, own in results {
    every scored in own.scored { scored.island == island and holds(slots, scored) }
  }) and every slot in slots { is_in_results(slot, results) }
}

spec fn is_in_results<C: Owned, S: Owned>(slot: Slot<C, S>, results: [Results<C, S>]) -> Bool {
  match slot {
    :scored(scored) =>
      scored.island < results.size and is_among(scored, results[scored.island].scored)
    :failed(entry) => entry.island < results.size and not results[entry.island].failed.is_empty()
    :waiting(_) => false
  }
}

pub spec fn Batch.is_waiting_for(self, id: Id) -> Bool {
  @first_id <= id < @first_id + @slots.size and @slots[id - @first_id] is :waiting(_)
}

pub spec fn Batch.has_waiting(self, entry: Entry<C>) -> Bool {
  any slot in @slots { slot is :waiting(held) and identical(held, entry) }
}

// Whether each waiting candidate has been repaired, and then measured.
pub spec fn Batch.obeys<C: Owned + Copy, S: Owned + Equal>(
  self,
  constraints: [Constraint<C>],
) -> Bool {
  every slot in @slots {
    if slot is :waiting(entry) { is_enforced(constraints, entry.candidate, entry.violation) }
  }
}

pub spec fn Batch.count_from(self, island: Int) -> Int {
  @slots.count(slot => island_of(slot) == island)
}

// Whether each of these islands has a candidate here, and no other island does.
pub spec fn Batch.covers_islands(self, island_count: Int) -> Bool {
  (every slot in @slots { island_of(slot) < island_count })
    and every at in 0..island_count { @count_from(at) > 0 }
}

pub spec fn Batch.has_rankable_scores(self, goal: Goal<S>) -> Bool {
  every slot in @slots {
    if slot is :scored(scored) { is_rankable(scored.score, goal) }
  }
}

// Whether one pass over the slots is sure to find the best, as it is if wins carry over and there's
// no NaN to compare.
pub spec fn Batch.can_find_best(self, earlier: Scored<C, S>?, goal: Goal<S>) -> Bool {
  is_transitive(goal)
    and @has_rankable_scores(goal)
    and if earlier is some(scored) { is_rankable(scored.score, goal) }
}

// Whether `best` is as good as each candidate that's scored in these slots, and as each that
// `earlier` is as good as.
pub spec fn is_best_of<C: Owned, S: Owned + Equal>(
  best: Scored<C, S>?,
  earlier: Scored<C, S>?,
  slots: [Slot<C, S>],
  goal: Goal<S>,
) -> Bool {
  every rival: Scored<C, S> {
    if is_rankable(rival.score, goal)
        and (is_as_good(earlier, rival, goal) or holds(slots, rival)) {
      is_as_good(best, rival, goal)
    }
  }
}

pub spec fn Batch.is_untouched(self) -> Bool {
  every slot in @slots { slot is :waiting(_) }
}

pub spec fn Batch.has_scored(self, scored: Scored<C, S>) -> Bool { holds(@slots, scored) }

spec fn holds<C: Owned, S: Owned>(slots: [Slot<C, S>], scored: Scored<C, S>) -> Bool {
  any slot in slots { slot is :scored(held) and identical(held, scored) }
}
