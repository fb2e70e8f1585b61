// Picks parents. Scores can only be compared, so every scheme goes by rank.

import random { Rng }
import ./choices { Choices, choose }

pub type Count = Size where it >= 1
pub type Share = F64 where 0.0 < it <= 1.0

pub type Selection =
  // Every member is as likely as any other.
  | uniform
  // The best of this many members, drawn at random. A larger tournament is greedier.
  | tournament(Count)
  // Of n members, the best has weight n, the next n - 1, and so on down to 1.
  | linear_rank
  // Another scheme, applied only to the best share of the members, rounded up.
  | among_best(Share, Selection)
  // One of several schemes, chosen afresh for each parent.
  | one_of(Choices<Selection>)
  // Your own function. It's given the number of members, and has to return a rank below that.
  | custom(fn(Int, edit Rng) -> Int)

// Returns the rank of one of `count` members, where the best has rank 0.
pub fn pick(selection: Selection, count: Count, edit rng: Rng) -> Int {
  claim 0 <= result < count
  claim terminates

  // allow(deep-input): it only goes as deep as the caller has nested their schemes.
  match selection {
    :uniform => rng.below(count)
    :tournament(size) => {
      var winner = rng.below(count)
      for _ in 1..size { winner = min(winner, rng.below(count)) }
      winner
    }
    :linear_rank => {
      // Of the pairs of different numbers in 0..=count, count - r have r as their smaller one.
      first = rng.below(count + 1)
      second = rng.below(count)
      min(first, second)
    }
    :among_best(share, inner) => pick(inner, best_count(share, count), edit rng)
    :one_of(choices) => pick(choose(choices, edit rng), count, edit rng)
    :custom(pick_rank) => {
      rank = pick_rank(count, edit rng)
      if rank < 0 or rank >= count { no_such_rank() }
      rank
    }
  }
}

fn no_such_rank() -> never { panic("a custom selection picked a rank that no member has") }

fn best_count(share: Share, count: Count) -> Count {
  claim result <= count

  // A product such as 0.07 * 100 comes out just above 7, and mustn't be rounded up to 8.
  exact = share * F64(count) * (1.0 - 2.0 * F64.epsilon())
  exact.ceil().to_int_clamped(1, count)
}
