// Laws about several calls. This file is only here for its proofs, and users can't import it.

import ./genetic { Id, Optimiser }

// A score, or none for a failure.
pub data Answer { id: Id, score: Int? }

// Returns whether the answer was accepted.
fn give(edit optimiser: Optimiser<Text, Int>, answer: Answer) -> Bool {
  if answer.score is some(score) {
    optimiser.score(answer.id, score) catch _ { return false }
  } else {
    optimiser.mark_failed(answer.id) catch _ { return false }
  }

  true
}

// Answers for two candidates leave exactly the same state in either order. Any order of a batch's
// answers can be reached from any other by such swaps.
pub fn order_is_ignored(start: Optimiser<Text, Int>, a: Answer, b: Answer) -> ProofOnly<Bool> {
  require a.id != b.id

  claim result

  var one = copy start, other = copy start
  _ = give(edit one, a)
  _ = give(edit one, b)
  _ = give(edit other, b)
  _ = give(edit other, a)
  proof_only(identical(one, other))
}
