// What a run wants of its scores.

pub type Goal<S: Owned> =
  // Says whether the first score is better than the second.
  | comparison(fn(S, S) -> Bool)

// Whether score `a` is better than score `b`.
pub fn Goal.prefers(self, a: S, b: S) -> Bool {
  match self {
    :comparison(is_better) => is_better(a, b)
  }
}
