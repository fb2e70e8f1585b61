// What the tests of several modules share.

import ./goal { Goal }

pub fn is_lower<S: Ordered>(a: S, b: S) -> Bool { a < b }

pub const lowest = Goal<Int> { aim: :comparison(is_lower) }
