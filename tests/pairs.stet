// A score of two numbers, and its objectives. This isn't a .tests file, since a script uses it too.

import genetic { Objective }

pub type Pair = (F64, F64)

pub fn first(pair: Pair) -> F64 { pair.0 }
pub fn second(pair: Pair) -> F64 { pair.1 }

pub const both_lower: List<Objective<Pair>> = [:lower(first), :lower(second)]
