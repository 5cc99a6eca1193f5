// Random choices, for any test that makes up its own input.
import random { Rng }

// Both limits are included.
pub fn between(edit rng: Rng, low: Int, high: Int) -> Int { low + rng.below(high - low + 1) }

pub fn one_in(edit rng: Rng, count: Int) -> Bool { rng.below(count) == 0 }

pub fn pick<T: Copy>(edit rng: Rng, items: [T]) -> T { items[rng.below(items.size)] }
