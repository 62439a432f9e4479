import random { Rng }

// A number from `low` to `high`. Saved games depend on these, and Stet promises that `below` gives
// the same numbers in every release, which it doesn't of `between`.
pub fn roll(edit rng: Rng, low: Int, high: Int) -> Int {
  require low <= high
  claim low <= result <= high

  low + rng.below(high - low + 1)
}
