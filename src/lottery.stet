// Random choices that are made from the generator's most basic draws. The library's own may change
// between releases, and that would give every number another puzzle.
import random { Rng }

// Returns a position in `weights`, each as likely as its share of their total. Returns none, and
// draws nothing, if they're all 0.
pub fn weighted(weights: [F64], edit rng: Rng) -> Size? {
  claim if result is some(at) { at < weights.size }

  var total = 0.0
  for weight in weights { total += weight }
  if total == 0.0 { return none }

  target = rng.float() * total
  var reached = 0.0
  for at, weight in weights {
    reached += weight
    if target < reached { return at }
  }

  panic("the target is less than the total")
}
