// What the tests of the public calls share.

import atms { Atms, Diagnoses }
import random { Rng }

pub const no_limit = Int.max_value()

// The limit that README.md suggests.
pub const usual_limit = 10_000_000

// Returns a system in which these facts have been assumed, in this order.
pub fn assuming<T: Key + Copy + Owned + Ordered>(
  facts: [T],
  work_limit: Int = usual_limit,
) -> Atms<T> {
  var system = Atms<T>.new(work_limit)
  for fact in facts { system.assume(fact) }
  system
}

// Returns each diagnosis as what it gives up and its cost.
pub fn with_costs<T: Copy + Owned>(answer: Diagnoses<T>) -> List<(List<T>, Int)> {
  answer.best.map(each => (each.give_up, each.cost))
}

pub fn shuffled<T: Copy + Owned>(take items: List<T>, edit rng: Rng) -> List<T> {
  rng.shuffle(edit items)
  items
}
