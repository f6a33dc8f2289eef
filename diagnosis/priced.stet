// Sets of suspects with their costs, and the order in which diagnoses are listed.

import /engine/fact_set { FactId, FactSet }

pub type Cost = Int where 0 <= it <= 1_000_000_000

// A suspect is a wanted assumption that's in a conflict. Suspects are numbered from 0 in the user's
// ordering, so comparing their numbers breaks a tie as comparing the facts would.
pub type Suspect = FactId

pub data Priced { cost: Int, set: FactSet }

pub fn Priced.of(take set: FactSet, costs: [Cost]) -> Priced {
  Priced { cost: set.members.sum(suspect => Int(costs[suspect])), set }
}

// Orders sets by their cost, then by their size, and then by the first member in which they differ.
pub fn Priced.goes_before(self, other: Priced) -> Bool {
  if @cost != other.cost { return @cost < other.cost }
  if @set.size() != other.set.size() { return @set.size() < other.set.size() }
  for at, suspect in @set.members {
    if suspect != other.set.members[at] { return suspect < other.set.members[at] }
  }

  false
}
