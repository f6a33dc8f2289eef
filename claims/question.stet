// What a call of `diagnoses` asks, and what makes its answer right. It's only for claims, and knows
// nothing of how the search works.

import ../solver/priced { Cost }
import ./theory { Theory }

pub spec data Question<Fact: Key + Copy + Owned> {
  theory: Theory<Fact>,
  wanted: [Fact],
  keep: [Fact],
  costs: Map<Fact, Cost>,
}

// Whether these are the members of a diagnosis, with none repeated.
pub spec fn Question.has_diagnosis(self, set: [Fact]) -> Bool {
  set.all_distinct(fact => fact) and @theory.is_diagnosis(set, @wanted, @keep)
}

pub spec fn Question.cost_of(self, fact: Fact) -> Int { Int(@costs.get(fact) else 1) }

pub spec fn Question.total(self, set: [Fact]) -> Int { set.sum(fact => @cost_of(fact)) }

// Whether one set has to be listed before another.
pub spec fn Question.prefers(self, a: [Fact], b: [Fact]) -> Bool {
  if @total(a) != @total(b) { return @total(a) < @total(b) }
  a.size < b.size
}
