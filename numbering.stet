// Translates between the user's facts and the numbers that the engine knows them by.

import ./engine/conflicts { contradiction }
import ./engine/fact_set { FactId }

const first_id = contradiction + 1

pub type Numbering<Fact: Key + Copy + Owned> { ids: Map<Fact, FactId>, facts: List<Fact> }

// The facts that an update mentions for the first time. They're kept apart until it's accepted, so
// that a refused one leaves nothing behind.
pub type NewFacts<Fact: Key + Copy + Owned> { ids: Map<Fact, FactId> }

pub fn NewFacts.empty() -> NewFacts<Fact> { NewFacts { ids: Map() } }

pub fn Numbering.new() -> Numbering<Fact> { Numbering { ids: Map(), facts: [] } }

// Returns none for a fact that no update has mentioned.
pub fn Numbering.id(self, fact: Fact) -> FactId? { @ids.get(fact) }

pub fn Numbering.fact(self, id: FactId) -> read Fact { @facts[id - first_id] }

// Returns a fact's number. If it has none, this is the one that it will have after `keep`.
pub fn Numbering.assign(self, fact: Fact, edit new: NewFacts<Fact>) -> FactId {
  if @ids.get(fact) is some(id) { return id }
  next = first_id + @facts.size + new.ids.size
  new.ids.get_or_insert(fact, next)
}

pub fn Numbering.keep(edit self, new: NewFacts<Fact>) {
  for fact, id in new.ids {
    @ids[fact] = id
    @facts.push(fact)
  }
}
