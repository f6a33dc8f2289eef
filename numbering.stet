// Translates between the user's facts and the numbers that the engine knows them by.

import ./engine/conflicts { contradiction }
import ./engine/fact_set { FactId }

const first_id = contradiction + 1

pub type Numbering<Fact: Key + Copy + Owned> { ids: Map<Fact, FactId>, facts: List<Fact> }

pub fn Numbering.new() -> Numbering<Fact> { Numbering { ids: Map(), facts: [] } }

// Returns none for a fact that no update has mentioned.
pub fn Numbering.id(self, fact: Fact) -> FactId? { @ids.get(fact) }

pub fn Numbering.fact(self, id: FactId) -> read Fact { @facts[id - first_id] }

// Returns a fact's number, and gives it one if it's new.
pub fn Numbering.assign(edit self, fact: Fact) -> FactId {
  if @ids.get(fact) is some(id) { return id }
  id = first_id + @facts.size
  @ids[fact] = id
  @facts.push(fact)
  id
}
