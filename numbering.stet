// Translates between the user's facts and the numbers that the engine knows them by.

import ./engine/conflicts { contradiction }
import ./engine/fact_set { FactId, World }

const first_id = contradiction + 1

pub type Numbering<Fact: Key + Copy + Owned> { ids: Map<Fact, FactId>, facts: List<Fact> }

// The facts that an update mentions for the first time. They're kept apart until it's accepted, so
// that a refused one leaves nothing behind.
pub type NewFacts<Fact: Key + Copy + Owned> { ids: Map<Fact, FactId> }

pub fn NewFacts.empty() -> NewFacts<Fact> { NewFacts { ids: Map() } }

pub fn Numbering.new() -> Numbering<Fact> { Numbering { ids: Map(), facts: [] } }

// Returns none for a fact that no update has mentioned.
pub fn Numbering.id(self, fact: Fact) -> FactId? { @ids.get(fact) }

pub fn Numbering.fact(self, id: FactId) -> read Fact { @facts[id - first_id] }

// Returns the numbers of facts that all have one, in the same order.
pub fn Numbering.ids_of(self, facts: [Fact]) -> List<FactId> {
  claim @matches(facts, result)
  claim if @is_valid() and facts.all_distinct(fact => fact) {
    @translates(facts, result) and result.all_distinct(id => id)
  }

  facts.map(fact => @ids[fact])
}

// Returns a fact's number. If it has none, this is the one that it will have after `keep`.
pub fn Numbering.assign(self, fact: Fact, edit new: NewFacts<Fact>) -> FactId {
  claim if @can_keep(old new) { @can_keep(new) }
  claim @planned(new, fact) == result
  claim every other: Fact {
    other == fact or @planned(new, other) == @planned(old new, other)
  }

  claim @planned(old new, fact) is none or @planned(old new, fact) == result

  if @ids.get(fact) is some(id) { return id }
  next = first_id + @facts.size + new.ids.size
  new.ids.get_or_insert(fact, next)
}

pub fn Numbering.assign_all(self, facts: [Fact], edit new: NewFacts<Fact>) -> List<FactId> {
  claim if @can_keep(old new) { @can_keep(new) }
  claim result.size == facts.size and every at, fact in facts { @planned(new, fact) == result[at] }
  claim every fact: Fact {
    @planned(old new, fact) is none or @planned(new, fact) == @planned(old new, fact)
  }

  facts.map(fact => @assign(fact, edit new))
}

pub fn Numbering.keep(edit self, new: NewFacts<Fact>) {
  claim if (old self).is_valid() and (old self).can_keep(new) {
    @extends(old self) and every fact: Fact { @id(fact) == (old self).planned(new, fact) }
  }

  for fact, id in new.ids {
    @ids[fact] = id
    @facts.push(fact)
  }
}

// The rest is only for proofs.

// The numbers count up from the first, and each belongs to exactly one fact.
pub spec fn Numbering.is_valid(self) -> Bool {
  (every at, fact in @facts { @ids.get(fact) is some(id) and id == first_id + at })
    and every fact, id in @ids { @is_used(id) and @facts[id - first_id] == fact }
}

pub spec fn Numbering.is_used(self, id: Int) -> Bool { first_id <= id < first_id + @facts.size }

// The new facts have no numbers yet, and are to get the next ones.
pub spec fn Numbering.can_keep(self, new: NewFacts<Fact>) -> Bool {
  every at, entry in new.ids.entry_list() {
    not @ids.has(entry.key) and entry.value == first_id + @facts.size + at
  }
}

// The number that a fact will have after `keep`.
pub spec fn Numbering.planned(self, new: NewFacts<Fact>, fact: Fact) -> FactId? {
  @ids.get(fact) else new.ids.get(fact)
}

// These are the numbers of just those facts, in any order.
pub spec fn Numbering.translates(self, facts: [Fact], ids: [FactId]) -> Bool {
  (every fact in facts { @ids.get(fact) is some(id) and ids.has(id) })
    and every id in ids { @is_used(id) and facts.has(@facts[id - first_id]) }
}

// These are the numbers of those facts, in the same order.
pub spec fn Numbering.matches(self, facts: [Fact], ids: [FactId]) -> Bool {
  facts.size == ids.size and every at, id in ids { @id(facts[at]) == id }
}

// Of the facts that have numbers, the world has just these.
pub spec fn Numbering.agree(self, facts: [Fact], world: World) -> Bool {
  every fact, id in @ids { world.has(id) == facts.has(fact) }
}

pub spec fn Numbering.world_of(self, facts: [Fact]) -> World {
  claim if @is_valid() { @agree(facts, result) and not result.has(contradiction) }

  World {
    facts: facts
      .map(fact => Int(@ids.get(fact) else contradiction))
      .filter(id => id != contradiction),
  }
}

pub spec fn Numbering.facts_of(self, world: World) -> [Fact] {
  claim if @is_valid() {
    @agree(result, world) and every fact in result { @ids.has(fact) }
  }

  @facts.filter(fact => @ids.get(fact) is some(id) and world.has(id))
}

// Every fact that had a number still has it.
pub spec fn Numbering.extends(self, earlier: Numbering<Fact>) -> Bool {
  @is_valid() and earlier.is_valid() and every fact, id in earlier.ids { @ids.get(fact) == id }
}

pub proof fn translations_last<Fact: Key + Copy + Owned>(
  now: Numbering<Fact>,
  earlier: Numbering<Fact>,
  facts: [Fact],
  ids: [FactId],
) {
  about now.extends(earlier), earlier.translates(facts, ids)
  claim if now.extends(earlier) and earlier.translates(facts, ids) { now.translates(facts, ids) }
}

pub proof fn translations_agree<Fact: Key + Copy + Owned>(
  numbering: Numbering<Fact>,
  facts: [Fact],
  ids: [FactId],
) {
  about numbering.translates(facts, ids)
  claim if numbering.is_valid() and numbering.translates(facts, ids) {
    numbering.agree(facts, World { facts: ids })
  }
}
