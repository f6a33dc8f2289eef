// A label for every fact. All of them start empty.

import ./fact_set { FactId, FactSet, World }
import ./label { Label, no_sets }
import ./set_index { SetIndex }
import ./work { Work }

const no_facts = Set<FactId>()

pub type LabelTable {
  labels: List<Label>,

  // For each assumption, the facts whose labels have ever included it. A new conflict only has to
  // visit these, and not the whole table.
  dependents: List<Set<FactId>>,
}
  claim every fact, label in @labels { is_indexed(@dependents, fact, label.sets) }

pub fn LabelTable.new() -> LabelTable {
  claim every fact: FactId { result.get(fact).sets.size == 0 }

  LabelTable { labels: [], dependents: [] }
}

pub fn LabelTable.get(self, fact: FactId) -> read Label { @labels.get(fact) else no_sets }

pub fn LabelTable.all_sets(self) -> List<FactSet> {
  claim every set in result {
    any fact: FactId { @get(fact).sets.has(set) }
  }

  claim every fact: FactId {
    every set in @get(fact).sets { result.has(set) }
  }

  @labels.flat_map(label => label.sets)
}

// Returns the facts whose labels cover this set.
pub fn LabelTable.facts_covering(self, set: FactSet) -> List<FactId> {
  claim every fact: FactId { result.has(fact) == @get(fact).holds_in(set.world()) }

  var facts = List<FactId>()
  for fact, label in @labels {
    if label.covers(set) { facts.push(fact) }
  }

  facts
}

// Adds sets to a fact's label.
pub fn LabelTable.merge(edit self, fact: FactId, take label: Label) {
  claim every other: FactId {
    other == fact or identical(@get(other), (old self).get(other))
  }

  claim every set in @get(fact).sets {
    (old self).get(fact).sets.has(set) or (old label.sets).has(set)
  }

  claim every world: World {
    @get(fact).holds_in(world)
      == ((old self).get(fact).holds_in(world) or (old label).holds_in(world))
  }

  index(edit @dependents, fact, label.sets)
  @labels.grow_to(fact + 1, Label.empty())
  @labels[fact].merge(label)
}

fn index(edit dependents: List<Set<FactId>>, fact: FactId, sets: [FactSet]) {
  claim is_indexed(dependents, fact, sets) and only_grew(old dependents, dependents)

  for done, set in sets {
    invariant is_indexed(dependents, fact, sets[..done]) and only_grew(old dependents, dependents)

    for at, assumption in set.members {
      invariant is_indexed(dependents, fact, sets[..done]) and only_grew(old dependents, dependents)
      invariant every earlier in set.members[..at] { lists(dependents, earlier, fact) }

      dependents.grow_to(assumption + 1, Set())
      dependents[assumption].add(fact)
    }
  }
}

pub fn LabelTable.pay_to_merge(self, fact: FactId, label: Label, edit work: Work) {
  for set in label.sets { work.spend(@get(fact).cost_to_add(set)) }
}

// Drops each set, from every label, that contains one of these conflicts. A label is read once,
// however many of them it may contain.
pub fn LabelTable.remove_covered_by(edit self, conflicts: Label) {
  claim every fact: FactId { @get(fact).is_pruned((old self).get(fact), conflicts.sets) }

  suspects = @suspects(conflicts)
  if suspects.is_empty() { return }

  by_member = SetIndex.of(conflicts.sets)
  for at, suspect in suspects {
    invariant every fact, label in @labels {
      label.is_pruned((old @labels)[fact], conflicts.sets)
        or (identical(label, (old @labels)[fact]) and not suspects[..at].has(fact))
    }

    @labels[suspect].prune(by_member)
  }
}

pub fn LabelTable.pay_to_remove_covered_by(self, conflicts: Label, edit work: Work) {
  for conflict in conflicts.sets { work.spend(conflict.size()) }
  for assumption in @rarest_members(conflicts) {
    work.spend(if assumption is some(id) { @dependents_of(id).size } else { @labels.size })
  }

  suspects = @suspects(conflicts)
  if suspects.is_empty() { return }

  for conflict in conflicts.sets { work.spend(1 + conflict.size()) }
  by_member = SetIndex.of(conflicts.sets)
  for fact in suspects {
    for set in @get(fact).sets { by_member.pay_to_search(set, edit work) }
  }
}

// Returns the facts whose labels may have a set that contains one of these conflicts.
fn LabelTable.suspects(self, conflicts: Label) -> List<FactId> {
  claim every fact, label in @labels {
    every set in label.sets {
      if conflicts.holds_in(set.world()) { result.has(fact) }
    }
  }

  var facts = Set<FactId>()
  for rarest in @rarest_members(conflicts) {
    assumption = rarest else return List.filled_by(@labels.size, fact => FactId(fact))
    facts.add_all(@dependents_of(assumption))
  }

  facts.keys()
}

// Returns the member of each conflict that the fewest labels have included, or none for the empty
// one.
fn LabelTable.rarest_members(self, conflicts: Label) -> Set<FactId?> {
  var members = Set<FactId?>()
  for conflict in conflicts.sets {
    members.add(conflict.members.min_by(assumption => @dependents_of(assumption).size))
  }

  members
}

fn LabelTable.dependents_of(self, assumption: FactId) -> read Set<FactId> {
  @dependents.get(assumption) else no_facts
}

// The rest is only for proofs.

pub spec fn LabelTable.facts_holding_in(self, world: World) -> [Int] {
  claim every fact: FactId { result.has(fact) == @get(fact).holds_in(world) }

  range_list(0, @labels.size).filter(fact => @labels[fact].holds_in(world))
}

spec fn lists(dependents: [Set<FactId>], assumption: Int, fact: Int) -> Bool {
  0 <= assumption < dependents.size and dependents[assumption].has(fact)
}

spec fn is_indexed(dependents: [Set<FactId>], fact: Int, sets: [FactSet]) -> Bool {
  every set in sets {
    every assumption in set.members { lists(dependents, assumption, fact) }
  }
}

spec fn only_grew(before: [Set<FactId>], after: [Set<FactId>]) -> Bool {
  every assumption: FactId {
    every fact: FactId {
      if lists(before, assumption, fact) { lists(after, assumption, fact) }
    }
  }
}
