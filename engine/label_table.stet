// A label for every fact. All of them start empty.

import ./fact_set { FactId, FactSet, World }
import ./label { Label, no_sets }
import ./set_index { SetIndex }
import ./work { Work }

// The facts whose labels have ever included one assumption, each with the size of the largest set
// that did.
type Dependents = Map<FactId, Size>

const no_facts = Dependents()

pub type LabelTable {
  labels: List<Label>,

  // These are by assumption. A new conflict only has to visit some of them, and not the whole
  // table.
  dependents: List<Dependents>,
}
  claim every fact, label in @labels { is_indexed(@dependents, fact, label.sets) }

pub fn LabelTable.new() -> LabelTable {
  claim every fact: FactId { result.get(fact).sets.size == 0 }

  LabelTable { labels: [], dependents: [] }
}

pub fn LabelTable.get(self, fact: FactId) -> read Label { @labels.get(fact) else no_sets }

pub fn LabelTable.all_sets(self) -> List<FactSet> {
  claim every set in result {
    any fact: FactId { @get(fact).sets.has(set) }
  }

  claim every fact: FactId {
    every set in @get(fact).sets { result.has(set) }
  }

  @labels.flat_map(label => label.sets)
}

// Returns the facts whose labels cover this set.
pub fn LabelTable.facts_covering(self, set: FactSet) -> List<FactId> {
  claim every fact: FactId { result.has(fact) == @get(fact).holds_in(set.world()) }

  var facts = List<FactId>()
  for fact, label in @labels {
    if label.covers(set) { facts.push(fact) }
  }

  facts
}

// Adds sets to a fact's label.
pub fn LabelTable.merge(edit self, fact: FactId, take label: Label) {
  claim every other: FactId {
    other == fact or identical(@get(other), (old self).get(other))
  }

  claim every set in @get(fact).sets {
    (old self).get(fact).sets.has(set) or (old label.sets).has(set)
  }

  claim every world: World {
    @get(fact).holds_in(world)
      == ((old self).get(fact).holds_in(world) or (old label).holds_in(world))
  }

  index(edit @dependents, fact, label.sets)
  @labels.grow_to(fact + 1, Label.empty())
  @labels[fact].merge(label)
}

// Adds a set that needn't be compared with the others in a fact's label.
pub fn LabelTable.insert(edit self, fact: FactId, take set: FactSet) {
  proved require @get(fact).is_apart_from(set)
  claim @get(fact).sets == (old self).get(fact).sets + [old set]
  claim every other: FactId {
    other == fact or identical(@get(other), (old self).get(other))
  }

  index(edit @dependents, fact, [set])
  @labels.grow_to(fact + 1, Label.empty())
  @labels[fact].insert(set)
}

fn index(edit dependents: List<Dependents>, fact: FactId, sets: [FactSet]) {
  claim is_indexed(dependents, fact, sets) and only_grew(old dependents, dependents)

  for done, set in sets {
    invariant is_indexed(dependents, fact, sets[..done]) and only_grew(old dependents, dependents)

    for at, assumption in set.members {
      invariant is_indexed(dependents, fact, sets[..done]) and only_grew(old dependents, dependents)
      invariant every earlier in set.members[..at] {
        is_dependent(dependents, earlier, fact, set.size())
      }

      dependents.grow_to(assumption + 1, Map())
      edit largest = dependents[assumption].get_or_insert(fact, 0)
      largest = max(largest, set.size())
    }
  }
}

pub fn LabelTable.pay_to_merge(self, fact: FactId, label: Label, edit work: Work) {
  for set in label.sets { work.spend(@get(fact).cost_to_add(set)) }
}

// Drops each set, from every label, that contains one of these conflicts.
pub fn LabelTable.remove_covered_by(edit self, conflicts: Label) {
  claim every fact: FactId { @get(fact).is_pruned((old self).get(fact), conflicts.sets) }

  @prune(@facts_to_visit(conflicts, conflicts.smallest_size()), conflicts)
}

pub fn LabelTable.pay_to_remove_covered_by(self, conflicts: Label, edit work: Work) {
  @pay_to_list_visits(conflicts, edit work)
  @pay_to_prune(@facts_to_visit(conflicts, conflicts.smallest_size()), conflicts, edit work)
}

// Does that removal, given all the facts whose labels may lose a set. Each label is read once,
// however many of the conflicts it may contain.
pub fn LabelTable.prune(edit self, facts: [FactId], conflicts: Label) {
  proved require every fact: FactId {
    every set in @get(fact).sets {
      if conflicts.holds_in(set.world()) { facts.has(fact) }
    }
  }

  claim every fact: FactId { @get(fact).is_pruned((old self).get(fact), conflicts.sets) }

  if facts.is_empty() { return }

  by_member = SetIndex.of(conflicts.sets)
  for at, visited in facts {
    invariant every fact, label in @labels {
      label.is_pruned((old @labels)[fact], conflicts.sets)
        or (identical(label, (old @labels)[fact]) and not facts[..at].has(fact))
    }

    @labels[visited].remove_where(set => by_member.covers(set))
  }
}

pub fn LabelTable.pay_to_prune(self, facts: [FactId], conflicts: Label, edit work: Work) {
  if facts.is_empty() { return }

  for conflict in conflicts.sets { work.spend(1 + conflict.size()) }
  by_member = SetIndex.of(conflicts.sets)
  for fact in facts {
    for set in @get(fact).sets { by_member.pay_to_search(set, edit work) }
  }
}

// Returns the facts whose labels may have a set of at least this size that contains one of the
// conflicts.
pub fn LabelTable.facts_to_visit(self, conflicts: Label, least_size: Int) -> List<FactId> {
  claim every fact: FactId {
    every set in @get(fact).sets {
      if conflicts.holds_in(set.world()) and set.size() >= least_size { result.has(fact) }
    }
  }

  claim result.size <= @cost_to_list_visits(conflicts)

  if conflicts.is_empty() { return [] }
  rarest = @rarest_members(conflicts) else return List.filled_by(@labels.size, fact => FactId(fact))
  var facts = Set<FactId>()
  for at, assumption in rarest.members {
    invariant facts.size <= rarest.members[..at].sum(earlier => @dependents_of(earlier).size)
    invariant every earlier in rarest.members[..at] {
      every fact: FactId {
        if is_dependent(@dependents, earlier, fact, least_size) { facts.has(fact) }
      }
    }

    add_large_enough(edit facts, @dependents_of(assumption), least_size)
  }

  facts.keys()
}

// Pays for `facts_to_visit`, which reads each conflict and the dependents of its rarest member.
pub fn LabelTable.pay_to_list_visits(self, conflicts: Label, edit work: Work) {
  for conflict in conflicts.sets { work.spend(conflict.size()) }
  work.spend(@cost_to_list_visits(conflicts))
}

fn LabelTable.cost_to_list_visits(self, conflicts: Label) -> Int {
  rarest = @rarest_members(conflicts) else return @labels.size
  rarest.members.sum(assumption => @dependents_of(assumption).size)
}

fn add_large_enough(edit facts: Set<FactId>, dependents: Dependents, least_size: Int) {
  claim facts.size <= old facts.size + dependents.size
  claim every fact in old facts { facts.has(fact) }
  claim every fact, largest in dependents { largest < least_size or facts.has(fact) }

  for fact, largest in dependents {
    if largest >= least_size { facts.add(fact) }
  }
}

// Returns the member of each conflict that the fewest labels have included, or none if a conflict
// is empty.
fn LabelTable.rarest_members(self, conflicts: Label) -> FactSet? {
  claim if result is some(rarest) {
    every conflict in conflicts.sets {
      any member in conflict.members { rarest.members.has(member) }
    }
  }

  var members = List<FactId>()
  for at, conflict in conflicts.sets {
    invariant members.size == at
      and every i, member in members { conflicts.sets[i].members.has(member) }

    members.push(try conflict.members.min_by(assumption => @dependents_of(assumption).size))
  }

  FactSet.of(members)
}

fn LabelTable.dependents_of(self, assumption: FactId) -> read Dependents {
  @dependents.get(assumption) else no_facts
}

// The rest is only for proofs.

pub spec fn LabelTable.facts_holding_in(self, world: World) -> [Int] {
  claim every fact: FactId { result.has(fact) == @get(fact).holds_in(world) }

  range_list(0, @labels.size).filter(fact => @labels[fact].holds_in(world))
}

spec fn is_dependent(dependents: [Dependents], assumption: Int, fact: FactId, size: Int) -> Bool {
  0 <= assumption < dependents.size
    and dependents[assumption].get(fact) is some(largest)
    and largest >= size
}

spec fn is_indexed(dependents: [Dependents], fact: FactId, sets: [FactSet]) -> Bool {
  every set in sets {
    every assumption in set.members { is_dependent(dependents, assumption, fact, set.size()) }
  }
}

spec fn only_grew(before: [Dependents], after: [Dependents]) -> Bool {
  every assumption, facts in before {
    every fact, largest in facts { is_dependent(after, assumption, fact, largest) }
  }
}
