// A label for every fact. All of them start empty.

import ./fact_set { FactId, FactSet }
import ./label { Label, no_sets }
import ./work { Work }

const no_facts = Set<FactId>()

pub type LabelTable {
  labels: List<Label>,

  // For each assumption, the facts whose labels have ever included it. A new conflict only has to
  // visit these, and not the whole table.
  dependents: List<Set<FactId>>,
}

pub fn LabelTable.new() -> LabelTable { LabelTable { labels: [], dependents: [] } }

pub fn LabelTable.get(self, fact: FactId) -> read Label { @labels.get(fact) else no_sets }

pub fn LabelTable.all_sets(self) -> List<FactSet> { @labels.flat_map(label => label.sets) }

// Returns the facts whose labels cover this set.
pub fn LabelTable.facts_covering(self, set: FactSet) -> List<FactId> {
  var facts = List<FactId>()
  for fact, label in @labels {
    if label.covers(set) { facts.push(fact) }
  }

  facts
}

// Adds sets to a fact's label.
pub fn LabelTable.merge(edit self, fact: FactId, take label: Label) {
  for set in label.sets {
    for assumption in set.members {
      @dependents.grow_to(assumption + 1, Set())
      @dependents[assumption].add(fact)
    }
  }

  @labels.grow_to(fact + 1, Label.empty())
  @labels[fact].merge(label)
}

pub fn LabelTable.pay_to_merge(self, fact: FactId, label: Label, edit work: Work) {
  for set in label.sets { work.spend(@get(fact).cost_to_add(set)) }
}

// Drops each set, from every label, that contains this conflict.
pub fn LabelTable.remove_supersets(edit self, conflict: FactSet) {
  for fact in @suspects(conflict) { @labels[fact].remove_supersets(conflict) }
}

pub fn LabelTable.pay_to_remove_supersets(self, conflict: FactSet, edit work: Work) {
  work.spend(conflict.size())
  for fact in @suspects(conflict) { work.spend(1 + @get(fact).cost_to_compare(conflict)) }
}

// Returns the facts whose labels may have a set that contains this conflict.
fn LabelTable.suspects(self, conflict: FactSet) -> List<FactId> {
  rarest = conflict.members.min_by(assumption => @dependents_of(assumption).size)
    else return List.filled_by(@labels.size, fact => FactId(fact))
  @dependents_of(rarest).keys()
}

fn LabelTable.dependents_of(self, assumption: FactId) -> read Set<FactId> {
  @dependents.get(assumption) else no_facts
}
