// A label for every fact. All of them start empty.

import ./fact_set { FactId, FactSet }
import ./label { Label }

const no_sets = Label.empty()

pub type LabelTable { labels: List<Label> }

pub fn LabelTable.new() -> LabelTable { LabelTable { labels: [] } }

pub fn LabelTable.get(self, fact: FactId) -> read Label { @labels.get(fact) else no_sets }

// Adds sets to a fact's label.
pub fn LabelTable.merge(edit self, fact: FactId, take label: Label) {
  @labels.grow_to(fact + 1, Label.empty())
  @labels[fact].merge(label)
}

// Drops each set, from every label, that contains one of these conflicts.
pub fn LabelTable.remove_covered_by(edit self, conflicts: Label) {
  if conflicts.is_empty() { return }
  for edit label in @labels { label.remove_covered_by(conflicts) }
}

pub fn LabelTable.all_sets(self) -> List<FactSet> { @labels.flat_map(label => label.sets) }
