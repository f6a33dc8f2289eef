// What follows from what: every fact's label, and the conflicts.

import ./conflicts { Conflicts, contradiction }
import ./fact_set { FactId }
import ./label { Label }
import ./label_table { LabelTable }

// The sets that an update adds to each fact's label. New conflicts are under `contradiction`.
pub type Findings = Map<FactId, Label>

pub type Beliefs { pub readonly labels: LabelTable, pub readonly conflicts: Conflicts }

pub fn Beliefs.new() -> Beliefs {
  Beliefs { labels: LabelTable.new(), conflicts: Conflicts.new() }
}

pub fn Beliefs.accept(edit self, take found: Findings) {
  new_conflicts = found.swap_remove(contradiction) else Label.empty()
  for fact, label in take found { @labels.merge(fact, label) }

  // This comes last, since a set may have been found before the conflict that rules it out.
  for conflict in new_conflicts.sets {
    @labels.remove_supersets(conflict)
    @conflicts.add(conflict)
  }
}
