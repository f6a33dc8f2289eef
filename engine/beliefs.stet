// What follows from what: every fact's label, and the conflicts.

import ./conflicts { Conflicts, contradiction }
import ./fact_set { FactId }
import ./label { Label, no_sets }
import ./label_table { LabelTable }
import ./work { Work }

// The sets that an update adds to each fact's label. New conflicts are under `contradiction`.
pub type Findings = Map<FactId, Label>

pub fn found_for(found: Findings, fact: FactId) -> read Label { found.get(fact) else no_sets }

pub type Beliefs { pub readonly labels: LabelTable, pub readonly conflicts: Conflicts }

pub fn Beliefs.new() -> Beliefs {
  Beliefs { labels: LabelTable.new(), conflicts: Conflicts.new() }
}

// This can't be stopped partway, so an update calls `pay_to_accept` first.
pub fn Beliefs.accept(edit self, take found: Findings) {
  new_conflicts = found.swap_remove(contradiction) else Label.empty()
  @conflicts.add(new_conflicts)
  for conflict in new_conflicts.sets { @labels.remove_supersets(conflict) }
  for fact, label in take found {
    // A set may have been found before the conflict that rules it out.
    var consistent = label
    consistent.remove_covered_by(new_conflicts)
    @labels.merge(fact, consistent)
  }
}

pub fn Beliefs.pay_to_accept(self, found: Findings, edit work: Work) {
  new_conflicts = found_for(found, contradiction)
  @conflicts.pay_to_add(new_conflicts, edit work)
  for conflict in new_conflicts.sets { @labels.pay_to_remove_supersets(conflict, edit work) }
  for fact, label in found {
    if fact == contradiction { continue }
    for set in label.sets { work.spend(new_conflicts.cost_to_compare(set)) }
    @labels.pay_to_merge(fact, label, edit work)
  }
}
