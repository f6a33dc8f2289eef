// The minimal contradictory sets of assumptions, which the literature calls nogoods.

import ./fact_set { FactId, FactSet }
import ./label { Label }
import ./label_table { LabelTable }
import ./work { Work }

// A contradiction is a rule with this as its conclusion. No fact of the user's has this number.
pub const contradiction: FactId = 0

// Each conflict is filed under its last member, and the empty one under `contradiction`. So a set
// only has to be compared with the conflicts that are filed under its own members.
pub type Conflicts { by_last_member: LabelTable }

pub fn Conflicts.new() -> Conflicts { Conflicts { by_last_member: LabelTable.new() } }

// Whether a set contains a conflict.
pub fn Conflicts.covers(self, set: FactSet) -> Bool {
  @by_last_member.get(contradiction).covers(set)
    or set.members.any(fact => @by_last_member.get(fact).covers(set))
}

// Returns the conflicts that a set contains.
pub fn Conflicts.within(self, set: FactSet) -> List<FactSet> {
  @by_last_member.get(contradiction).within(set)
    + set.members.flat_map(fact => @by_last_member.get(fact).within(set))
}

pub fn Conflicts.pay_to_search(self, set: FactSet, edit work: Work) {
  work.spend(1 + @by_last_member.get(contradiction).cost_to_compare(set))
  for fact in set.members {
    work.spend(1 + @by_last_member.get(fact).cost_to_compare(set))
  }
}

// Adds conflicts that aren't covered yet, and drops those that they make redundant.
pub fn Conflicts.add(edit self, found: Label) {
  for conflict in found.sets { @by_last_member.remove_supersets(conflict) }
  for conflict in found.sets { @by_last_member.merge(file_of(conflict), Label.of(conflict)) }
}

pub fn Conflicts.pay_to_add(self, found: Label, edit work: Work) {
  for conflict in found.sets {
    @by_last_member.pay_to_remove_supersets(conflict, edit work)

    // At worst, all the new conflicts end up in the same file.
    work.spend(@by_last_member.get(file_of(conflict)).cost_to_add(conflict))
    work.spend(found.cost_to_add(conflict))
  }
}

fn file_of(conflict: FactSet) -> FactId { conflict.members.last() else contradiction }

pub fn Conflicts.list(self) -> List<FactSet> { @by_last_member.all_sets() }
