// The minimal contradictory sets of assumptions, which the literature calls nogoods.

import ./fact_set { FactId, FactSet }
import ./label { Label }
import ./label_table { LabelTable }

// A contradiction is a rule with this as its conclusion. No fact of the user's has this number.
pub const contradiction: FactId = 0

// Each conflict is filed under its last member, and the empty one under `contradiction`. So a set
// only has to be compared with the conflicts that are filed under its own members.
pub type Conflicts { by_last_member: LabelTable }

pub fn Conflicts.new() -> Conflicts { Conflicts { by_last_member: LabelTable.new() } }

// Whether a set contains a conflict.
pub fn Conflicts.covers(self, set: FactSet) -> Bool {
  @by_last_member.get(contradiction).covers(set)
    or set.members.any(fact => @by_last_member.get(fact).covers(set))
}

// Adds a conflict that isn't covered yet, and drops those that it makes redundant.
pub fn Conflicts.add(edit self, take conflict: FactSet) {
  @by_last_member.remove_supersets(conflict)
  @by_last_member.merge(conflict.members.last() else contradiction, Label.of(conflict))
}

pub fn Conflicts.list(self) -> List<FactSet> { @by_last_member.all_sets() }
