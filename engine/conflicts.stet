// The minimal contradictory sets of assumptions, which the literature calls nogoods.

import ./fact_set { FactId, FactSet, World }
import ./label { Label, any_is_in, members_per_step }
import ./label_table { LabelTable }
import ./work { Work }

// A contradiction is a rule with this as its conclusion. No fact of the user's has this number.
pub const contradiction: FactId = 0

// Each conflict is filed under its last member, and the empty one under `contradiction`. So a set
// only has to be compared with the conflicts that are filed under its own members.
pub type Conflicts { by_last_member: LabelTable }
  claim every file: FactId {
    every conflict in @by_last_member.get(file).sets { file_of(conflict) == file }
  }

  // No conflict contains another.
  claim every part: FactSet {
    every whole: FactSet {
      if @has(part) and @has(whole) and part.is_in(whole.world()) { part == whole }
    }
  }

pub fn Conflicts.new() -> Conflicts {
  claim every world: World { not result.holds_in(world) }

  Conflicts { by_last_member: LabelTable.new() }
}

// Whether a set contains a conflict.
pub fn Conflicts.covers(self, set: FactSet) -> Bool {
  claim result == @holds_in(set.world())

  @by_last_member.get(contradiction).covers(set)
    or set.members.any(fact => @by_last_member.get(fact).covers(set))
}

// Returns the conflicts that a set contains.
pub fn Conflicts.within(self, set: FactSet) -> List<FactSet> {
  claim result.is_empty() != @holds_in(set.world())
  claim every conflict in result { @has(conflict) and conflict.is_in(set.world()) }
  claim every conflict: FactSet {
    if @has(conflict) and conflict.is_in(set.world()) { result.has(conflict) }
  }

  var conflicts = @by_last_member.get(contradiction).within(set)
  for at, fact in set.members {
    invariant every conflict: FactSet {
      if @has(conflict) and conflict.is_in(set.world()) {
        conflicts.has(conflict) or set.members[at..].has(file_of(conflict))
      }
    }

    conflicts.append(@by_last_member.get(fact).within(set))
  }

  conflicts
}

pub fn Conflicts.pay_to_search(self, set: FactSet, edit work: Work) {
  work.spend(1 + @by_last_member.get(contradiction).cost_to_compare(set))
  for fact in set.members {
    work.spend(1 + @by_last_member.get(fact).cost_to_compare(set))
  }
}

// Pays for `within`, which may read and copy every conflict in the files of the set's members.
pub fn Conflicts.pay_to_list_within(self, set: FactSet, edit work: Work) {
  work.spend(1 + set.size())
  for fact in set.members {
    for conflict in @by_last_member.get(fact).sets { work.spend(1 + conflict.size()) }
  }
}

// Adds conflicts that aren't covered yet, and drops those that they make redundant.
pub fn Conflicts.add(edit self, found: Label) {
  proved require every conflict in found.sets { not @holds_in(conflict.world()) }
  claim every world: World {
    @holds_in(world) == ((old self).holds_in(world) or found.holds_in(world))
  }

  @by_last_member.remove_covered_by(found)
  spec pruned = @by_last_member
  for at, conflict in found.sets {
    invariant every file: FactId {
      every set in @by_last_member.get(file).sets {
        file_of(set) == file and (pruned.get(file).sets.has(set) or found.sets.has(set))
      }
    }

    invariant every world: World {
      any_file_holds_in(@by_last_member, world)
        == (any_file_holds_in(pruned, world) or any_is_in(found.sets[..at], world))
    }

    @by_last_member.merge(file_of(conflict), Label.of(conflict))
  }
}

pub fn Conflicts.pay_to_add(self, found: Label, edit work: Work) {
  @by_last_member.pay_to_remove_covered_by(found, edit work)
  for conflict in found.sets {
    // At worst, all the new conflicts end up in the same file.
    work.spend(@by_last_member.get(file_of(conflict)).cost_to_add(conflict))
    work.spend(found.cost_to_add(conflict))
  }
}

// Pays for `add` too, but charges each new conflict only for the new ones that share its file.
pub fn Conflicts.pay_to_add_many(self, found: Label, edit work: Work) {
  @by_last_member.pay_to_remove_covered_by(found, edit work)
  var filed = Map<FactId, Int>()
  for conflict in found.sets {
    file = file_of(conflict)
    work.spend(@by_last_member.get(file).cost_to_add(conflict))
    work.spend(2 * (filed.get(file) else 0) * (1 + conflict.size() / members_per_step))
    filed.increment(file)
  }
}

fn file_of(conflict: FactSet) -> FactId { conflict.members.last() else contradiction }

pub fn Conflicts.list(self) -> List<FactSet> {
  claim every set: FactSet { result.has(set) == @has(set) }

  @by_last_member.all_sets()
}

// The rest is only for proofs.

pub spec fn Conflicts.has(self, set: FactSet) -> Bool {
  @by_last_member.get(file_of(set)).sets.has(set)
}

// Whether a world contains a conflict.
pub spec fn Conflicts.holds_in(self, world: World) -> Bool {
  any_file_holds_in(@by_last_member, world)
}

spec fn any_file_holds_in(files: LabelTable, world: World) -> Bool {
  any file: FactId { files.get(file).holds_in(world) }
}

// A part of a set can only contain the conflicts that the whole set does.
pub proof fn only_those_within_matter(
  conflicts: Conflicts,
  whole: FactSet,
  within: [FactSet],
  part: World,
) {
  require every set: FactSet {
    within.has(set) == (conflicts.has(set) and set.is_in(whole.world()))
  }

  require every fact in part.facts { whole.world().has(fact) }
  claim any_is_in(within, part) == conflicts.holds_in(part)

  prove every file: FactId {
    every set in conflicts.by_last_member.get(file).sets {
      if set.is_in(part) { within.has(set) }
    }
  }
}
