// The minimal contradictory sets of assumptions, which the literature calls nogoods.

import ./fact_set { FactId, FactSet, World, any_is_in }
import ./filing { empty_set_file, file_for, may_be_filed, pay_to_search_files, search_files }
import ./label { Label }
import ./label_table { LabelTable }
import ./work { Work }

// A contradiction is a rule with this as its conclusion. No fact of the user's has this number.
pub const contradiction: FactId = 0

// filing.stet says how the conflicts are filed, and why the files are a table of labels.
pub type Conflicts { files: LabelTable }
  claim every file: FactId {
    every conflict in @files.get(file).sets { may_be_filed(conflict, file) }
  }

  // No conflict contains another.
  claim every part: FactSet {
    every whole: FactSet {
      if @has(part) and @has(whole) and part.is_in(whole.world()) { part == whole }
    }
  }

pub fn Conflicts.new() -> Conflicts {
  claim every world: World { not result.holds_in(world) }

  Conflicts { files: LabelTable.new() }
}

// Whether a set contains a conflict.
pub fn Conflicts.covers(self, set: FactSet) -> Bool {
  claim result == @holds_in(set.world())

  search_files(set, file => @files.get(file).covers(set))
}

// Returns the conflicts that a set contains.
pub fn Conflicts.within(self, set: FactSet) -> List<FactSet> {
  claim result.is_empty() != @holds_in(set.world())
  claim every conflict in result { @has(conflict) and conflict.is_in(set.world()) }
  claim every conflict: FactSet {
    if @has(conflict) and conflict.is_in(set.world()) { result.has(conflict) }
  }

  var conflicts = @files.get(empty_set_file).within(set)
  for at, fact in set.members {
    invariant every conflict: FactSet {
      if @has(conflict) and conflict.is_in(set.world()) {
        conflicts.has(conflict)
          or any later in set.members[at..] { @files.get(later).sets.has(conflict) }
      }
    }

    conflicts.append(@files.get(fact).within(set))
  }

  conflicts
}

pub fn Conflicts.pay_to_search(self, set: FactSet, edit work: Work) {
  pay_to_search_files(set, edit work, file => @files.get(file).cost_to_compare(set))
}

// Pays for `within`, which may read and copy every conflict in the files of the set's members.
pub fn Conflicts.pay_to_list_within(self, set: FactSet, edit work: Work) {
  work.spend(1 + set.size())
  for fact in set.members {
    for conflict in @files.get(fact).sets { work.spend(1 + conflict.size()) }
  }
}

// Adds conflicts that aren't covered yet, and drops those that they make redundant.
pub fn Conflicts.add(edit self, found: Label) {
  proved require every conflict in found.sets { not @holds_in(conflict.world()) }
  claim every world: World {
    @holds_in(world) == ((old self).holds_in(world) or found.holds_in(world))
  }

  @files.prune(@files_to_prune(found), found)
  spec pruned = @files
  for at, conflict in found.sets {
    invariant every file: FactId {
      every set in @files.get(file).sets {
        may_be_filed(set, file) and (pruned.get(file).sets.has(set) or found.sets[..at].has(set))
      }
    }

    invariant every world: World {
      any_file_holds_in(@files, world)
        == (any_file_holds_in(pruned, world) or any_is_in(found.sets[..at], world))
    }

    file = file_for(conflict, fact => @files.get(fact).size())
    @files.insert(file, conflict)
  }
}

pub fn Conflicts.pay_to_add(self, found: Label, edit work: Work) {
  @files.pay_to_list_visits(found, edit work)
  @files.pay_to_prune(@files_to_prune(found), found, edit work)

  // Each member's file is looked at, and then the conflict is copied.
  for conflict in found.sets { work.spend(1 + 2 * conflict.size()) }
}

// A new conflict isn't stored yet, so it can only replace a larger one. That saves reading the
// files of a large group's pairs for each pair that's added.
fn Conflicts.files_to_prune(self, found: Label) -> List<FactId> {
  @files.facts_to_visit(found, least_size: found.smallest_size() + 1)
}

pub fn Conflicts.list(self) -> List<FactSet> {
  claim every set: FactSet { result.has(set) == @has(set) }

  @files.all_sets()
}

// The rest is only for proofs.

pub spec fn Conflicts.has(self, set: FactSet) -> Bool {
  any file: FactId { @files.get(file).sets.has(set) }
}

// Whether a world contains a conflict.
pub spec fn Conflicts.holds_in(self, world: World) -> Bool { any_file_holds_in(@files, world) }

spec fn any_file_holds_in(files: LabelTable, world: World) -> Bool {
  any file: FactId { files.get(file).holds_in(world) }
}

// A part of a set can only contain the conflicts that the whole set does.
pub proof fn only_those_within_matter(
  conflicts: Conflicts,
  whole: FactSet,
  within: [FactSet],
  part: World,
) {
  require every set: FactSet {
    within.has(set) == (conflicts.has(set) and set.is_in(whole.world()))
  }

  require every fact in part.facts { whole.world().has(fact) }
  claim any_is_in(within, part) == conflicts.holds_in(part)

  prove every file: FactId {
    every set in conflicts.files.get(file).sets {
      if set.is_in(part) { within.has(set) }
    }
  }
}
