// How sets are filed, so that it's quick to tell whether another set contains one of them. Each
// goes under one of its members, so a search only has to open the files of the other set's members.
//
// Two types file sets this way, and store them differently:
// - `Conflicts` lasts as long as its system, and loses a set when a smaller one arrives. So its
//   files are a `LabelTable`, which has a slot for every fact and an index of where each assumption
//   is used.
// - A `SetIndex` lasts for part of one update, and never loses a set. So its files are a Map.
//   Making a slot for every fact would give a small update the cost of the whole system.

import ./fact_set { FactId, FactSet }
import ./work { Work }

// The empty set has no member to go under. Every search opens this file, and no assumption has it.
pub const empty_set_file: FactId = 0

// Chooses the member that has the fewest sets so far. A search reads the whole of each file that it
// opens, so a fact that's in many sets mustn't have them all in its own.
pub fn file_for(set: FactSet, file_size: fn(FactId) -> Int) -> FactId {
  claim may_be_filed(set, result)

  set.members.min_by(fact => file_size(fact)) else empty_set_file
}

// Whether one of the files that may have a subset of this set does have one.
pub fn search_files(set: FactSet, has_subset: fn(FactId) -> Bool) -> Bool {
  has_subset(empty_set_file) or set.members.any(fact => has_subset(fact))
}

// Pays a step to open each of those files, and what it costs to compare the set with those in it.
pub fn pay_to_search_files(set: FactSet, edit work: Work, cost_to_compare: fn(FactId) -> Int) {
  claim work.continues(old work)

  work.spend(1 + cost_to_compare(empty_set_file))
  for fact in set.members { work.spend(1 + cost_to_compare(fact)) }
}

// The rest is only for proofs.

pub spec fn may_be_filed(set: FactSet, file: FactId) -> Bool {
  if set.members.is_empty() { file == empty_set_file } else { set.members.has(file) }
}
