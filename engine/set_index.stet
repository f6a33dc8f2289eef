// Many sets, filed so that it's quick to tell whether another set contains one of them.

import ./fact_set { FactId, FactSet, World, any_is_in, members_per_step }
import ./work { Work }

// Returns the member to file a set under, which is the one with the fewest so far. A search reads
// the file of each member, so a fact that's in many sets mustn't have them all in its own.
pub fn emptiest_file(set: FactSet, file_size: fn(FactId) -> Int) -> FactId? {
  claim if result is some(fact) { set.members.has(fact) } else { set.members.is_empty() }

  set.members.min_by(fact => file_size(fact))
}

pub type SetIndex {
  pub readonly sets: List<FactSet>,
  files: Map<FactId?, List<Size>>,  // The positions of the sets. The empty set is under none.
  largest_size: Size,
}
  claim every file: FactId? {
    every at in positions_in(@files, file) { at < @sets.size }
  }

  claim every at, set in @sets {
    positions_in(@files, none).has(at)
      or any fact in set.members { positions_in(@files, fact).has(at) }
  }

fn positions_in(files: Map<FactId?, List<Size>>, file: FactId?) -> [Size] {
  if files.get(file) is some(positions) { positions } else { [] }
}

pub fn SetIndex.of(sets: [FactSet]) -> SetIndex {
  claim result.sets == sets

  var index = SetIndex { sets: [], files: Map(), largest_size: 0 }
  for set in sets { index.add(set) }

  index
}

pub fn SetIndex.add(edit self, take set: FactSet) {
  claim @sets == old @sets + [old set]

  file = emptiest_file(set, fact => positions_in(@files, fact).size)
  @files.get_or_insert(file, []).push(@sets.size)
  @largest_size = max(@largest_size, set.size())
  @sets.push(set)
}

// Whether one of the sets is a subset of this one.
pub fn SetIndex.covers(self, set: FactSet) -> Bool {
  claim result == any_is_in(@sets, set.world())

  if @is_few_for(set) { return @sets.any(mine => mine.is_subset_of(set)) }
  @file_covers(none, set) or set.members.any(fact => @file_covers(fact, set))
}

pub fn SetIndex.pay_to_search(self, set: FactSet, edit work: Work) {
  claim work.continues(old work)

  cost_to_compare = 1 + min(@largest_size, set.size()) / members_per_step
  if @is_few_for(set) { return work.spend(@sets.size * cost_to_compare) }

  work.spend(1 + positions_in(@files, none).size)
  for fact in set.members {
    work.spend(1 + positions_in(@files, fact).size * cost_to_compare)
  }
}

// Whether comparing a set with them all is quicker than opening its members' files.
fn SetIndex.is_few_for(self, set: FactSet) -> Bool { @sets.size <= set.size() }

fn SetIndex.file_covers(self, file: FactId?, set: FactSet) -> Bool {
  positions_in(@files, file).any(at => @sets[at].is_subset_of(set))
}
