// Sets that one update has to search many times. filing.stet says how they're filed, and why this
// isn't the type that holds the conflicts.

import ./fact_set { FactId, FactSet, World, any_is_in, members_per_step }
import ./filing { empty_set_file, file_for, pay_to_search_files, search_files }
import ./work { Work }

pub type SetIndex {
  pub readonly sets: List<FactSet>,
  files: Map<FactId, List<Size>>,  // The positions of the sets.
  largest_size: Size,
}
  claim every file: FactId {
    every at in positions_in(@files, file) { at < @sets.size }
  }

  claim every at, set in @sets {
    positions_in(@files, empty_set_file).has(at)
      or any fact in set.members { positions_in(@files, fact).has(at) }
  }

fn positions_in(files: Map<FactId, List<Size>>, file: FactId) -> [Size] {
  if files.get(file) is some(positions) { positions } else { [] }
}

pub fn SetIndex.of(sets: [FactSet]) -> SetIndex {
  claim result.sets == sets

  var index = SetIndex { sets: [], files: Map(), largest_size: 0 }
  for set in sets { index.add(set) }

  index
}

pub fn SetIndex.add(edit self, take set: FactSet) {
  claim @sets == old @sets + [old set]

  file = file_for(set, fact => positions_in(@files, fact).size)
  @files.get_or_insert(file, []).push(@sets.size)
  @largest_size = max(@largest_size, set.size())
  @sets.push(set)
}

// Whether one of the sets is a subset of this one.
pub fn SetIndex.covers(self, set: FactSet) -> Bool {
  claim result == any_is_in(@sets, set.world())

  if @is_few_for(set) { return @sets.any(mine => mine.is_subset_of(set)) }
  search_files(set, file => positions_in(@files, file).any(at => @sets[at].is_subset_of(set)))
}

pub fn SetIndex.pay_to_search(self, set: FactSet, edit work: Work) {
  claim work.continues(old work)

  cost_to_compare = 1 + min(@largest_size, set.size()) / members_per_step
  if @is_few_for(set) { return work.spend(@sets.size * cost_to_compare) }

  pay_to_search_files(set, edit work, file => positions_in(@files, file).size * cost_to_compare)
}

// Whether comparing a set with them all is quicker than opening its members' files.
fn SetIndex.is_few_for(self, set: FactSet) -> Bool { @sets.size <= set.size() }
