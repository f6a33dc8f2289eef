// A label is a collection of sets in which none contains another.

import ./fact_set { FactSet }

// Comparing two sets counts as a step, and one more for each of this many members. Most comparisons
// end at the signatures, but one that doesn't may read every member of the smaller set.
const members_per_step = 16

pub type Label { pub readonly sets: List<FactSet> }

pub const no_sets = Label.empty()

pub fn Label.empty() -> Label { Label { sets: [] } }

pub fn Label.of(take set: FactSet) -> Label { Label { sets: [set] } }

pub fn Label.size(self) -> Size { @sets.size }

pub fn Label.is_empty(self) -> Bool { @sets.is_empty() }

// Whether one of the label's sets is a subset of this one.
pub fn Label.covers(self, set: FactSet) -> Bool { @sets.any(mine => mine.is_subset_of(set)) }

// Returns the label's sets that are subsets of this one.
pub fn Label.within(self, set: FactSet) -> List<FactSet> {
  @sets.filter(mine => mine.is_subset_of(set))
}

// Adds a set and drops the larger ones that contain it, unless the label already covers it. Returns
// true if it was added.
pub fn Label.add(edit self, take set: FactSet) -> ignorable Bool {
  if @covers(set) { return false }
  @remove_supersets(set)
  @sets.push(set)
  true
}

// Adds all of another label's sets, without comparing those with each other again.
pub fn Label.merge(edit self, take other: Label) {
  @remove_covered_by(other)
  other.remove_covered_by(self)
  @sets.append(take other.sets)
}

pub fn Label.remove_supersets(edit self, set: FactSet) {
  @sets.retain(mine => not set.is_subset_of(mine))
}

// Drops each set that contains one of the other label's.
pub fn Label.remove_covered_by(edit self, other: Label) {
  @sets.retain(mine => not other.covers(mine))
}

// The steps that it takes to compare a set with each of the label's, in either direction.
pub fn Label.cost_to_compare(self, set: FactSet) -> Int {
  @size() * (1 + set.size() / members_per_step)
}

pub fn Label.cost_to_add(self, set: FactSet) -> Int { 2 * @cost_to_compare(set) + 1 + set.size() }
