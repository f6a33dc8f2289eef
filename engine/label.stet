// A label is a collection of sets in which none contains another.

import ./fact_set { FactSet, World, any_is_in, members_per_step, proper_subset_is_smaller }
import ./set_index { SetIndex }
import ./work { Work }

pub type Label { pub readonly sets: List<FactSet> }
  claim every i, part in @sets {
    every j, whole in @sets { i == j or not part.is_in(whole.world()) }
  }

pub const no_sets = Label.empty()

pub fn Label.empty() -> Label { Label { sets: [] } }

// Returns the minimal ones of these sets. Adding them one by one would compare each with all the
// others, but here it only meets those that are filed under its members.
pub fn Label.of_minimal(take sets: List<FactSet>, edit work: Work) -> Label {
  claim if succeeds {
    every world: World { result.holds_in(world) == any_is_in(old sets, world) }
  }

  claim if succeeds {
    every set in result.sets { (old sets).has(set) }
  }

  // The smallest go first, so a set that's kept is never replaced.
  sets.sort_by_int(set => set.size())
  spec sorted = sets
  var minimal = SetIndex.of([])
  for at, set in take sets {
    invariant every kept in minimal.sets { sorted[..at].has(kept) }
    invariant every world: World {
      any_is_in(minimal.sets, world) == any_is_in(sorted[..at], world)
    }

    // None of those that are kept contains another, as a label requires.
    invariant every i, part in minimal.sets {
      every j, whole in minimal.sets { i == j or not part.is_in(whole.world()) }
    }

    minimal.pay_to_search(set, edit work)
    if minimal.covers(set) { continue }

    prove every kept in minimal.sets { not set.is_in(kept.world()) } by {
      proper_subset_is_smaller(set, kept)
    }

    work.spend(1 + 2 * set.size())
    minimal.add(set)
  }

  Label { sets: minimal.sets }
}

pub fn Label.size(self) -> Size { @sets.size }

pub fn Label.is_empty(self) -> Bool { @sets.is_empty() }

// No smaller set can contain one of the label's. It's 0 if the label is empty.
pub fn Label.smallest_size(self) -> Size {
  claim every set: FactSet {
    if @holds_in(set.world()) {
      set.size() >= result + if @sets.has(set) { 0 } else { 1 }
    }
  } by {
    prove every mine in @sets {
      if mine.is_in(set.world()) and mine != set { mine.size() < set.size() }
    } by {
      proper_subset_is_smaller(mine, set)
    }
  }

  @sets.min_by(set => set.size())?.size() else 0
}

// Whether one of the label's sets is a subset of this one.
pub fn Label.covers(self, set: FactSet) -> Bool {
  claim result == @holds_in(set.world())

  @sets.any(mine => mine.is_subset_of(set))
}

// Returns the label's sets that are subsets of this one.
pub fn Label.within(self, set: FactSet) -> List<FactSet> {
  claim result.is_empty() != @holds_in(set.world())
  claim every mine in result { @sets.has(mine) and mine.is_in(set.world()) }
  claim every mine in @sets { result.has(mine) == mine.is_in(set.world()) }

  @sets.filter(mine => mine.is_subset_of(set))
}

// Adds a set and drops the larger ones that contain it, unless the label already covers it. Returns
// true if it was added.
pub fn Label.add(edit self, take set: FactSet) -> ignorable Bool {
  claim every world: World {
    @holds_in(world) == ((old self).holds_in(world) or (old set).is_in(world))
  }

  claim every mine in @sets { mine == old set or (old @sets).has(mine) }

  if @covers(set) { return false }
  @remove_where(mine => set.is_subset_of(mine))
  @sets.push(set)
  true
}

// Adds a set that's already known neither to contain one of the label's, nor to be in one.
pub fn Label.insert(edit self, take set: FactSet) {
  proved require @is_apart_from(set)
  claim @sets == old @sets + [old set]

  @sets.push(set)
}

// Adds all of another label's sets, without comparing those with each other again.
pub fn Label.merge(edit self, take other: Label) {
  claim every world: World {
    @holds_in(world) == ((old self).holds_in(world) or (old other).holds_in(world))
  }

  claim every mine in @sets { (old @sets).has(mine) or (old other.sets).has(mine) }

  @remove_covered_by(other)
  other.remove_covered_by(self)
  @sets.append(take other.sets)
}

// Drops each set that contains one of the other label's.
pub fn Label.remove_covered_by(edit self, other: Label) {
  claim @is_pruned(old self, other.sets)

  @remove_where(mine => other.covers(mine))
}

// This is the one way in which a label loses sets. The caller says which are supersets, since it
// knows the quickest way to tell.
pub fn Label.remove_where(edit self, is_superset: fn(FactSet) -> Bool) {
  claim every mine in @sets { (old @sets).has(mine) and not is_superset(mine) }
  claim every mine in old @sets { @sets.has(mine) or is_superset(mine) }

  @sets.retain(mine => not is_superset(mine))
}

// The steps that it takes to compare a set with each of the label's, in either direction.
pub fn Label.cost_to_compare(self, set: FactSet) -> Int {
  @size() * (1 + set.size() / members_per_step)
}

pub fn Label.cost_to_add(self, set: FactSet) -> Int { 2 * @cost_to_compare(set) + 1 + set.size() }

// The rest is only for proofs.

pub spec fn Label.holds_in(self, world: World) -> Bool { any_is_in(@sets, world) }

pub spec fn Label.is_apart_from(self, set: FactSet) -> Bool {
  every mine in @sets { not mine.is_in(set.world()) and not set.is_in(mine.world()) }
}

// Whether this label has just those sets of `original` that contain none of `others`.
pub spec fn Label.is_pruned(self, original: Label, others: [FactSet]) -> Bool {
  (every mine in @sets {
    original.sets.has(mine) and not any_is_in(others, mine.world())
  }) and every mine in original.sets { @sets.has(mine) or any_is_in(others, mine.world()) }
}

pub proof fn pruning_only_loses_covered_worlds(
  pruned: Label,
  original: Label,
  others: [FactSet],
  world: World,
) {
  about pruned.is_pruned(original, others), any_is_in(others, world)
  claim if pruned.is_pruned(original, others) and not any_is_in(others, world) {
    pruned.holds_in(world) == original.holds_in(world)
  }
}

pub proof fn covered_set_adds_no_world(label: Label, set: FactSet, world: World) {
  about label.holds_in(set.world()), set.is_in(world)
  claim if label.holds_in(set.world()) and set.is_in(world) { label.holds_in(world) }
}
