// Sets of numbered facts, made for the test that the engine spends most of its time on: whether one
// set is a subset of another.

// The engine knows a fact only by its number.
pub type FactId = Size

// The members are in ascending order, so a set's memory doesn't depend on how many other facts
// there are. The signature has a bit for each member, and settles most subset tests by itself.
pub type FactSet { signature: u64, pub readonly members: List<FactId> }

pub fn FactSet.empty() -> FactSet { FactSet { signature: 0, members: [] } }

// Returns the set of these facts, which may be in any order and may repeat.
pub fn FactSet.of(facts: [FactId]) -> FactSet {
  var members = facts.sorted()
  members.dedup()

  var signature: u64 = 0
  for fact in members { signature |= signature_bit(fact) }
  FactSet { signature, members }
}

// The modulus is prime, so that assumptions whose numbers are evenly spaced still get different
// bits.
fn signature_bit(fact: FactId) -> u64 { u64(1) << (fact % 61) }

pub fn FactSet.size(self) -> Size { @members.size }

pub inline fn FactSet.is_subset_of(self, other: FactSet) -> Bool {
  (@signature & other.signature) == @signature and all_appear_in(@members, other.members)
}

// Both lists are in ascending order. The search keeps a small set cheap to compare with a huge one.
fn all_appear_in(part: [FactId], whole: [FactId]) -> Bool {
  if part.size > whole.size { return false }

  var at: Size = 0
  for fact in part {
    if at < whole.size and whole[at] < fact { at += whole[at..].partition_point(x => x < fact) }
    if at == whole.size or whole[at] != fact { return false }
    at += 1
  }

  true
}

pub fn FactSet.union(self, other: FactSet) -> FactSet {
  FactSet { signature: @signature | other.signature, members: merged(@members, other.members) }
}

// Merges two ascending lists, and keeps one copy of a fact that's in both.
fn merged(left: [FactId], right: [FactId]) -> List<FactId> {
  var members = List<FactId>(), i: Size = 0, j: Size = 0
  members.reserve(left.size + right.size)
  while i < left.size or j < right.size {
    next = if j == right.size or (i < left.size and left[i] < right[j]) {
      left[i]
    } else {
      right[j]
    }

    members.push(next)
    if i < left.size and left[i] == next { i += 1 }
    if j < right.size and right[j] == next { j += 1 }
  }

  members
}
