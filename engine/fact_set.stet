// Sets of numbered facts, made for the test that the engine spends most of its time on: whether one
// set is a subset of another.

// The engine knows a fact only by its number.
pub type FactId = Size

// Comparing two sets counts as a step, and one more for each of this many members. Most comparisons
// end at the signatures, but one that doesn't may read every member of the smaller set.
pub const members_per_step = 16

// The members are in ascending order, so a set's memory doesn't depend on how many other facts
// there are. The signature has a bit for each member, and settles most subset tests by itself.
pub type FactSet { signature: u64, pub readonly members: List<FactId> }
  claim is_ascending(@members)
  claim is_signature_of(@signature, @members)

pub fn FactSet.empty() -> FactSet {
  claim every world: World { result.is_in(world) }

  FactSet { signature: 0, members: [] }
}

// Returns the set of these facts, which may be in any order and may repeat.
pub fn FactSet.of(facts: [FactId]) -> FactSet {
  claim every fact: FactId { result.members.has(fact) == facts.has(fact) }
  claim every world: World {
    result.is_in(world) == every fact in facts { world.has(fact) }
  }

  var members = facts.sorted()
  members.dedup()

  var signature: u64 = 0
  for at, fact in members {
    invariant is_signature_of(signature, members[..at])

    signature |= signature_bit(fact)
  }

  FactSet { signature, members }
}

// The modulus is prime, so that assumptions whose numbers are evenly spaced still get different
// bits.
fn signature_bit(fact: FactId) -> u64 { u64(1) << (fact % 61) }

pub fn FactSet.size(self) -> Size { @members.size }

pub fn FactSet.has(self, fact: FactId) -> Bool {
  claim result == @members.has(fact)

  @members.get(@members.partition_point(member => member < fact)) == fact
}

// Whether two sets share a member. It looks up each of this one's in the other.
pub fn FactSet.overlaps(self, other: FactSet) -> Bool { @members.any(fact => other.has(fact)) }

pub fn FactSet.without(self, other: FactSet) -> FactSet {
  claim every fact: FactId {
    result.members.has(fact) == (@members.has(fact) and not other.members.has(fact))
  }

  FactSet.of(@members.filter(fact => not other.has(fact)))
}

pub inline fn FactSet.is_subset_of(self, other: FactSet) -> Bool {
  claim result == @is_in(other.world())

  // The signatures never rule out a real subset.
  proof signature_is_monotone(self, other)
  (@signature & other.signature) == @signature and all_appear_in(@members, other.members)
}

// Both lists are in ascending order. The search keeps a small set cheap to compare with a huge one.
fn all_appear_in(part: [FactId], whole: [FactId]) -> Bool {
  proved require is_ascending(part), is_ascending(whole)
  claim result == every fact in part { whole.has(fact) }

  proof if every fact in part { whole.has(fact) } { subset_is_no_larger(part, whole) }
  if part.size > whole.size { return false }

  var at: Size = 0
  for fact in part {
    if at < whole.size and whole[at] < fact { at += whole[at..].partition_point(x => x < fact) }
    if at == whole.size or whole[at] != fact { return false }
    at += 1
  }

  true
}

pub fn FactSet.union(self, other: FactSet) -> FactSet {
  claim every world: World {
    result.is_in(world) == (@is_in(world) and other.is_in(world))
  }

  claim every fact in result.members { @members.has(fact) or other.members.has(fact) }
  claim result.size() <= @size() + other.size()

  FactSet { signature: @signature | other.signature, members: merged(@members, other.members) }
}

// Merges two ascending lists, and keeps one copy of a fact that's in both.
fn merged(left: [FactId], right: [FactId]) -> List<FactId> {
  proved require is_ascending(left), is_ascending(right)
  claim is_ascending(result)
  claim every fact in result { left.has(fact) or right.has(fact) }
  claim every fact in left { result.has(fact) }
  claim every fact in right { result.has(fact) }
  claim result.size <= left.size + right.size

  var members = List<FactId>(), i: Size = 0, j: Size = 0
  members.reserve(left.size + right.size)
  while i < left.size or j < right.size {
    invariant members.size <= i + j
    invariant every k in 0..i { members.has(left[k]) }
    invariant every k in 0..j { members.has(right[k]) }
    invariant every fact in members {
      (i == left.size or fact < left[i]) and (j == right.size or fact < right[j])
    }

    next = if j == right.size or (i < left.size and left[i] < right[j]) {
      left[i]
    } else {
      right[j]
    }

    members.push(next)
    if i < left.size and left[i] == next { i += 1 }
    if j < right.size and right[j] == next { j += 1 }
  }

  members
}

// The rest is only for proofs.

// Any collection of facts, such as a scenario, or everything that's true in one.
pub spec data World { facts: [Int] }

pub spec fn World.has(self, fact: Int) -> Bool { @facts.has(fact) }

pub spec fn FactSet.world(self) -> World { World { facts: @members } }

pub spec fn FactSet.is_in(self, world: World) -> Bool {
  every fact in @members { world.has(fact) }
}

pub spec fn any_is_in(sets: [FactSet], world: World) -> Bool {
  any set in sets { set.is_in(world) }
}

pub proof fn subset_is_in_the_same_worlds(part: FactSet, whole: FactSet, world: World) {
  about part.is_in(whole.world()), whole.is_in(world)
  claim if part.is_in(whole.world()) and whole.is_in(world) { part.is_in(world) }
}

pub proof fn set_is_in_its_own_world(set: FactSet) {
  about set.world()
  claim set.is_in(set.world())
}

pub proof fn same_members_same_set(a: FactSet, b: FactSet) {
  about a.is_in(b.world()), b.is_in(a.world())
  claim if a.is_in(b.world()) and b.is_in(a.world()) { a == b }

  if a.is_in(b.world()) and b.is_in(a.world()) {
    same_members_sorted(a.members, b.members, (x, y) => x < y)
    signature_is_monotone(a, b)  // Each is a subset of the other.
    signature_is_monotone(b, a)  // So each signature has all of the other's bits.
  }
}

pub proof fn proper_subset_is_smaller(part: FactSet, whole: FactSet) {
  claim if part.is_in(whole.world()) and not whole.is_in(part.world()) {
    part.size() < whole.size()
  }

  if part.is_in(whole.world()) { pigeonhole(part.members, fact => fact, whole.members) }
}

pub spec fn is_ascending(facts: [Int]) -> Bool {
  every j in 0..facts.size {
    every i in 0..j { facts[i] < facts[j] }
  }
}

// The signature has each member's bit, and no others.
spec fn is_signature_of(signature: u64, members: [FactId]) -> Bool {
  every mask: u64 {
    has_bits(mask, signature) == every fact in members { has_bits(mask, signature_bit(fact)) }
  }
}

spec fn has_bits(mask: u64, bits: u64) -> Bool { (bits & mask) == bits }

proof fn signature_is_monotone(part: FactSet, whole: FactSet) {
  claim if part.is_in(whole.world()) { has_bits(whole.signature, part.signature) }

  prove has_bits(whole.signature, whole.signature)
}

proof fn subset_is_no_larger(part: [Int], whole: [Int]) {
  require is_ascending(part), every fact in part { whole.has(fact) }
  claim part.size <= whole.size

  pigeonhole(part, fact => fact, whole)
}
