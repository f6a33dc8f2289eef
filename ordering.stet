// Sorts answers by the user's ordering of facts.

pub data Ordering<Fact: Key + Copy + Owned> { before: fn(Fact, Fact) -> Bool }

pub fn Ordering.sort_facts(self, edit facts: List<Fact>) {
  claim is_permutation(facts, old facts)

  facts.sort_with((a, b) => @before(a, b))
}

pub fn Ordering.sort_sets(self, edit sets: List<List<Fact>>) {
  claim is_permutation(sets, old sets)

  sets.sort_with((a, b) => @set_goes_before(a, b))
}

// Orders sorted sets by their size, and then by the first fact in which they differ.
pub fn Ordering.set_goes_before(self, a: [Fact], b: [Fact]) -> Bool {
  if a.size != b.size { return a.size < b.size }
  for at, fact in a {
    if fact != b[at] { return @before(fact, b[at]) }
  }

  false
}
