// Sorts answers by the user's ordering of facts.

pub data Ordering<Fact: Key + Copy + Owned> { before: fn(Fact, Fact) -> Bool }

pub fn Ordering.sort_facts(self, edit facts: List<Fact>) {
  claim is_permutation(facts, old facts)

  facts.sort_with((a, b) => @before(a, b))
}

pub fn Ordering.sort_sets(self, edit sets: List<List<Fact>>) {
  claim is_permutation(sets, old sets)

  sets.sort_with((a, b) => @set_goes_before(a, b))
}

// Orders sorted sets by their size, and then by the first fact in which they differ.
pub fn Ordering.set_goes_before(self, a: [Fact], b: [Fact]) -> Bool {
  if a.size != b.size { return a.size < b.size }
  for at, fact in a {
    if fact != b[at] { return @before(fact, b[at]) }
  }

  false
}

// The rest is only for proofs.

// Whether `before` really is an ordering of these facts.
pub spec fn Ordering.is_valid_on(self, facts: [Fact]) -> Bool {
  is_strict_weak_order(facts, (a, b) => @before(a, b))
}

pub spec fn Ordering.has_sorted(self, facts: [Fact]) -> Bool {
  every j in 0..facts.size {
    every i in 0..j { not @before(facts[j], facts[i]) }
  }
}

// Of the facts that are in just one of two sets, `a` has the first.
pub spec fn Ordering.wins_tie(self, a: [Fact], b: [Fact]) -> Bool {
  any first in a {
    not b.has(first) and every other in b { a.has(other) or @before(first, other) }
  }
}
