// An assumption-based truth maintenance system. It labels each of your facts with the minimal sets
// of assumptions that support it, and keeps the labels current as justifications arrive.

pub module

import ./engine/fact_set { FactSet }
import ./engine/label { Label }
import ./engine/network { Network }
import ./engine/rules { Rule }
import ./numbering { Numbering }

// A fact needn't be declared. Until something supports it, its label is empty.
pub type Atms<Fact: Key + Copy + Owned> {
  before: fn(Fact, Fact) -> Bool,
  numbering: Numbering<Fact>,
  network: Network,
}

// Starts an empty system for facts that have `<`, such as texts, numbers and tuples.
pub fn Atms.new<Fact: Key + Copy + Owned + Ordered>() -> Atms<Fact> {
  Atms<Fact>.ordered_by(is_less<Fact>)
}

// Starts an empty system for any facts, such as a variant's cases. Answers are sorted by `before`,
// which has to put one of any two different facts first.
pub fn Atms.ordered_by(take before: fn(Fact, Fact) -> Bool) -> Atms<Fact> {
  Atms { before, numbering: Numbering.new(), network: Network.new() }
}

fn is_less<Fact: Ordered>(a: Fact, b: Fact) -> Bool { a < b }

// Marks a fact as an assumption, which a scenario may include or leave out.
pub fn Atms.assume(edit self, fact: Fact) { @network.assume(@numbering.assign(fact)) }

// Says that the antecedents together imply the conclusion. With no antecedents, the conclusion is
// true in every scenario.
pub fn Atms.justify(edit self, antecedents: [Fact], conclusion: Fact) {
  ids = antecedents.map(fact => @numbering.assign(fact))
  @network.add_rule(Rule {
    antecedents: FactSet.of(ids),
    conclusion: @numbering.assign(conclusion),
  })
}

// Returns the minimal sets of assumptions that support a fact. That's `[]` if nothing supports it,
// and `[[]]` if it needs no assumptions. Each set is sorted, and the smallest sets come first.
pub fn Atms.label(self, fact: Fact) -> List<List<Fact>> {
  id = @numbering.id(fact) else return []
  @listed(@network.labels.get(id))
}

fn Atms.listed(self, label: Label) -> List<List<Fact>> {
  var sets = label.sets.map(set => @facts_in(set))
  sets.sort_with((a, b) => @set_goes_before(a, b))
  sets
}

fn Atms.facts_in(self, set: FactSet) -> List<Fact> {
  var facts: List<Fact> = set.members.map(id => @numbering.fact(id))
  facts.sort_with((a, b) => @before(a, b))
  facts
}

// Orders sorted sets by their size, and then by the first fact in which they differ.
fn Atms.set_goes_before(self, a: [Fact], b: [Fact]) -> Bool {
  if a.size != b.size { return a.size < b.size }
  for at, fact in a {
    if fact != b[at] { return @before(fact, b[at]) }
  }

  false
}
