// Works out which sets an update adds to which labels. It only reads the network, and the caller
// applies the result afterward.

import ./beliefs { Beliefs, Findings }
import ./conflicts { contradiction }
import ./fact_set { FactId, FactSet }
import ./label { Label }
import ./rules { Rule, Rules }

const no_sets = Label.empty()

// A set that supports a fact, but may not be minimal.
type Candidate { fact: FactId, set: FactSet }

// Smaller sets go first. Whatever is derived from a set is at least as large, so no work is spent
// on a set that a later one would replace.
fn goes_before(a: Candidate, b: Candidate) -> Bool { a.set.size() < b.set.size() }

pub type Propagation { found: Findings, queue: Heap<Candidate> }

pub fn Propagation.new() -> Propagation { Propagation { found: Map(), queue: Heap() } }

// Queues a set that supports a fact.
pub fn Propagation.propose(edit self, fact: FactId, take set: FactSet) {
  @queue.push(Candidate { fact, set }, goes_before)
}

// Queues each way of supporting a rule's conclusion that extends `start`, which already supports
// the antecedent `given` if there is one.
pub fn Propagation.fire(edit self, beliefs: Beliefs, rule: Rule, given: FactId?, start: FactSet) {
  antecedents = rule.antecedents.members
  if antecedents.any(fact => beliefs.labels.get(fact).is_empty() and @found_for(fact).is_empty()) {
    return
  }

  var sets: List<FactSet> = [start]
  for fact in antecedents {
    if fact == given { continue }
    useful = @worth_extending(beliefs, rule.conclusion, sets)
    sets = unions(useful, beliefs.labels.get(fact)) + unions(useful, @found_for(fact))
  }

  for set in take sets { @propose(rule.conclusion, set) }
}

// Follows the queued sets through the rules, and returns the sets to add to each label.
pub fn Propagation.finish(take self, beliefs: Beliefs, rules: Rules) -> Findings {
  while @queue.pop(goes_before) is some(Candidate { fact, set }) {
    if @is_redundant(beliefs, fact, set) { continue }
    @found.get_or_insert(fact, Label.empty()).add(set)
    for at in rules.using(fact) { @fire(beliefs, rules.all[at], fact, set) }
  }

  take @found
}

fn Propagation.found_for(self, fact: FactId) -> read Label { @found.get(fact) else no_sets }

// Whether adding this set, or any that contains it, would leave a fact's label as it is, because
// it's contradictory or isn't minimal.
fn Propagation.is_redundant(self, beliefs: Beliefs, fact: FactId, set: FactSet) -> Bool {
  beliefs.conflicts.covers(set)
    or @found_for(contradiction).covers(set)
    or beliefs.labels.get(fact).covers(set)
    or @found_for(fact).covers(set)
}

// Prunes a rule's partial results, which could otherwise multiply with each antecedent even when
// the final label is small.
fn Propagation.worth_extending(
  self,
  beliefs: Beliefs,
  conclusion: FactId,
  take sets: List<FactSet>,
) -> Label {
  var useful = Label.empty()
  for set in take sets {
    if not @is_redundant(beliefs, conclusion, set) { useful.add(set) }
  }

  useful
}

// Returns the union of each set of one label with each set of the other.
fn unions(left: Label, right: Label) -> List<FactSet> {
  var sets = List<FactSet>()
  for a in left.sets {
    for b in right.sets { sets.push(a.union(b)) }
  }

  sets
}
