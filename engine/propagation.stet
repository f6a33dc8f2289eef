// Works out which sets an update adds to which labels. It only reads the network, so it can stop at
// the work limit with nothing to undo.

import ./beliefs { Beliefs, Findings, found_for }
import ./conflicts { contradiction }
import ./fact_set { FactId, FactSet, World, any_is_in }
import ./label { Label }
import ./rules { Rule, Rules }
import ./work { Work }

// A set that supports a fact, but may not be minimal.
type Candidate { fact: FactId, set: FactSet }

// Smaller sets go first. Whatever is derived from a set is at least as large, so a set that a later
// one would replace is never followed through the rules, though it may already have been built.
fn goes_before(a: Candidate, b: Candidate) -> Bool { a.set.size() < b.set.size() }

pub type Propagation { pub readonly found: Findings, queue: Heap<Candidate> }

pub fn Propagation.new() -> Propagation {
  claim result.found.is_empty()
  claim every world: World { result.is_idle_in(world) }

  Propagation { found: Map(), queue: Heap() }
}

// Queues a set that supports a fact.
pub fn Propagation.propose(edit self, fact: FactId, take set: FactSet) {
  claim identical(@found, old @found)
  claim @queued() == (old self).queued() + 1 + old set.members.size
  claim every other: FactId {
    every world: World {
      @awaits(other, world)
        == ((old self).awaits(other, world) or (other == fact and (old set).is_in(world)))
    }
  }

  @queue.push(Candidate { fact, set }, goes_before)
}

// Queues each way of supporting a rule's conclusion that extends `start`, which already supports
// the antecedent `given` if there is one.
pub fn Propagation.fire(
  edit self,
  beliefs: Beliefs,
  rule: Rule,
  given: FactId?,
  start: FactSet,
  edit work: Work,
) {
  proved require if given is some(fact) { found_for(@found, fact).holds_in(start.world()) }
  claim identical(@found, old @found) and work.left() <= (old work).left()
  claim @queued() - (old self).queued() <= 1 + work.used - old work.used
  claim if succeeds {
    every world: World {
      @fired_in(
        old self,
        beliefs,
        rule.conclusion,
        world,
        start.is_in(world) and @supports(beliefs, rule.antecedents.members, world),
      )
    }
  }

  if @lacks_support(beliefs, rule.antecedents.members, given, edit work) { return }

  // Antecedents with just one set are joined together, to save copying the result for each.
  others = rule.antecedents.members.filter(fact => fact != given)
  settled = others.filter(fact => @support_count(beliefs, fact) == 1)
  base = @joined(beliefs, rule.conclusion, start, settled, edit work) else return
  var sets: List<FactSet> = [base]

  // Of the rest, those with few sets go first, since they can rule out combinations of the others.
  var choices = others.filter(fact => @support_count(beliefs, fact) != 1)
  choices.sort_by(fact => @support_count(beliefs, fact))

  prove every world: World {
    if start.is_in(world) {
      @supports(beliefs, rule.antecedents.members, world)
        == (@supports(beliefs, settled, world) and @supports(beliefs, choices, world))
    }
  }

  for at, fact in choices {
    invariant footprint(sets) <= 1 + work.used - old work.used
    invariant every world: World {
      if any_is_in(sets, world) {
        start.is_in(world)
          and @supports(beliefs, settled, world)
          and @supports(beliefs, choices[..at], world)
      }
    }

    invariant every world: World {
      if start.is_in(world)
          and @supports(beliefs, settled, world)
          and @supports(beliefs, choices[..at], world) {
        any_is_in(sets, world) or @knows(beliefs, rule.conclusion, world)
      }
    }

    useful = @worth_extending(beliefs, rule.conclusion, sets, edit work)
    sets = unions(useful, beliefs.labels.get(fact), edit work)
    sets.append(unions(useful, found_for(@found, fact), edit work))
  }

  spec proposed = sets
  for at, set in take sets {
    invariant identical(@found, old @found)
    invariant @queued() == (old self).queued() + footprint(proposed[..at])
    invariant every fact: FactId {
      every world: World {
        @awaits(fact, world)
          == ((old self).awaits(fact, world)
            or (fact == rule.conclusion and any_is_in(proposed[..at], world)))
      }
    }

    @propose(rule.conclusion, set)
  }
}

// Follows the queued sets through the rules, and returns the sets to add to each label.
pub fn Propagation.finish(take self, beliefs: Beliefs, rules: Rules, edit work: Work) -> Findings {
  proved require beliefs.allows(@found)
  proved require every rule in rules.all {
    every world: World { @accounts_for(beliefs, rule, world) }
  }

  claim if succeeds { beliefs.allows(result) }

  // Nothing is missed: all that was queued is found, and no rule has anything to add.
  claim if succeeds {
    every fact: FactId {
      every world: World {
        if (old self).expects(beliefs, fact, world) { beliefs.would_reach(result, fact, world) }
      }
    }
  }

  claim if succeeds {
    every rule in rules.all {
      every world: World {
        if every fact in rule.antecedents.members { beliefs.would_reach(result, fact, world) } {
          beliefs.would_reach(result, rule.conclusion, world)
        }
      }
    }
  }

  // Nothing is made up: all that's found follows by the rules from what was queued.
  claim if succeeds {
    every world: World {
      every model: World {
        if rules.permit(model) and (old self).stays_within(beliefs, world, model) {
          every fact: FactId {
            if beliefs.would_reach(result, fact, world) { model.has(fact) }
          }
        }
      }
    }
  }

  claim if succeeds {
    every fact: FactId {
      every world: World {
        if (old self).is_idle_in(world) {
          beliefs.would_reach(result, fact, world) == (old self).knows(beliefs, fact, world)
        }
      }
    }
  }

  while @queue.pop(goes_before) is some(Candidate { fact, set }) {
    decreases work.left()
    invariant every world: World { @comes_from(old self, beliefs, rules, world) }
    invariant every rule in rules.all {
      every world: World { @accounts_for(beliefs, rule, world) }
    }

    if @is_redundant(beliefs, fact, set, edit work) { continue }
    work.spend(found_for(@found, fact).cost_to_add(set))
    @found.get_or_insert(fact, Label.empty()).add(set)
    users = rules.using(fact)
    for fired, at in users {
      invariant every world: World { @comes_from(old self, beliefs, rules, world) }
      invariant every position, rule in rules.all {
        every world: World {
          @accounts_for(beliefs, rule, world) or (set.is_in(world) and users[fired..].has(position))
        }
      }

      @fire(beliefs, rules.at(at), fact, set, edit work)
    }
  }

  take @found
}

fn Propagation.support_count(self, beliefs: Beliefs, fact: FactId) -> Int {
  beliefs.labels.get(fact).size() + found_for(@found, fact).size()
}

// Whether one of a rule's antecedents has no sets. The search goes outward from `given`, so that it
// doesn't pass over the same ones again and again as they get their sets one by one.
fn Propagation.lacks_support(
  self,
  beliefs: Beliefs,
  antecedents: [FactId],
  given: FactId?,
  edit work: Work,
) -> Bool {
  claim work.continues(old work)
  claim if succeeds and result {
    any fact in antecedents { @support_count(beliefs, fact) == 0 }
  }

  middle = if given is some(fact) { antecedents.partition_point(other => other < fact) } else { 0 }
  for distance in 0..antecedents.size {
    work.spend(1)
    for at in [middle - distance, middle + distance] {
      if antecedents.get(at) is some(fact) and @support_count(beliefs, fact) == 0 { return true }
    }
  }

  false
}

// Returns the union of `start` and the one set that each of these facts has, or none if it finds on
// the way that this would add nothing to the conclusion.
fn Propagation.joined(
  self,
  beliefs: Beliefs,
  conclusion: FactId,
  start: FactSet,
  facts: [FactId],
  edit work: Work,
) -> FactSet? {
  proved require every fact in facts { @support_count(beliefs, fact) == 1 }
  claim work.continues(old work)
  claim if succeeds and result is some(set) { set.size() <= work.used - old work.used }
  claim if succeeds and result is some(set) {
    every world: World {
      if set.is_in(world) { start.is_in(world) and @supports(beliefs, facts, world) }
    }
  }

  claim if succeeds {
    every world: World {
      if start.is_in(world) and @supports(beliefs, facts, world) {
        (result is some(set) and set.is_in(world)) or @knows(beliefs, conclusion, world)
      }
    }
  }

  work.spend(start.size())
  var members = copy start.members, next_test = 2 * start.size()
  for at, fact in facts {
    invariant every world: World {
      if every member in members { world.has(member) } {
        start.is_in(world) and @supports(beliefs, facts[..at], world)
      }
    }

    // The converse holds too, except in an inconsistent world, where every fact counts as known.
    invariant every world: World {
      if start.is_in(world) and @supports(beliefs, facts[..at], world) {
        (every member in members { world.has(member) }) or @knows(beliefs, conclusion, world)
      }
    }

    set = beliefs.labels.get(fact).sets.first() else found_for(@found, fact).sets[0]

    // Testing the result only before it would double keeps the work in proportion to what's read.
    if members.size + set.size() > next_test {
      work.spend(members.size)
      so_far = FactSet.of(members)
      if @is_redundant(beliefs, conclusion, so_far, edit work) { return none }
      members = so_far.members
      next_test = 2 * members.size
    }

    work.spend(1 + set.size())
    members.extend(set.members)
  }

  FactSet.of(members)
}

// Whether adding this set, or any that contains it, would leave a fact's label as it is, because
// it's contradictory or isn't minimal.
fn Propagation.is_redundant(
  self,
  beliefs: Beliefs,
  fact: FactId,
  set: FactSet,
  edit work: Work,
) -> Bool {
  claim if succeeds { result == beliefs.would_reach(@found, fact, set.world()) }
  claim if succeeds { work.left() < (old work).left() }
  claim work.continues(old work)

  beliefs.conflicts.pay_to_search(set, edit work)
  beliefs.conflicts.covers(set)
    or covers(found_for(@found, contradiction), set, edit work)
    or covers(beliefs.labels.get(fact), set, edit work)
    or covers(found_for(@found, fact), set, edit work)
}

fn covers(label: Label, set: FactSet, edit work: Work) -> Bool {
  work.spend(label.cost_to_compare(set))
  label.covers(set)
}

// Prunes a rule's partial results, which could otherwise multiply with each antecedent even when
// the final label is small.
fn Propagation.worth_extending(
  self,
  beliefs: Beliefs,
  conclusion: FactId,
  take sets: List<FactSet>,
  edit work: Work,
) -> Label {
  claim work.continues(old work)
  claim if succeeds {
    every world: World {
      if result.holds_in(world) != any_is_in(old sets, world) {
        any_is_in(old sets, world) and @knows(beliefs, conclusion, world)
      }
    }
  }

  var useful = Label.empty()
  for at, set in take sets {
    // The only worlds that are dropped are those in which the conclusion is already known.
    invariant every world: World {
      if useful.holds_in(world) != any_is_in((old sets)[..at], world) {
        any_is_in((old sets)[..at], world) and @knows(beliefs, conclusion, world)
      }
    }

    if @is_redundant(beliefs, conclusion, set, edit work) { continue }
    work.spend(useful.cost_to_add(set))
    useful.add(set)
  }

  useful
}

// Returns the union of each set of one label with each set of the other.
pub fn unions(left: Label, right: Label, edit work: Work) -> List<FactSet> {
  claim work.continues(old work)
  claim if succeeds {
    every world: World {
      any_is_in(result, world) == (left.holds_in(world) and right.holds_in(world))
    }
  }

  claim if succeeds { footprint(result) <= work.used - old work.used }

  var sets = List<FactSet>()
  for i, a in left.sets {
    // Each earlier set on the left has met every set on the right.
    invariant every world: World {
      any_is_in(sets, world) == (any_is_in(left.sets[..i], world) and right.holds_in(world))
    }

    spec earlier = sets
    for j, b in right.sets {
      // This holds all along, so it also limits the memory of an update that will be refused.
      invariant footprint(sets) <= work.used - old work.used
      invariant every world: World {
        any_is_in(sets, world)
          == (any_is_in(earlier, world) or (a.is_in(world) and any_is_in(right.sets[..j], world)))
      }

      work.spend(1 + a.size() + b.size())
      sets.push(a.union(b))
    }
  }

  sets
}

// The rest is only for proofs.

// The memory that some sets take, counting one for each set and one for each member.
spec fn footprint(sets: [FactSet]) -> Int { sets.sum(set => 1 + set.members.size) }

// The footprint of the sets in the queue.
pub spec fn Propagation.queued(self) -> Int {
  @queue.items().sum(candidate => 1 + candidate.set.members.size)
}

// Whether a fact is believed in a world, counting the sets that have been found so far.
pub spec fn Propagation.knows(self, beliefs: Beliefs, fact: FactId, world: World) -> Bool {
  beliefs.would_reach(@found, fact, world)
}

// Whether a set in the queue supports a fact in a world.
pub spec fn Propagation.awaits(self, fact: FactId, world: World) -> Bool {
  any candidate in @queue.items() { candidate.fact == fact and candidate.set.is_in(world) }
}

pub spec fn Propagation.is_idle_in(self, world: World) -> Bool {
  every fact: FactId { not @awaits(fact, world) }
}

pub spec fn Propagation.supports(self, beliefs: Beliefs, facts: [FactId], world: World) -> Bool {
  every fact in facts { @knows(beliefs, fact, world) }
}

pub spec fn Propagation.expects(self, beliefs: Beliefs, fact: FactId, world: World) -> Bool {
  @knows(beliefs, fact, world) or @awaits(fact, world)
}

// Whether a rule has nothing to add in a world, beyond what's already queued.
pub spec fn Propagation.accounts_for(self, beliefs: Beliefs, rule: Rule, world: World) -> Bool {
  if @supports(beliefs, rule.antecedents.members, world) {
    @expects(beliefs, rule.conclusion, world)
  }
}

// Whether all that's known or queued in a world is true in a model.
pub spec fn Propagation.stays_within(self, beliefs: Beliefs, world: World, model: World) -> Bool {
  every fact: FactId {
    if @expects(beliefs, fact, world) { model.has(fact) }
  }
}

// In a world, nothing has been lost since the start, and nothing added but by the rules.
spec fn Propagation.comes_from(
  self,
  start: Propagation,
  beliefs: Beliefs,
  rules: Rules,
  world: World,
) -> Bool {
  (every fact: FactId {
    if start.expects(beliefs, fact, world) { @expects(beliefs, fact, world) }
  })
    and (every model: World {
      if rules.permit(model) and start.stays_within(beliefs, world, model) {
        @stays_within(beliefs, world, model)
      }
    })
    and if start.is_idle_in(world) {
      @is_idle_in(world) and every fact: FactId {
        @knows(beliefs, fact, world) == start.knows(beliefs, fact, world)
      }
    }
}

// What firing a rule does in one world. If the rule applies there, its conclusion is now known or
// queued. Nothing else is queued, and nothing is lost.
pub spec fn Propagation.fired_in(
  self,
  before: Propagation,
  beliefs: Beliefs,
  conclusion: FactId,
  world: World,
  applies: Bool,
) -> Bool {
  (if applies {
    @knows(beliefs, conclusion, world) or @awaits(conclusion, world)
  })
    and every fact: FactId {
      if @awaits(fact, world) != before.awaits(fact, world) {
        applies and fact == conclusion and @awaits(fact, world)
      }
    }
}
