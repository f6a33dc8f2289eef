// Runs generated updates through the package and the model, and compares every answer.

import atms { Atms, Cost, Inconsistent, NotAnAssumption, WorkLimitExceeded }
import random
import ./support/checks { expect_derives, first_within }
import ./support/helpers { no_limit, with_costs }
import ./support/model { Fact, Group, Model, Update, Updates, all_facts, record }
import ./support/small_systems {
  Percent, apply, expect_agrees, expect_same_answers, model_of, reworded, system_of,
}

test "after each update, the labels are those found by trying everything" (updates: Updates) {
  var system = Atms<Fact>.new(no_limit), model = Model<Fact> {}
  for update in updates {
    apply(edit system, update)
    record(edit model, update)
    expect_agrees(system, model)
  }
}

test "the order of the updates makes no difference" (updates: Updates, seed: u64) {
  var shuffled: List<Update> = copy updates, rng = random.new(seed)
  rng.shuffle(edit shuffled)
  expect_same_answers(system_of(updates), system_of(shuffled))
}

test "every scenario gets the answers that reasoning forward gives" (updates: Updates) {
  system = system_of(updates)
  model = model_of(updates)
  conflicts = model.conflicts()
  for assumptions in model.scenarios() {
    expect system.is_consistent(assumptions) == model.is_consistent(assumptions)
    if first_within(conflicts, assumptions) is some(conflict) {
      expect system.scenario(assumptions) fails Inconsistent { conflict }
      continue
    }

    scenario = system.scenario(assumptions)
    known = model.consequences(assumptions)
    expect scenario.facts() == known.keys().sorted()
    for fact in all_facts() { expect scenario.holds(fact) == known.has(fact) }
  }

  for fact in all_facts().filter(fact => not model.assumptions.has(fact)) {
    expect system.scenario([fact]) fails NotAnAssumption { fact }
  }
}

test "whatever holds or conflicts has a valid explanation, and nothing else does" (
  updates: Updates,
) {
  system = system_of(updates)
  model = model_of(updates)
  conflicts = model.conflicts()
  labels = all_facts().map(fact => model.label(fact))
  for assumptions in model.scenarios() {
    if first_within(conflicts, assumptions) is some(conflict) {
      found = try system.explain_conflict(assumptions)
      expect model.contradictions.any(facts => Set.of(facts) == Set.of(found.facts))
      expect_derives(model, found.steps, conflict, found.facts)
      continue
    }

    expect system.explain_conflict(assumptions) is none
    scenario = system.scenario(assumptions)
    for fact in all_facts() {
      if first_within(labels[fact], assumptions) is some(support) {
        expect_derives(model, try scenario.explain(fact), support, [fact])
      } else {
        expect scenario.explain(fact) is none
      }
    }
  }
}

// Whether earlier updates have given all that this one does, whatever the order of its facts.
fn is_repeat(earlier: [Update], update: Update) -> Bool {
  (given, new) = (model_of(earlier), model_of([update]))
  given.assumptions.has_all(new.assumptions)
    and new.justifications.all(rule => given.justifications.any(other => {
      other.conclusion == rule.conclusion and Set.of(other.antecedents) == Set.of(rule.antecedents)
    }))
    and new.contradictions.all(facts => {
      given.contradictions.any(other => Set.of(other) == Set.of(facts))
    })
}

test "an update is refused exactly if it needs more than the limit, and then changes nothing" (
  earlier: Updates,
  update: Update,
  share: Percent,
) {
  original = system_of(earlier)
  var accepted = copy original, system = copy original
  needed = apply(edit accepted, update)

  // No limit is too low for a repeat.
  expect (needed == 0) == is_repeat(earlier, update)
  if not is_repeat(earlier, update) {
    limit = (needed - 1) * share / 100
    system.work_limit = limit
    expect apply(edit system, update) fails WorkLimitExceeded { limit }
    expect_same_answers(system, original)
  }

  system.work_limit = needed
  expect apply(edit system, update) == needed
  expect_same_answers(system, accepted)
}

test "refused updates leave no trace in later answers" (updates: Updates, limit: Percent) {
  var system = Atms<Fact>.new(limit), model = Model<Fact> {}
  for update in updates {
    _ = apply(edit system, update) catch _ { continue }
    record(edit model, update)
  }

  expect_agrees(system, model)
}

test "repeating updates takes no steps, and adds none to later ones" (updates: Updates) {
  var once = Atms<Fact>.new(no_limit), repeated = Atms<Fact>.new(no_limit)
  for at, update in updates {
    expect apply(edit repeated, update) == apply(edit once, update)
    for earlier in updates[..at + 1] { expect apply(edit repeated, reworded(earlier)) == 0 }
  }

  expect_same_answers(repeated, once)
}

// Returns the steps that each update took, or none if it was refused.
fn steps_of_each(edit system: Atms<Fact>, updates: [Update]) -> List<Int?> {
  updates.map(update => some(apply(edit system, update)) catch _ { none })
}

test "the order of an update's facts changes no steps or explanation, then or later" (
  updates: Updates,
  limit: Percent,
) {
  var given = Atms<Fact>.new(each(limit, no_limit)), other = copy given
  expect steps_of_each(edit other, updates.map(update => reworded(update)))
    == steps_of_each(edit given, updates)

  (given.work_limit, other.work_limit) = (no_limit, no_limit)
  expect_same_answers(given, other)
  for assumptions in model_of(updates).scenarios() {
    conflict = given.explain_conflict(assumptions) catch NotAnAssumption(_) { continue }
    expect other.explain_conflict(assumptions) == conflict
    expect other.diagnoses(assumptions) == given.diagnoses(assumptions)
    if conflict is not none { continue }

    for fact in all_facts() {
      expect other.scenario(assumptions).explain(fact) == given.scenario(assumptions).explain(fact)
    }
  }
}

test "at most one rules out just the scenarios in which two of the facts follow" (
  updates: Updates,
  group: Group,
) {
  before = system_of(updates)
  var after = copy before
  after.at_most_one(group)
  for assumptions in model_of(updates).scenarios() {
    is_allowed = before.is_consistent(assumptions)
      and before.scenario(assumptions).facts().count(fact => group.has(fact)) < 2
    expect after.is_consistent(assumptions) == is_allowed
  }
}

type SmallCost = Int where 0 <= it <= 3
type FewFacts = List<Fact> where it.size <= 2

test "the diagnoses are those found by trying everything" (
  updates: Updates,
  unwanted: FewFacts,
  keep: FewFacts,
  prices: List<(Fact, SmallCost)>,
) {
  system = system_of(updates)
  model = model_of(updates)
  wanted = model.assumptions.keys().filter(fact => not unwanted.has(fact))
  var costs = Map<Fact, Cost>()
  for (fact, cost) in prices { costs[fact] = cost }
  expect with_costs(system.diagnoses(wanted, keep, costs))
    == model.diagnoses(wanted, keep, fact => costs.get(fact) else 1)
}
