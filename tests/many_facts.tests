// Systems with too many assumptions to try every combination. Their facts are texts, whose order
// isn't that of their numbers, and there are enough for several to share each signature bit.

import atms { Atms, Inconsistent }
import random { Rng }
import ./checks { expect_derives, first_within }
import ./model { Model }

const assumption_count = 70
const fact_count = 150

fn name(n: Int) -> Text { "fact {n}" }

// A conclusion's antecedents are assumptions or the facts near it, most of which are earlier. So
// derivations are deep, and there are cycles.
fn antecedent_of(conclusion: Int, edit rng: Rng) -> Text {
  if rng.below(3) == 0 { return name(rng.below(assumption_count)) }
  name((conclusion - 8 + rng.below(10)) % fact_count)
}

// The updates arrive in a random order, and the few that are refused are left out of the model.
fn build(edit rng: Rng) -> (Atms<Text>, Model<Text>) {
  var system = Atms<Text>.new(work_limit: 20_000), model = Model<Text> {}
  var turns = List.filled_by(assumption_count + 153, n => n)
  rng.shuffle(edit turns)
  for turn in turns {
    if turn < assumption_count {
      _ = system.assume(name(turn)) catch _ { continue }
      model.assumptions.add(name(turn))
    } else if turn < assumption_count + 10 {
      facts = List.filled_by(3, _ => name(rng.below(fact_count)))
      _ = system.contradict(facts) catch _ { continue }
      model.contradictions.push(facts)
    } else if turn >= assumption_count + 150 {
      facts = List.filled_by(4, _ => name(rng.below(fact_count)))
      _ = system.at_most_one(facts) catch _ { continue }
      model.at_most_one(facts)
    } else {
      conclusion = assumption_count - 10 + turn % (fact_count - assumption_count + 10)
      antecedents = List.filled_by(1 + rng.below(2), _ => antecedent_of(conclusion, edit rng))
      _ = system.justify(antecedents, name(conclusion)) catch _ { continue }
      model.justify(antecedents, name(conclusion))
    }
  }

  (system, model)
}

// Returns one of the sets, with a few more assumptions.
fn scenario_around(sets: [List<Text>], model: Model<Text>, edit rng: Rng) -> List<Text> {
  extras = model.assumptions.keys().filter(_ => rng.below(4) == 0)
  if rng.choice(sets) is some(set) { extras + set } else { extras }
}

fn expect_listed_once_in_order(sets: [List<Text>]) {
  for set in sets { expect set == Set.of(set).keys().sorted() }
  expect sets == Set.of(sets).keys().sorted_by(set => (set.size, set))
}

test "a large system's sets are sorted, and none is listed twice" (seed: u64) {
  var rng = random.new(seed)
  (system, _) = build(edit rng)
  expect_listed_once_in_order(system.conflicts())
  for n in 0..fact_count { expect_listed_once_in_order(system.label(name(n))) }
}

test "a large system answers and explains as reasoning forward does" (seed: u64) {
  var rng = random.new(seed)
  (system, model) = build(edit rng)
  for _ in 0..4 {
    goal = name(assumption_count + rng.below(fact_count - assumption_count))
    assumptions = scenario_around(system.label(goal), model, edit rng)
    expect system.is_consistent(assumptions) == model.is_consistent(assumptions)
    if not model.is_consistent(assumptions) { continue }

    scenario = system.scenario(assumptions)
    known = model.consequences(assumptions)
    expect scenario.facts() == known.keys().sorted()
    for n in 0..fact_count {
      fact = name(n)
      expect scenario.holds(fact) == known.has(fact)
      if known.has(fact) {
        support = try first_within(system.label(fact), assumptions)
        expect_derives(model, try scenario.explain(fact), support, [fact])
      } else {
        expect scenario.explain(fact) is none
      }
    }
  }
}

test "a large system names and explains the first conflict in a scenario" (seed: u64) {
  var rng = random.new(seed)
  (system, model) = build(edit rng)
  conflicts = system.conflicts()
  for _ in 0..4 {
    assumptions = scenario_around(conflicts, model, edit rng)
    if model.is_consistent(assumptions) { continue }

    conflict = try first_within(conflicts, assumptions)
    expect system.scenario(assumptions) fails Inconsistent { conflict }
    found = try system.explain_conflict(assumptions)
    expect model.contradictions.any(facts => Set.of(facts) == Set.of(found.facts))
    expect_derives(model, found.steps, conflict, found.facts)
  }
}
