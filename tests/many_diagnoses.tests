// Generated systems with more conflicts than the other tests' have, so that there are many
// diagnoses, many ties, and several groups of conflicts that share no assumptions.

import atms { Atms, Cost, Diagnoses, WorkLimitExceeded }
import random { Rng }
import ./model { Model }
import ../test/common { numbers }
import ./helpers { no_limit, shuffled, with_costs }

const assumption_count = 9
const conclusion_count = 3

data Question { model: Model<Int>, wanted: List<Int>, keep: List<Int>, costs: Map<Int, Cost> }

// Returns from 2 to 4 facts, mostly near each other.
fn some_facts(count: Int, edit rng: Rng) -> List<Int> {
  start = rng.below(count)
  [start] + List.filled_by(1 + rng.below(3), _ => (start + 4 + 4 * rng.below(2)) % count)
}

fn question(edit rng: Rng) -> Question {
  fact_count = assumption_count + conclusion_count
  assumptions = numbers(0, assumption_count)
  var model = Model<Int> { assumptions: Set.of(assumptions) }, costs = Map<Int, Cost>()
  for _ in 0..2 + rng.below(5) {
    model.contradictions.push(some_facts(assumption_count + rng.below(2) * 2, edit rng))
  }

  for _ in 0..8 {
    antecedents = List.filled_by(1 + rng.below(3), _ => rng.below(assumption_count + 1))
    model.justify(antecedents, fact_count - 1 - rng.below(conclusion_count + 1))
  }

  for _ in 0..rng.below(9) { costs[rng.below(fact_count)] = rng.below(4) }
  keep = List.filled_by(rng.below(3), _ => fact_count - 1 - rng.below(conclusion_count + 2))
  Question { model, wanted: assumptions.filter(_ => rng.below(12) > 0), keep, costs }
}

// The updates come in a random order, so the facts' numbers aren't in the user's ordering.
fn system_of(model: Model<Int>, edit rng: Rng) -> Atms<Int> {
  var system = Atms<Int>.new(no_limit)
  for facts in shuffled(model.contradictions, edit rng) { system.contradict(facts) }
  for fact in shuffled(model.assumptions.keys(), edit rng) { system.assume(fact) }
  for each in shuffled(model.justifications, edit rng) {
    system.justify(each.antecedents, each.conclusion)
  }

  system
}

test "at most N gives the first N of those found by trying everything" (seed: u64) {
  var rng = random.new(seed)
  Question { model, wanted, keep, costs } = question(edit rng)
  system = system_of(model, edit rng)
  all = model.diagnoses(wanted, keep, fact => costs.get(fact) else 1)
  expect with_costs(system.diagnoses(wanted, keep, costs)) == all
  for most in 0..all.size + 2 {
    expect with_costs(system.diagnoses(wanted, keep, costs, most)) == all.first_items(most)
  }
}

test "the order of the facts, and repeats, change neither the answer nor its steps" (seed: u64) {
  var rng = random.new(seed)
  Question { model, wanted, keep, costs } = question(edit rng)
  system = system_of(model, edit rng)
  wanted_twice = shuffled(wanted + wanted, edit rng)
  keep_twice = shuffled(keep + keep, edit rng)
  expect system.diagnoses(wanted_twice, keep_twice, costs) == system.diagnoses(wanted, keep, costs)
}

test "a question is answered in full at its steps, and refused at any lower limit" (seed: u64) {
  var rng = random.new(seed)
  Question { model, wanted, keep, costs } = question(edit rng)
  var system = system_of(model, edit rng)
  most = 1 + rng.below(8)
  answer = system.diagnoses(wanted, keep, costs, most)
  system.work_limit = answer.steps
  expect system.diagnoses(wanted, keep, costs, most) == answer
  if answer.steps == 0 { return }

  for limit in [0, rng.below(answer.steps), answer.steps - 1] {
    system.work_limit = limit
    expect system.diagnoses(wanted, keep, costs, most) fails WorkLimitExceeded { limit }
  }
}

fn is_greater(a: Int, b: Int) -> Bool { a > b }

test "members and ties go by the ordering that the system was given" {
  var system = Atms<Int>.ordered_by(is_greater, work_limit: 1000)
  for n in 1..=4 { system.assume(n) }
  system.contradict([1, 4])
  system.contradict([2, 3])
  expect system.diagnoses([1, 2, 3, 4]).best.map(each => each.give_up)
    == [[4, 3], [4, 2], [3, 1], [2, 1]]
}
