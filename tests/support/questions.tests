// Generated questions about systems with more conflicts than the others have, so that there are
// many diagnoses, many ties, and several clusters of conflicts that share no assumptions.

import atms { Atms, Cost }
import random { Rng }
import ../../test/common { numbers }
import ./helpers { no_limit, shuffled }
import ./model { Model }

const assumption_count = 9
const conclusion_count = 3

pub data Question { model: Model<Int>, wanted: List<Int>, keep: List<Int>, costs: Map<Int, Cost> }

// Returns from 2 to 4 facts, mostly near each other.
fn some_facts(count: Int, edit rng: Rng) -> List<Int> {
  start = rng.below(count)
  [start] + List.filled_by(1 + rng.below(3), _ => (start + 4 + 4 * rng.below(2)) % count)
}

pub fn draw_question(edit rng: Rng) -> Question {
  fact_count = assumption_count + conclusion_count
  assumptions = numbers(0, assumption_count)
  var model = Model<Int> { assumptions: Set.of(assumptions) }, costs = Map<Int, Cost>()
  for _ in 0..2 + rng.below(5) {
    model.contradictions.push(some_facts(assumption_count + rng.below(2) * 2, edit rng))
  }

  for _ in 0..8 {
    antecedents = List.filled_by(1 + rng.below(3), _ => rng.below(assumption_count + 1))
    model.justify(antecedents, fact_count - 1 - rng.below(conclusion_count + 1))
  }

  for _ in 0..rng.below(9) { costs[rng.below(fact_count)] = rng.below(4) }
  keep = List.filled_by(rng.below(3), _ => fact_count - 1 - rng.below(conclusion_count + 2))
  Question { model, wanted: assumptions.filter(_ => rng.below(12) > 0), keep, costs }
}

// The updates come in a random order, so the facts' numbers aren't in the user's ordering.
pub fn shuffled_system(model: Model<Int>, edit rng: Rng) -> Atms<Int> {
  var system = Atms<Int>.new(no_limit)
  for facts in shuffled(model.contradictions, edit rng) { system.contradict(facts) }
  for fact in shuffled(model.assumptions.keys(), edit rng) { system.assume(fact) }
  for each in shuffled(model.justifications, edit rng) {
    system.justify(each.antecedents, each.conclusion)
  }

  system
}
