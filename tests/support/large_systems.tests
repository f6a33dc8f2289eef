// Systems with too many assumptions to try every combination. Their facts are texts, whose order
// isn't that of their numbers, and there are enough for several to share each signature bit.

import atms { Atms }
import random { Rng }
import ../../test/common { numbers }
import ./helpers { shuffled }
import ./model { Model }

const assumption_count = 70
const fact_count = 150

const contradiction_count = 10
const group_count = 3

// The last few assumptions are conclusions too.
const first_conclusion = assumption_count - 10

// Each conclusion has a justification, and this many of the earliest and latest have a second.
const early_twice_count = 40
const late_twice_count = 10

type Update = assume(Int) | contradict | justify(Int) | at_most_one

fn fact_named(n: Int) -> Text { "fact {n}" }

pub fn large_system_facts() -> List<Text> { numbers(0, fact_count).map(n => fact_named(n)) }

pub fn draw_non_assumption(edit rng: Rng) -> Text {
  fact_named(assumption_count + rng.below(fact_count - assumption_count))
}

fn draw_facts(count: Size, edit rng: Rng) -> List<Text> {
  List.filled_by(count, _ => fact_named(rng.below(fact_count)))
}

// A conclusion's antecedents are assumptions or the facts near it, most of which are earlier. So
// derivations are deep, and there are cycles.
fn antecedent_of(conclusion: Int, edit rng: Rng) -> Text {
  if rng.below(3) == 0 { return fact_named(rng.below(assumption_count)) }
  fact_named((conclusion - 8 + rng.below(10)) % fact_count)
}

fn planned_updates() -> List<Update> {
  once = numbers(first_conclusion, fact_count - first_conclusion)
  conclusions = once.last_items(late_twice_count) + once + once.first_items(early_twice_count)
  numbers(0, assumption_count).map(n => Update.assume(n))
    + List.filled(contradiction_count, Update.contradict)
    + conclusions.map(n => Update.justify(n))
    + List.filled(group_count, Update.at_most_one)
}

// The updates arrive in a random order, and the few that are refused are left out of the model.
pub fn large_system(edit rng: Rng) -> (Atms<Text>, Model<Text>) {
  var system = Atms<Text>.new(work_limit: 20_000), model = Model<Text> {}
  for update in shuffled(planned_updates(), edit rng) {
    match update {
      :assume(n) => {
        _ = system.assume(fact_named(n)) catch _ { continue }
        model.assumptions.add(fact_named(n))
      }
      :contradict => {
        facts = draw_facts(3, edit rng)
        _ = system.contradict(facts) catch _ { continue }
        model.contradictions.push(facts)
      }
      :justify(conclusion) => {
        antecedents = List.filled_by(1 + rng.below(2), _ => antecedent_of(conclusion, edit rng))
        _ = system.justify(antecedents, fact_named(conclusion)) catch _ { continue }
        model.justify(antecedents, fact_named(conclusion))
      }
      :at_most_one => {
        facts = draw_facts(4, edit rng)
        _ = system.at_most_one(facts) catch _ { continue }
        model.at_most_one(facts)
      }
    }
  }

  (system, model)
}

// Returns one of the sets, with a few more assumptions.
pub fn scenario_around(sets: [List<Text>], model: Model<Text>, edit rng: Rng) -> List<Text> {
  extras = model.assumptions.keys().filter(_ => rng.below(4) == 0)
  if rng.choice(sets) is some(set) { extras + set } else { extras }
}
