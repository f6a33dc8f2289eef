// The order of the updates changes no label or conflict. The order of the facts within a call
// changes nothing at all, then or later.

import atms { Atms, NotAnAssumption, Step }
import random
import ../test/common { numbers }
import ./support/helpers { assuming, no_limit, shuffled }
import ./support/model { Fact, Update, Updates, all_facts }
import ./support/questions { Question, draw_question, shuffled_system }
import ./support/small_systems {
  Percent, apply, expect_same_answers, model_of, reworded, system_of,
}

test "the order of the updates makes no difference" (updates: Updates, seed: u64) {
  var shuffled: List<Update> = copy updates, rng = random.new(seed)
  rng.shuffle(edit shuffled)
  expect_same_answers(system_of(updates), system_of(shuffled))
}

// Returns the steps that each update took, or none if it was refused.
fn steps_of_each(edit system: Atms<Fact>, updates: [Update]) -> List<Int?> {
  updates.map(update => some(apply(edit system, update)) catch _ { none })
}

test "the order of an update's facts changes no steps or explanation, then or later" (
  updates: Updates,
  limit: Percent,
) {
  var given = Atms<Fact>.new(each(limit, no_limit)), other = copy given
  expect steps_of_each(edit other, updates.map(update => reworded(update)))
    == steps_of_each(edit given, updates)

  (given.work_limit, other.work_limit) = (no_limit, no_limit)
  expect_same_answers(given, other)
  for assumptions in model_of(updates).scenarios() {
    conflict = given.explain_conflict(assumptions) catch NotAnAssumption(_) { continue }
    expect other.explain_conflict(assumptions) == conflict
    expect other.diagnoses(assumptions) == given.diagnoses(assumptions)
    if conflict is not none { continue }

    for fact in all_facts() {
      expect other.scenario(assumptions).explain(fact) == given.scenario(assumptions).explain(fact)
    }
  }
}

fn steps_of_each_call(antecedents: [Int]) -> List<Int> {
  var system = Atms<Int>.new(work_limit: 10_000_000)
  var steps: List<Int> = [system.justify(antecedents, -1)]
  for n in 0..=5000 { steps.push(system.assume(n)) }
  for n in 1..=5000 { steps.push(system.contradict([0, n])) }
  for n in 10_001..=13_000 { steps.push(system.justify([10_000], n)) }
  steps.push(system.justify([0], 10_000))
  expect system.label(13_000) == [[0]]
  steps
}

test "reversing a justification's antecedents changes no later call's steps" {
  set_time_limit(120s)
  expect steps_of_each_call(numbers(0, 5001).reversed()) == steps_of_each_call(numbers(0, 5001))
}

fn explanation(antecedents: [Text]) -> List<Step<Text>>? {
  var system = Atms<Text>.new(work_limit: 10_000_000)
  system.justify(antecedents, "goal")
  system.assume("a")
  system.assume("b")
  system.justify(["a"], "x")
  system.justify(["b"], "x")
  system.scenario(["a", "b"]).explain("goal")
}

test "every order of a justification's antecedents gives the same explanation" {
  order = each("abx", "axb", "bax", "bxa", "xab", "xba")
  expect try explanation(order.char_list().map(fact => "{fact}"))
    == try explanation(["a", "b", "x"])
}

test "the order of new facts doesn't even change the order of an explanation's steps" {
  var system = assuming<Text>([])
  system.at_most_one(each(["a", "b"], ["b", "a"], ["b", "a", "b"]))
  system.assume("a")
  system.assume("b")
  expect (try system.explain_conflict(["a", "b"])).steps.map(step => step.fact) == ["a", "b"]
}

test "the order of the facts, and repeats, change neither the answer nor its steps" (seed: u64) {
  var rng = random.new(seed)
  Question { model, wanted, keep, costs } = draw_question(edit rng)
  system = shuffled_system(model, edit rng)
  wanted_twice = shuffled(wanted + wanted, edit rng)
  keep_twice = shuffled(keep + keep, edit rng)
  expect system.diagnoses(wanted_twice, keep_twice, costs) == system.diagnoses(wanted, keep, costs)
}
