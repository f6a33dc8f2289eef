// A call that needs more steps than the limit is refused, and changes nothing.

import atms { Atms, NotAnAssumption, WorkLimitExceeded }
import random
import ./support/examples { add_choices, colours }
import ./support/helpers { assuming }
import ./support/model { Fact, Model, Update, Updates, record }
import ./support/questions { Question, draw_question, shuffled_system }
import ./support/small_systems {
  Percent, apply, expect_agrees, expect_same_answers, model_of, system_of,
}

test "a justification whose label would be exponential is refused" {
  var system = Atms<Text>.new(work_limit: 100_000)
  choices = add_choices(edit system, 60)
  expect system.justify(choices, "all") fails WorkLimitExceeded { limit: 100_000 }
  expect system.contradict(choices) fails WorkLimitExceeded { limit: 100_000 }
  expect system.label("all") == [] and system.conflicts() == []

  system.justify(choices[..5], "all")
  expect system.label("all").size == 32
}

test "a refused assumption can be made later, with a higher limit" {
  var system = Atms<Text>.new(work_limit: 1000)
  system.justify(add_choices(edit system, 7) + ["go"], "all")
  system.justify(["go"], "started")
  expect system.assume("go") fails WorkLimitExceeded { limit: 1000 }
  expect system.label("go") == [] and system.label("started") == []
  expect system.scenario(["go"]) fails NotAnAssumption { fact: "go" }

  system.work_limit = 1_000_000
  system.assume("go")
  expect system.label("all").size == 128 and system.label("started") == [["go"]]
}

test "removing inconsistent sets counts as work too" {
  var system = Atms<Text>.new(work_limit: 200)
  system.assume("a")
  for n in 0..500 { system.justify(["a"], "fact {n}") }
  expect system.contradict(["a"]) fails WorkLimitExceeded { limit: 200 }
  expect system.label("fact 499") == [["a"]]
}

test "a refusal names the limit" {
  expect "{WorkLimitExceeded { limit: 5 }}" == "the call needs more than the work limit of 5 steps"
}

test "an update and a question are refused in the same words" {
  var system = Atms<Text>.new(work_limit: 1000), texts = List<Text>()
  system.assume("a")
  system.work_limit = 0
  _ = system.assume("b") catch e { texts.push("{e}") }
  _ = system.diagnoses(["a"]) catch e { texts.push("{e}") }
  expect texts == List.filled(2, Text("the call needs more than the work limit of 0 steps"))
}

// Whether earlier updates have given all that this one does, whatever the order of its facts.
fn is_repeat(earlier: [Update], update: Update) -> Bool {
  (given, new) = (model_of(earlier), model_of([update]))
  given.assumptions.has_all(new.assumptions)
    and new.justifications.all(rule => given.justifications.any(other => {
      other.conclusion == rule.conclusion and Set.of(other.antecedents) == Set.of(rule.antecedents)
    }))
    and new.contradictions.all(facts => {
      given.contradictions.any(other => Set.of(other) == Set.of(facts))
    })
}

test "an update is refused exactly if it needs more than the limit, and then changes nothing" (
  earlier: Updates,
  update: Update,
  share: Percent,
) {
  original = system_of(earlier)
  var accepted = copy original, system = copy original
  needed = apply(edit accepted, update)

  // No limit is too low for a repeat.
  expect (needed == 0) == is_repeat(earlier, update)
  if not is_repeat(earlier, update) {
    limit = (needed - 1) * share / 100
    system.work_limit = limit
    expect apply(edit system, update) fails WorkLimitExceeded { limit }
    expect_same_answers(system, original)
  }

  system.work_limit = needed
  expect apply(edit system, update) == needed
  expect_same_answers(system, accepted)
}

test "refused updates leave no trace in later answers" (updates: Updates, limit: Percent) {
  var system = Atms<Fact>.new(limit), model = Model<Fact> {}
  for update in updates {
    _ = apply(edit system, update) catch _ { continue }
    record(edit model, update)
  }

  expect_agrees(system, model)
}

test "a refused group keeps none of its pairs or facts, wherever it's stopped" {
  group: List<Text> = colours + ["new"]
  var accepted = assuming(colours)
  needed = accepted.at_most_one(group)
  for limit in 0..needed {
    var car = assuming(colours)
    car.work_limit = limit
    expect car.at_most_one(group) fails WorkLimitExceeded { limit }
    expect car.conflicts() == [] and car.diagnoses(colours, keep: ["new"]).steps == 0

    car.work_limit = needed
    expect car.at_most_one(group) == needed
  }
}

test "a question is answered in full at its steps, and refused at any lower limit" (seed: u64) {
  var rng = random.new(seed)
  Question { model, wanted, keep, costs } = draw_question(edit rng)
  var system = shuffled_system(model, edit rng)
  most = 1 + rng.below(8)
  answer = system.diagnoses(wanted, keep, costs, most)
  system.work_limit = answer.steps
  expect system.diagnoses(wanted, keep, costs, most) == answer
  if answer.steps == 0 { return }

  for limit in [0, rng.below(answer.steps), answer.steps - 1] {
    system.work_limit = limit
    expect system.diagnoses(wanted, keep, costs, most) fails WorkLimitExceeded { limit }
  }
}
