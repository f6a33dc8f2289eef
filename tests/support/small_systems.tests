// Runs generated updates through the package and the model. The facts are few enough for the model
// to try every combination.

import atms { Atms }
import ./helpers { no_limit }
import ./model { Fact, Group, Model, Update, all_facts, record }

pub fn apply(edit system: Atms<Fact>, update: Update) -> ignorable Int {
  match update {
    :assume(fact) => system.assume(fact)
    :state(fact) => system.justify([], fact)
    :imply(a, fact) => system.justify([a], fact)
    :imply_by_two(a, b, fact) => system.justify([a, b], fact)
    :imply_by_three(a, b, c, fact) => system.justify([a, b, c], fact)
    :contradict_two(a, b) => system.contradict([a, b])
    :contradict_three(a, b, c) => system.contradict([a, b, c])
    :at_most_one(facts) => system.at_most_one(facts)
  }
}

pub fn system_of(updates: [Update]) -> Atms<Fact> {
  var system = Atms<Fact>.new(no_limit)
  for update in updates { apply(edit system, update) }
  system
}

pub fn model_of(updates: [Update]) -> Model<Fact> {
  var model = Model<Fact> {}
  for update in updates { record(edit model, update) }
  model
}

pub fn expect_agrees(system: Atms<Fact>, model: Model<Fact>) {
  for fact in all_facts() { expect system.label(fact) == model.label(fact) }
  expect system.conflicts() == model.conflicts()
}

pub fn expect_same_answers(first: Atms<Fact>, second: Atms<Fact>) {
  for fact in all_facts() { expect first.label(fact) == second.label(fact) }
  expect first.conflicts() == second.conflicts()
}

// Says the same thing, with its facts in another order or one of them twice.
pub fn reworded(update: Update) -> Update {
  match update {
    :imply(a, fact) => :imply_by_two(a, a, fact)
    :imply_by_two(a, b, fact) => :imply_by_three(b, a, b, fact)
    :imply_by_three(a, b, c, fact) => :imply_by_three(c, a, b, fact)
    :contradict_two(a, b) => :contradict_three(b, a, b)
    :contradict_three(a, b, c) => :contradict_three(c, a, b)
    :at_most_one(facts) => :at_most_one(Group(facts.reversed()))
    :assume(_) | :state(_) => update
  }
}

pub type Percent = Int where 0 <= it <= 100
