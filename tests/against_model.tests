// Runs generated updates through the package and the model, and compares every answer.

import atms { Atms }
import random
import ./model { Fact, Model, Update, Updates, all_facts }

fn apply(edit system: Atms<Fact>, update: Update) {
  match update {
    :assume(fact) => system.assume(fact)
    :state(fact) => system.justify([], fact)
    :imply(a, fact) => system.justify([a], fact)
    :imply_by_two(a, b, fact) => system.justify([a, b], fact)
    :imply_by_three(a, b, c, fact) => system.justify([a, b, c], fact)
    :contradict_two(a, b) => system.contradict([a, b])
    :contradict_three(a, b, c) => system.contradict([a, b, c])
  }
}

fn system_of(updates: [Update]) -> Atms<Fact> {
  var system = Atms<Fact>.new()
  for update in updates { apply(edit system, update) }
  system
}

test "after each update, the labels are those found by trying everything" (updates: Updates) {
  var system = Atms<Fact>.new(), model = Model {}
  for update in updates {
    apply(edit system, update)
    model.apply(update)
    for fact in all_facts() { expect system.label(fact) == model.label(fact) }
    expect system.conflicts() == model.conflicts()
  }
}

test "the order of the updates makes no difference" (updates: Updates, seed: u64) {
  var shuffled: List<Update> = copy updates, rng = random.new(seed)
  rng.shuffle(edit shuffled)
  (first, second) = (system_of(updates), system_of(shuffled))
  for fact in all_facts() { expect first.label(fact) == second.label(fact) }
  expect first.conflicts() == second.conflicts()
}
