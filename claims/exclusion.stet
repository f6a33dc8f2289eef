// What a theory's pairs mean for its scenarios. It's only for proofs.

import ./theory { Facts, Theory }

pub proof fn two_never_follow<Fact: Equal>(theory: Theory<Fact>, facts: [Fact], made: [Fact]) {
  require theory.states_every_pair(facts)
  claim if theory.is_consistent(made) { not theory.two_follow(facts, made) }
}

// No later update takes a pair away, so `two_never_follow` applies from then on.
pub proof fn pairs_last<Fact: Equal>(
  theory: Theory<Fact>,
  facts: [Fact],
  later: Theory<Fact>,
  others: [Fact],
  fact: Fact,
  conclusion: Fact?,
) {
  require theory.states_every_pair(facts)
  claim theory.assuming(fact).states_every_pair(facts)
  claim theory.stating(others, conclusion).states_every_pair(facts)
  claim if later.adds_only_pairs(theory, others) { later.states_every_pair(facts) }
}

pub proof fn nothing_else_is_ruled_out<Fact: Equal>(
  before: Theory<Fact>,
  after: Theory<Fact>,
  facts: [Fact],
  made: [Fact],
) {
  require after.adds_only_pairs(before, facts)
  claim if before.is_consistent(made) and not before.two_follow(facts, made) {
    after.is_consistent(made)
  }

  // What follows is a model itself, and it has at most one of the facts.
  prove every model: Facts<Fact> {
    if before.is_model(model, made) and not before.two_follow(facts, made) {
      after.is_model(smallest_model(before, made, model), made)
    }
  }
}

spec fn smallest_model<Fact: Equal>(
  theory: Theory<Fact>,
  made: [Fact],
  model: Facts<Fact>,
) -> Facts<Fact> {
  claim if theory.is_model(model, made) {
    every fact: Fact { result.list.has(fact) == theory.follows(fact, made) }
  }

  Facts { list: model.list.filter(fact => theory.follows(fact, made)) }
}
