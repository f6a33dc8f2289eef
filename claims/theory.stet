// What a system has been told, in the user's own facts, and what follows from that. It's only for
// claims, and knows nothing of how the engine works.

// The antecedents together imply the conclusion. If that's none, they can't all be true.
pub spec data Statement<Fact> { antecedents: [Fact], conclusion: Fact? }

// The arguments of every update that was accepted, apart from repeats.
pub spec data Theory<Fact> { assumptions: [Fact], statements: [Statement<Fact>] }

pub spec fn Theory.empty() -> Theory<Fact> { Theory { assumptions: [], statements: [] } }

pub spec fn Theory.assuming<Fact: Equal>(self, fact: Fact) -> Theory<Fact> {
  if @assumptions.has(fact) { return self }
  Theory { ..self, assumptions: @assumptions + [fact] }
}

pub spec fn Theory.stating<Fact: Equal>(
  self,
  antecedents: [Fact],
  conclusion: Fact?,
) -> Theory<Fact> {
  if @states(antecedents, conclusion) { return self }
  Theory { ..self, statements: @statements + [Statement { antecedents, conclusion }] }
}

// Any collection of facts.
pub spec data Facts<Fact> { list: [Fact] }

pub spec fn is_part_of<Fact: Equal>(part: [Fact], whole: [Fact]) -> Bool {
  every fact in part { whole.has(fact) }
}

// Whether an update said this, with these antecedents in some order.
pub spec fn Theory.states<Fact: Equal>(self, antecedents: [Fact], conclusion: Fact?) -> Bool {
  any statement in @statements {
    statement.conclusion == conclusion
      and is_part_of(antecedents, statement.antecedents)
      and is_part_of(statement.antecedents, antecedents)
  }
}

// Whether every two different facts among these have been given as a contradiction.
pub spec fn Theory.states_every_pair<Fact: Equal>(self, facts: [Fact]) -> Bool {
  every a in facts {
    every b in facts { a == b or @states([a, b], none) }
  }
}

// Whether all that's new since `before` is contradictions of two different facts among these.
pub spec fn Theory.adds_only_pairs<Fact: Equal>(self, before: Theory<Fact>, facts: [Fact]) -> Bool {
  @assumptions == before.assumptions
    and before.statements.size <= @statements.size
    and (every at, statement in before.statements { @statements[at] == statement })
    and every at in before.statements.size..@statements.size { @statements[at].is_pair_of(facts) }
}

pub spec fn Statement.is_pair_of<Fact: Equal>(self, facts: [Fact]) -> Bool {
  @conclusion is none and any a in facts {
    any b in facts {
      a != b and is_part_of([a, b], @antecedents) and is_part_of(@antecedents, [a, b])
    }
  }
}

// Whether a model has the assumptions that are made, and obeys every statement.
pub spec fn Theory.is_model<Fact: Equal>(self, model: Facts<Fact>, made: [Fact]) -> Bool {
  (every fact in made {
    if @assumptions.has(fact) { model.list.has(fact) }
  }) and every statement in @statements { statement.is_true_of(model.list) }
}

pub spec fn Statement.is_true_of<Fact: Equal>(self, facts: [Fact]) -> Bool {
  if is_part_of(@antecedents, facts) { @conclusion is some(fact) and facts.has(fact) }
}

pub spec fn Theory.is_consistent<Fact: Equal>(self, made: [Fact]) -> Bool {
  any model: Facts<Fact> { @is_model(model, made) }
}

// Whether a fact is in every model. Reasoning forward builds the smallest one.
pub spec fn Theory.follows<Fact: Equal>(self, fact: Fact, made: [Fact]) -> Bool {
  every model: Facts<Fact> {
    if @is_model(model, made) { model.list.has(fact) }
  }
}

pub spec fn Theory.supports<Fact: Equal>(self, made: [Fact], fact: Fact) -> Bool {
  @is_consistent(made) and @follows(fact, made)
}

// Whether two different facts among these both follow.
pub spec fn Theory.two_follow<Fact: Equal>(self, facts: [Fact], made: [Fact]) -> Bool {
  any a in facts {
    any b in facts { a != b and @follows(a, made) and @follows(b, made) }
  }
}

pub spec fn Theory.is_minimal_support<Fact: Equal>(self, set: [Fact], fact: Fact) -> Bool {
  @supports(set, fact) and every part: Facts<Fact> {
    if is_part_of(part.list, set) and @follows(fact, part.list) { is_part_of(set, part.list) }
  }
}

pub spec fn Theory.is_minimal_conflict<Fact: Equal>(self, set: [Fact]) -> Bool {
  not @is_consistent(set) and every part: Facts<Fact> {
    if is_part_of(part.list, set) and not @is_consistent(part.list) { is_part_of(set, part.list) }
  }
}

pub spec fn remaining<Fact: Equal>(wanted: [Fact], given_up: [Fact]) -> [Fact] {
  claim every fact: Fact {
    result.has(fact) == (wanted.has(fact) and not given_up.has(fact))
  }

  wanted.filter(fact => not given_up.has(fact))
}

// Without these, the wanted assumptions are consistent, and every fact to keep follows from them.
pub spec fn Theory.is_remedy<Fact: Equal>(
  self,
  given_up: [Fact],
  wanted: [Fact],
  keep: [Fact],
) -> Bool {
  rest = remaining(wanted, given_up)
  @is_consistent(rest) and every fact in keep { @follows(fact, rest) }
}

pub spec fn Theory.is_diagnosis<Fact: Equal>(
  self,
  set: [Fact],
  wanted: [Fact],
  keep: [Fact],
) -> Bool {
  is_part_of(set, wanted) and @is_remedy(set, wanted, keep) and every part: Facts<Fact> {
    if is_part_of(part.list, set) and @is_remedy(part.list, wanted, keep) {
      is_part_of(set, part.list)
    }
  }
}
