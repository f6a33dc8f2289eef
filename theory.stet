// What a system has been told, in the user's own facts, and what follows from that. It's only for
// claims, and knows nothing of how the engine works.

// The antecedents together imply the conclusion. If that's none, they can't all be true.
pub spec data Statement<Fact> { antecedents: [Fact], conclusion: Fact? }

// The arguments of every update that was accepted.
pub spec data Theory<Fact> { assumptions: [Fact], statements: [Statement<Fact>] }

pub spec fn Theory.empty() -> Theory<Fact> { Theory { assumptions: [], statements: [] } }

pub spec fn Theory.assuming(self, fact: Fact) -> Theory<Fact> {
  Theory { ..self, assumptions: @assumptions + [fact] }
}

pub spec fn Theory.stating(self, antecedents: [Fact], conclusion: Fact?) -> Theory<Fact> {
  Theory { ..self, statements: @statements + [Statement { antecedents, conclusion }] }
}
