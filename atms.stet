// An assumption-based truth maintenance system. It labels each of your facts with the minimal
// consistent sets of assumptions that support it, and keeps the labels current as justifications
// and contradictions arrive.

pub module

part scenarios, explanations, diagnoses

import ./claims/exclusion { nothing_else_is_ruled_out, two_never_follow }
import ./claims/posing {
  answer_is_right, are_members_of, is_spelled_out, problem_is_posed, unknown_fact_is_never_kept,
}
import ./claims/question { Question, is_answer }
import ./claims/theory { Facts, Statement, Theory, is_part_of }
import ./claims/translation {
  encodes, encodes_assumptions, encodes_rule, rule_is_stated, stored_just_if_stated,
  same_consequences, same_parts, conflict_is_minimal, label_set_is_a_minimal_support,
  only_pairs_are_added, pairs_stored_just_if_stated, with_new_pairs,
}
import ./engine/conflicts { contradiction }
import ./engine/derivation { Inference, derive, has_a_model, is_derivation }
import ./engine/fact_set { FactId, FactSet, any_is_in }
import ./engine/network { Network }
import ./engine/pairs { has_every_pair }
import ./engine/rules { Rule }
import ./engine/work { Work }
import ./numbering { NewFacts, Numbering }
import ./ordering { Ordering }
import ./solver/clusters { diagnose }
import ./solver/priced { Priced }
import ./solver/suspects { Suspects }

// The most steps that one update, or one call of `diagnoses`, may take. A step compares two small
// sets, or reads or copies one member, so the limit bounds both the call's time and the memory that
// it adds, apart from reading its arguments, recognizing a repeat and growing the tables that
// earlier updates have filled.
pub type WorkLimit = work.WorkLimit

// A call that fails with this has changed nothing, and can be tried again with a higher limit.
pub type WorkLimitExceeded = work.WorkLimitExceeded

// A fact needn't be declared. Until something supports it, its label is empty.
pub type Atms<Fact: Key + Copy + Owned> {
  pub work_limit: WorkLimit,
  ordering: Ordering<Fact>,
  numbering: Numbering<Fact>,
  network: Network,
  theory: ProofOnly<Theory<Fact>>,  // The claims on the questions are stated in terms of this.
}
  claim encodes(@numbering, @network, @theory)

// Starts an empty system for facts that have `<`, such as texts, numbers and tuples.
pub fn Atms.new<Fact: Key + Copy + Owned + Ordered>(work_limit: WorkLimit) -> Atms<Fact> {
  Atms<Fact>.ordered_by(is_less<Fact>, work_limit)
}

// Starts an empty system for any facts, such as a variant's cases. Answers are sorted by `before`,
// which has to put one of any two different facts first.
pub fn Atms.ordered_by(take before: fn(Fact, Fact) -> Bool, work_limit: WorkLimit) -> Atms<Fact> {
  claim result.theory == Theory<Fact>.empty() and result.work_limit == work_limit

  Atms {
    work_limit,
    ordering: Ordering { before },
    numbering: Numbering.new(),
    network: Network.new(),
    theory: proof_only(Theory<Fact>.empty()),
  }
}

fn is_less<Fact: Ordered>(a: Fact, b: Fact) -> Bool { a < b }

// Marks a fact as an assumption, which a scenario may include or leave out. Like the other updates,
// it returns the steps that it took, which is 0 if it has been said before.
pub fn Atms.assume(edit self, fact: Fact) -> ignorable Int fails WorkLimitExceeded {
  claim if fails { identical(self, old self) } else { result <= @work_limit }
  claim @work_limit == old @work_limit
  claim if succeeds { @theory == (old @theory).assuming(fact) }
  claim if (old @theory).assumptions.has(fact) {
    succeeds and result == 0 and identical(self, old self)
  }

  var new_facts = NewFacts<Fact>.empty(), budget = Work.new(@work_limit)
  id = @numbering.assign(fact, edit new_facts)
  if @network.assumptions.has(id) { return 0 }

  @network.assume(id, edit budget)
  @numbering.keep(new_facts)
  prove encodes_assumptions(@numbering, old @network.assumptions, @theory.assumptions)
  prove @numbering.id(fact) == id and @network.assumptions.has(id)
  @theory = proof_only(@theory.assuming(fact))
  budget.used
}

// Says that the antecedents together imply the conclusion. With no antecedents, the conclusion is
// true in every scenario.
pub fn Atms.justify(edit self, antecedents: [Fact], conclusion: Fact) -> ignorable Int
    fails WorkLimitExceeded {
  claim if fails { identical(self, old self) } else { result <= @work_limit }
  claim @work_limit == old @work_limit
  claim if succeeds { @theory == (old @theory).stating(antecedents, conclusion) }
  claim if (old @theory).states(antecedents, conclusion) {
    succeeds and result == 0 and identical(self, old self)
  }

  @add_rule(antecedents, conclusion)
}

// Says that these facts can't all be true. They needn't be assumptions.
pub fn Atms.contradict(edit self, facts: [Fact]) -> ignorable Int fails WorkLimitExceeded {
  claim if fails { identical(self, old self) } else { result <= @work_limit }
  claim @work_limit == old @work_limit
  claim if succeeds { @theory == (old @theory).stating(facts, none) }
  claim if (old @theory).states(facts, none) {
    succeeds and result == 0 and identical(self, old self)
  }

  @add_rule(facts, none)
}

// Says that every two different facts among these are contradictory. They needn't be assumptions,
// and none has to be true. It takes no steps if each of those pairs has been given before.
pub fn Atms.at_most_one(edit self, facts: [Fact]) -> ignorable Int fails WorkLimitExceeded {
  claim if fails { identical(self, old self) } else { result <= @work_limit }
  claim @work_limit == old @work_limit
  claim if succeeds {
    @theory.states_every_pair(facts) and @theory.adds_only_pairs(old @theory, facts)
  }

  claim if (old @theory).states_every_pair(facts) {
    succeeds and result == 0 and identical(self, old self)
  }

  // No consistent scenario has two of the facts, and none with fewer is ruled out.
  claim if succeeds {
    every made: Facts<Fact> {
      if @theory.is_consistent(made.list) { not @theory.two_follow(facts, made.list) }
    }
  } by {
    two_never_follow(@theory, facts, made.list)
  }

  claim if succeeds {
    every made: Facts<Fact> {
      if (old @theory).is_consistent(made.list) and not (old @theory).two_follow(facts, made.list) {
        @theory.is_consistent(made.list)
      }
    }
  } by {
    nothing_else_is_ruled_out(old @theory, @theory, facts, made.list)
  }

  var new_facts = NewFacts<Fact>.empty(), budget = Work.new(@work_limit)
  group = @numbered(facts, edit new_facts)
  proof pairs_stored_just_if_stated(@numbering, new_facts, @network, @theory, facts, group)
  if has_every_pair(@network.rules, group) { return 0 }

  @network.at_most_one(group, edit budget)
  @numbering.keep(new_facts)
  prove @numbering.translates(facts, group.members)
  prove encodes_assumptions(@numbering, @network.assumptions, @theory.assumptions)
  proof only_pairs_are_added(@numbering, old @network, @network, @theory, facts, group)
  @theory = proof_only(with_new_pairs(@numbering, @network, @theory))
  proof pairs_stored_just_if_stated(
    @numbering,
    NewFacts<Fact>.empty(),
    @network,
    @theory,
    facts,
    group,
  )
  budget.used
}

// A rule with no conclusion is a contradiction.
fn Atms.add_rule(edit self, antecedents: [Fact], conclusion: Fact?) -> Int {
  claim if fails { identical(self, old self) } else { result <= @work_limit }
  claim @work_limit == old @work_limit
  claim if succeeds { @theory == (old @theory).stating(antecedents, conclusion) }
  claim if (old @theory).states(antecedents, conclusion) {
    succeeds and result == 0 and identical(self, old self)
  }

  var new_facts = NewFacts<Fact>.empty(), budget = Work.new(@work_limit)
  id = if conclusion is some(fact) {
    @numbering.assign(fact, edit new_facts)
  } else {
    contradiction
  }

  rule = Rule { antecedents: @numbered(antecedents, edit new_facts), conclusion: id }
  proof stored_just_if_stated(
    @numbering, new_facts, @network, @theory, rule, antecedents, conclusion,
  )
  if @network.rules.has(rule) { return 0 }

  spec added = rule
  @network.add_rule(rule, edit budget)
  @numbering.keep(new_facts)
  prove @numbering.translates(antecedents, added.antecedents.members)

  // The rule that was stored is the one that was given.
  prove encodes_rule(@numbering, added, Statement<Fact> { antecedents, conclusion })
  prove encodes_assumptions(@numbering, @network.assumptions, @theory.assumptions)

  @theory = proof_only(@theory.stating(antecedents, conclusion))
  budget.used
}

// Returns the numbers of an update's facts. New ones are numbered in the user's ordering, so the
// order they're given in leaves no trace.
fn Atms.numbered(self, facts: [Fact], edit new: NewFacts<Fact>) -> FactSet {
  var sorted = copy facts
  @ordering.sort_facts(edit sorted)
  FactSet.of(@numbering.assign_all(sorted, edit new))
}

// Returns the minimal consistent sets of assumptions that support a fact. That's `[]` if there are
// none, and `[[]]` if it needs no assumptions. Each set is sorted, and the smallest come first.
pub fn Atms.label(self, fact: Fact) -> List<List<Fact>> {
  claim every set in result { @theory.is_minimal_support(set, fact) }
  claim every made: Facts<Fact> {
    if @theory.supports(made.list, fact) {
      any set in result { is_part_of(set, made.list) }
    }
  }

  prove every made: Facts<Fact> {
    if @theory.supports(made.list, fact) {
      @numbering.id(fact) is some(id)
        and @network.beliefs.labels.get(id).holds_in(@numbering.world_of(made.list))
    }
  } by {
    same_consequences(@numbering, @network, @theory, made.list, @numbering.world_of(made.list))
  }

  id = @numbering.id(fact) else return []
  sets = @network.beliefs.labels.get(id).sets
  lists = @listed(sets)
  prove every list in lists {
    every set in sets {
      if @numbering.translates(list, set.members) { @theory.is_minimal_support(list, fact) }
    }
  } by {
    label_set_is_a_minimal_support(@numbering, @network, @theory, fact, id, list, set)
  }

  lists
}

// Returns the minimal sets of assumptions that lead to a contradiction, sorted as a label is.
pub fn Atms.conflicts(self) -> List<List<Fact>> {
  claim every set in result { @theory.is_minimal_conflict(set) }
  claim every made: Facts<Fact> {
    if not @theory.is_consistent(made.list) {
      any set in result { is_part_of(set, made.list) }
    }
  }

  sets = @network.beliefs.conflicts.list()
  prove every made: Facts<Fact> {
    if not @theory.is_consistent(made.list) { any_is_in(sets, @numbering.world_of(made.list)) }
  } by {
    same_consequences(@numbering, @network, @theory, made.list, @numbering.world_of(made.list))
  }

  lists = @listed(sets)
  prove every list in lists {
    every set in sets {
      if @numbering.translates(list, set.members) { @theory.is_minimal_conflict(list) }
    }
  } by {
    conflict_is_minimal(@numbering, @network, @theory, list, set)
  }

  lists
}

fn Atms.listed(self, sets: [FactSet]) -> List<List<Fact>> {
  claim every list in result {
    any set in sets { @numbering.translates(list, set.members) }
  }

  claim every made: Facts<Fact> {
    if any_is_in(sets, @numbering.world_of(made.list)) {
      any list in result { is_part_of(list, made.list) }
    }
  }

  var lists = sets.map(set => @facts_in(set))
  spec unsorted = lists
  prove every made: Facts<Fact> {
    every at, set in sets {
      set.is_in(@numbering.world_of(made.list)) == is_part_of(unsorted[at], made.list)
    }
  } by {
    // A scenario contains a list of facts just when it contains their numbers.
    same_parts(@numbering, unsorted[at], set, made.list)
  }

  @ordering.sort_sets(edit lists)
  lists
}

fn Atms.facts_in(self, set: FactSet) -> List<Fact> {
  claim @numbering.translates(result, set.members) and result.all_distinct(fact => fact)

  @sorted_facts(set.members)
}

fn Atms.sorted_facts(self, ids: [FactId]) -> List<Fact> {
  claim @numbering.translates(result, ids)
  claim if ids.all_distinct(id => id) { result.all_distinct(fact => fact) }

  var facts: List<Fact> = ids.map(id => @numbering.fact(id))
  @ordering.sort_facts(edit facts)
  facts
}
