// Which assumptions to give up, cheapest first.

part of atms

// What it costs to give up one assumption, from 0 to 1,000,000,000.
pub type Cost = priced.Cost

pub type Count = Int where it >= 0

// Some assumptions to give up, in order, and the sum of their costs.
pub data Diagnosis<Fact> { give_up: List<Fact>, cost: Int }

// The diagnoses, best first, and the steps that it took to find them.
pub data Diagnoses<Fact> { best: List<Diagnosis<Fact>>, steps: Int }

// Returns the minimal sets of wanted assumptions to give up, so that the rest are consistent and
// every fact to keep follows from them. An assumption costs 1 unless `costs` says otherwise. The
// cheapest sets come first, equal costs go as a label's sets do, and the list stops after `most`.
// Unlike the other questions, this one comes under the work limit.
pub fn Atms.diagnoses(
  self,
  wanted: [Fact],
  keep: [Fact] = [],
  costs: Map<Fact, Cost> = Map(),
  most: Count = Int.max_value(),
) -> Diagnoses<Fact> fails NotAnAssumption<Fact> | WorkLimitExceeded {
  spec question = Question<Fact> { theory: @theory, wanted, keep, costs }
  claim if succeeds {
    is_answer(question, most, result.best) and result.steps <= @work_limit
  }

  claim (fails NotAnAssumption { .. }) != is_part_of(wanted, @theory.assumptions)
  claim if fails NotAnAssumption { fact } { wanted.has(fact) and not @theory.assumptions.has(fact) }

  assumptions = @assumption_set(wanted)
  if most == 0 { return Diagnoses { best: [], steps: 0 } }
  if keep.any(fact => @numbering.id(fact) is none) {
    proof unknown_fact_is_never_kept(self, question)
    return Diagnoses { best: [], steps: 0 }
  }

  var budget = Work.new(@work_limit)
  kept = FactSet.of(keep.filter_map(fact => @numbering.id(fact)))
  prove @numbering.translates(keep, kept.members)
  @network.beliefs.conflicts.pay_to_list_within(assumptions, edit budget)
  conflicts = @network.beliefs.conflicts.within(assumptions)

  // The suspects are numbered by the user's ordering, so that their numbers can break ties.
  members = members_of(conflicts)
  budget.spend(members.size() * members.size().bit_width())
  names = @facts_in(members)
  suspects = Suspects.new(@numbering.ids_of(names))
  problem = suspects.problem(conflicts, @network.beliefs.labels, assumptions, kept, edit budget)
  prices: List<Cost> = names.map(name => costs.get(name) else 1)
  found = diagnose(problem, prices, most, edit budget)

  budget.spend(found.sum(each => 1 + each.set.size()))
  best = found.map(each => spelled_out(each, names))

  // These come last, or an importer would have to prove them again just to call the search.
  proof problem_is_posed(self, question, assumptions, kept, conflicts, names, suspects, problem)
  proof answer_is_right(question, problem, prices, names, most, found, best)
  Diagnoses { best, steps: budget.used }
}

fn members_of(sets: [FactSet]) -> FactSet {
  claim are_members_of(result.members, sets)

  FactSet.of(sets.flat_map(set => set.members))
}

fn spelled_out<Fact: Key + Copy + Owned>(found: Priced, names: [Fact]) -> Diagnosis<Fact> {
  claim is_spelled_out(names, found, result)

  Diagnosis { give_up: found.set.members.map(suspect => names[suspect]), cost: found.cost }
}

// The rest is only for proofs.

// The list has only diagnoses, with their costs, in order. One is left out only if the list is
// full, and it needn't go before any that's there.
spec fn is_answer<Fact: Key + Copy + Owned>(
  question: Question<Fact>,
  most: Int,
  best: [Diagnosis<Fact>],
) -> Bool {
  best.size <= most
    and (every each in best {
      question.has_diagnosis(each.give_up) and each.cost == question.total(each.give_up)
    })
    and (every j in 0..best.size {
      every i in 0..j { not question.prefers(best[j].give_up, best[i].give_up) }
    })
    and every set: Facts<Fact> {
      if question.has_diagnosis(set.list) { is_not_missed(question, most, best, set.list) }
    }
}

spec fn is_not_missed<Fact: Key + Copy + Owned>(
  question: Question<Fact>,
  most: Int,
  best: [Diagnosis<Fact>],
  set: [Fact],
) -> Bool {
  (any each in best {
    is_part_of(set, each.give_up) and is_part_of(each.give_up, set)
  }) or (best.size == most and every each in best { not question.prefers(set, each.give_up) })
}

spec fn are_members_of(ids: [FactId], sets: [FactSet]) -> Bool {
  (every id in ids {
    any set in sets { set.members.has(id) }
  })
    and every set in sets {
      every id in set.members { ids.has(id) }
    }
}

spec fn is_spelled_out<Fact: Key + Copy + Owned>(
  names: [Fact],
  found: Priced,
  diagnosis: Diagnosis<Fact>,
) -> Bool {
  diagnosis.cost == found.cost
    and diagnosis.give_up.size == found.set.members.size
    and every at, suspect in found.set.members {
      suspect < names.size and diagnosis.give_up[at] == names[suspect]
    }
}

proof fn unknown_fact_is_never_kept<Fact: Key + Copy + Owned>(
  system: Atms<Fact>,
  question: Question<Fact>,
) {
  require question.theory == system.theory,
    any fact in question.keep { system.numbering.id(fact) is none }
  claim every set: Facts<Fact> { not question.has_diagnosis(set.list) } by {
    rest = remaining(question.wanted, set.list)
    same_consequences(
      system.numbering,
      system.network,
      system.theory,
      rest,
      system.numbering.world_of(rest),
    )
  }
}

proof fn problem_is_posed<Fact: Key + Copy + Owned>(
  system: Atms<Fact>,
  question: Question<Fact>,
  wanted: FactSet,
  kept: FactSet,
  conflicts: [FactSet],
  names: [Fact],
  suspects: Suspects,
  problem: Problem,
) {
  require question.theory == system.theory, are_members_of(suspects.ids, conflicts)
  require system.numbering.translates(question.wanted, wanted.members)
  require system.numbering.translates(question.keep, kept.members)
  require every set: FactSet {
    conflicts.has(set) == (system.network.beliefs.conflicts.has(set) and set.is_in(wanted.world()))
  }

  require suspects.poses(problem, conflicts, system.network.beliefs.labels, wanted, kept)
  require system.numbering.matches(names, suspects.ids)
  claim is_posed(question, problem, names)

  numbering = system.numbering
  beliefs = system.network.beliefs
  prove names.size == suspects.ids.size
    and every at, id in suspects.ids { numbering.id(names[at]) == id }
  prove names.all_distinct(fact => fact) and is_part_of(names, question.wanted)
  prove every set: Facts<Fact> { agree_about(question, problem, names, set.list) } by {
    rest = remaining(question.wanted, set.list)
    world = priced.inside(wanted.world(), numbering.world_of(rest))
    prove numbering.agree(rest, world)
    choice = Choice { given_up: numbers_of(names, set.list), rest: world }
    prove suspects.divides(choice)
    prove if is_part_of(set.list, names) { suspects.leaves(choice, wanted) }
    only_those_within_matter(beliefs.conflicts, wanted, conflicts, world)
    labels_decide(system, rest, world, question.keep, kept)
  }
}

proof fn labels_decide<Fact: Key + Copy + Owned>(
  system: Atms<Fact>,
  made: [Fact],
  world: World,
  keep: [Fact],
  kept: FactSet,
) {
  require system.numbering.agree(made, world), system.numbering.translates(keep, kept.members)
  claim system.theory.is_consistent(made) != system.network.beliefs.conflicts.holds_in(world)
  claim if system.theory.is_consistent(made) {
    all_hold(system.network.beliefs.labels, kept.members, world)
      == every fact in keep { system.theory.follows(fact, made) }
  }

  same_consequences(system.numbering, system.network, system.theory, made, world)
}

proof fn spelling_names<Fact: Key + Copy + Owned>(
  names: [Fact],
  found: Priced,
  diagnosis: Diagnosis<Fact>,
) {
  require names.all_distinct(fact => fact), is_spelled_out(names, found, diagnosis)
  claim is_named(names, found.set.world(), diagnosis.give_up)
}

proof fn same_numbers_same_facts<Fact: Key + Copy + Owned>(
  names: [Fact],
  world: World,
  a: [Fact],
  b: [Fact],
) {
  claim if is_named(names, world, a) and is_named(names, world, b) {
    is_part_of(a, b) and is_part_of(b, a)
  }
}

proof fn answer_is_right<Fact: Key + Copy + Owned>(
  question: Question<Fact>,
  problem: Problem,
  prices: [Cost],
  names: [Fact],
  most: Int,
  found: [Priced],
  best: [Diagnosis<Fact>],
) {
  require is_posed(question, problem, names), is_priced(question, prices, names)
  require problem.is_answered_by(found, prices, most), best.size == found.size
  require every at, each in found { is_spelled_out(names, each, best[at]) }
  claim is_answer(question, most, best)

  prove every at, each in best {
    is_named(names, found[at].set.world(), each.give_up)
      and question.has_diagnosis(each.give_up)
      and each.cost == question.total(each.give_up)
  } by {
    // Spelling a set out in the user's facts leaves it a diagnosis, at the same cost.
    spelling_names(names, found[at], each)
    same_diagnoses(question, problem, names, found[at].set.world(), each.give_up)
    same_cost(question, prices, names, found[at].set.world(), each.give_up)
  }

  prove every j in 0..best.size {
    every i in 0..j { not question.prefers(best[j].give_up, best[i].give_up) }
  } by {
    // The question can't prefer a later set, or that would have had the better score.
    same_order(
      question,
      prices,
      names,
      found[j].set.world(),
      best[j].give_up,
      found[i].set.world(),
      best[i].give_up,
    )
  }

  prove every set: Facts<Fact> {
    if question.has_diagnosis(set.list) { is_not_missed(question, most, best, set.list) }
  } by {
    world = numbers_of(names, set.list)
    only_suspects_are_given_up(question, problem, names, set.list)
    same_diagnoses(question, problem, names, world, set.list)
    if found.find_where(each => are_alike(each.set.world(), world)) is some(at) {
      same_numbers_same_facts(names, found[at].set.world(), set.list, best[at].give_up)
    } else {
      // The search left it out, so its score beats none of those that were found.
      prove every at, each in best { not question.prefers(set.list, each.give_up) } by {
        same_order(question, prices, names, world, set.list, found[at].set.world(), each.give_up)
      }
    }
  }
}
