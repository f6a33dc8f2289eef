// How a question, in the user's facts, corresponds to a problem, in numbered suspects. It's only
// for proofs. `names` has each suspect's fact.

import ../atms { Diagnosis }
import ../engine/conflicts { only_those_within_matter }
import ../engine/fact_set { FactId, FactSet, World }
import ../engine/network { Network }
import ../numbering { Numbering }
import ../solver/priced {
  Cost, Priced, are_alike, inside, is_within, part_is_no_worse, score, score_of_list,
}
import ../solver/problem { Problem, hits_all, is_only_loss, spares_all }
import ../solver/suspects { Choice, Suspects, all_hold }
import ./question { Question, is_answer, is_not_missed }
import ./theory { Facts, Theory, is_part_of, remaining }
import ./translation { encodes, same_consequences }

// The suspects among some facts.
spec fn numbers_of<Fact: Key + Copy + Owned>(names: [Fact], set: [Fact]) -> World {
  claim every at, name in names { result.has(at) == set.has(name) }
  claim every at in result.facts { 0 <= at < names.size }

  World { facts: range_list(0, names.size).filter(at => set.has(names[at])) }
}

// The world has the numbers of these facts, which are all different suspects.
spec fn is_named<Fact: Key + Copy + Owned>(names: [Fact], world: World, set: [Fact]) -> Bool {
  set.all_distinct(fact => fact)
    and is_part_of(set, names)
    and are_alike(world, numbers_of(names, set))
}

spec fn agree_about<Fact: Key + Copy + Owned>(
  question: Question<Fact>,
  problem: Problem,
  names: [Fact],
  set: [Fact],
) -> Bool {
  world = numbers_of(names, set)
  hits_all(world, problem.conflicts)
      == question.theory.is_consistent(remaining(question.wanted, set))
    and if is_part_of(set, names) and hits_all(world, problem.conflicts) {
      spares_all(world, problem.goals)
        == question.theory.is_remedy(set, question.wanted, question.keep)
    }
}

pub spec fn is_posed<Fact: Key + Copy + Owned>(
  question: Question<Fact>,
  problem: Problem,
  names: [Fact],
) -> Bool {
  names.all_distinct(fact => fact)
    and is_part_of(names, question.wanted)
    and every set: Facts<Fact> { agree_about(question, problem, names, set.list) }
}

// The suspects have the question's costs.
pub spec fn is_priced<Fact: Key + Copy + Owned>(
  question: Question<Fact>,
  prices: [Cost],
  names: [Fact],
) -> Bool {
  names.all_distinct(fact => fact)
    and prices.size == names.size
    and (every at, name in names { prices[at] == question.cost_of(name) })
}

pub spec fn are_members_of(ids: [FactId], sets: [FactSet]) -> Bool {
  (every id in ids {
    any set in sets { set.members.has(id) }
  })
    and every set in sets {
      every id in set.members { ids.has(id) }
    }
}

pub spec fn is_spelled_out<Fact: Key + Copy + Owned>(
  names: [Fact],
  found: Priced,
  diagnosis: Diagnosis<Fact>,
) -> Bool {
  diagnosis.cost == found.cost
    and diagnosis.give_up.size == found.set.members.size
    and every at, suspect in found.set.members {
      suspect < names.size and diagnosis.give_up[at] == names[suspect]
    }
}

proof fn they_agree<Fact: Key + Copy + Owned>(
  question: Question<Fact>,
  problem: Problem,
  names: [Fact],
  set: Facts<Fact>,
) {
  require is_posed(question, problem, names)
  claim agree_about(question, problem, names, set.list)
}

proof fn only_suspects_are_given_up<Fact: Key + Copy + Owned>(
  question: Question<Fact>,
  problem: Problem,
  names: [Fact],
  set: [Fact],
) {
  require is_posed(question, problem, names), question.has_diagnosis(set)
  claim is_part_of(set, names)

  part = Facts<Fact> { list: remaining(set, remaining(set, names)) }
  they_agree(question, problem, names, Facts<Fact> { list: set })
  they_agree(question, problem, names, part)
  prove is_within(numbers_of(names, set), numbers_of(names, part.list))
  prove hits_all(numbers_of(names, part.list), problem.conflicts)
  prove is_part_of(remaining(question.wanted, set), remaining(question.wanted, part.list))
  prove question.theory.is_remedy(part.list, question.wanted, question.keep)
}

proof fn each_member_is_needed<Fact: Key + Copy + Owned>(
  question: Question<Fact>,
  problem: Problem,
  names: [Fact],
  set: [Fact],
  suspect: Int,
) {
  require is_posed(question, problem, names),
    question.has_diagnosis(set),
    is_part_of(set, names),
    numbers_of(names, set).has(suspect)
  claim any conflict in problem.conflicts {
    is_only_loss(suspect, conflict, numbers_of(names, set))
  }

  part = Facts<Fact> { list: remaining(set, [names[suspect]]) }
  they_agree(question, problem, names, Facts<Fact> { list: set })
  they_agree(question, problem, names, part)
  smaller = numbers_of(names, part.list)
  prove is_within(smaller, numbers_of(names, set))
  prove spares_all(smaller, problem.goals)
  prove not hits_all(smaller, problem.conflicts)
  prove every other in numbers_of(names, set).facts { other == suspect or smaller.has(other) }
}

proof fn same_diagnoses<Fact: Key + Copy + Owned>(
  question: Question<Fact>,
  problem: Problem,
  names: [Fact],
  world: World,
  set: [Fact],
) {
  require is_posed(question, problem, names), is_named(names, world, set)
  claim question.has_diagnosis(set) == problem.is_diagnosis(world)

  numbers = numbers_of(names, set)
  alike_in_every_way(problem, world, numbers)
  if question.has_diagnosis(set) {
    prove every suspect in numbers.facts {
      any conflict in problem.conflicts { is_only_loss(suspect, conflict, numbers) }
    } by {
      each_member_is_needed(question, problem, names, set, suspect)
    }
  }

  if problem.is_diagnosis(numbers) {
    prove every part: Facts<Fact> {
      if is_part_of(part.list, set)
          and question.theory.is_remedy(part.list, question.wanted, question.keep) {
        is_part_of(set, part.list)
      }
    } by {
      they_agree(question, problem, names, part)
      prove is_within(numbers_of(names, part.list), numbers)
      prove is_within(numbers, numbers_of(names, part.list))
    }
  }
}

proof fn alike_in_every_way(problem: Problem, a: World, b: World) {
  require are_alike(a, b)
  claim problem.is_diagnosis(a) == problem.is_diagnosis(b)
}

proof fn same_cost<Fact: Key + Copy + Owned>(
  question: Question<Fact>,
  prices: [Cost],
  names: [Fact],
  world: World,
  set: [Fact],
) {
  require is_priced(question, prices, names), is_named(names, world, set)
  claim score(prices, world).cost == question.total(set) and score(prices, world).size == set.size

  list = set.map(fact => Int(names.find(fact) else 0))
  prove every at, fact in set { 0 <= list[at] < names.size and names[list[at]] == fact }
  prove are_alike(numbers_of(names, set), World { facts: list })
  score_of_list(prices, list)
  part_is_no_worse(prices, world, World { facts: list })
  part_is_no_worse(prices, World { facts: list }, world)
}

proof fn same_order<Fact: Key + Copy + Owned>(
  question: Question<Fact>,
  prices: [Cost],
  names: [Fact],
  a: World,
  first: [Fact],
  b: World,
  second: [Fact],
) {
  require is_priced(question, prices, names), is_named(names, a, first), is_named(names, b, second)
  claim if question.prefers(first, second) { score(prices, a).beats(score(prices, b)) }

  same_cost(question, prices, names, a, first)

  // So both scores have the question's cost and size.
  same_cost(question, prices, names, b, second)
}

pub proof fn unknown_fact_is_never_kept<Fact: Key + Copy + Owned>(
  numbering: Numbering<Fact>,
  network: Network,
  question: Question<Fact>,
) {
  require encodes(numbering, network, question.theory),
    any fact in question.keep { numbering.id(fact) is none }
  claim every set: Facts<Fact> { not question.has_diagnosis(set.list) } by {
    rest = remaining(question.wanted, set.list)
    same_consequences(numbering, network, question.theory, rest, numbering.world_of(rest))
  }
}

pub proof fn problem_is_posed<Fact: Key + Copy + Owned>(
  numbering: Numbering<Fact>,
  network: Network,
  question: Question<Fact>,
  wanted: FactSet,
  kept: FactSet,
  conflicts: [FactSet],
  names: [Fact],
  suspects: Suspects,
  problem: Problem,
) {
  require encodes(numbering, network, question.theory), are_members_of(suspects.ids, conflicts)
  require numbering.translates(question.wanted, wanted.members)
  require numbering.translates(question.keep, kept.members)
  require every set: FactSet {
    conflicts.has(set) == (network.beliefs.conflicts.has(set) and set.is_in(wanted.world()))
  }

  require suspects.poses(problem, conflicts, network.beliefs.labels, wanted, kept)
  require numbering.matches(names, suspects.ids)
  claim is_posed(question, problem, names)

  beliefs = network.beliefs
  prove names.size == suspects.ids.size
    and every at, id in suspects.ids { numbering.id(names[at]) == id }
  prove names.all_distinct(fact => fact) and is_part_of(names, question.wanted)
  prove every set: Facts<Fact> { agree_about(question, problem, names, set.list) } by {
    rest = remaining(question.wanted, set.list)
    world = inside(wanted.world(), numbering.world_of(rest))
    prove numbering.agree(rest, world)
    choice = Choice { given_up: numbers_of(names, set.list), rest: world }
    prove suspects.divides(choice)
    prove if is_part_of(set.list, names) { suspects.leaves(choice, wanted) }
    only_those_within_matter(beliefs.conflicts, wanted, conflicts, world)
    labels_decide(numbering, network, question.theory, rest, world, question.keep, kept)
  }
}

proof fn labels_decide<Fact: Key + Copy + Owned>(
  numbering: Numbering<Fact>,
  network: Network,
  theory: Theory<Fact>,
  made: [Fact],
  world: World,
  keep: [Fact],
  kept: FactSet,
) {
  require encodes(numbering, network, theory)
  require numbering.agree(made, world), numbering.translates(keep, kept.members)
  claim theory.is_consistent(made) != network.beliefs.conflicts.holds_in(world)
  claim if theory.is_consistent(made) {
    all_hold(network.beliefs.labels, kept.members, world)
      == every fact in keep { theory.follows(fact, made) }
  }

  same_consequences(numbering, network, theory, made, world)
}

proof fn spelling_names<Fact: Key + Copy + Owned>(
  names: [Fact],
  found: Priced,
  diagnosis: Diagnosis<Fact>,
) {
  require names.all_distinct(fact => fact), is_spelled_out(names, found, diagnosis)
  claim is_named(names, found.set.world(), diagnosis.give_up)
}

proof fn same_numbers_same_facts<Fact: Key + Copy + Owned>(
  names: [Fact],
  world: World,
  a: [Fact],
  b: [Fact],
) {
  claim if is_named(names, world, a) and is_named(names, world, b) {
    is_part_of(a, b) and is_part_of(b, a)
  }
}

pub proof fn answer_is_right<Fact: Key + Copy + Owned>(
  question: Question<Fact>,
  problem: Problem,
  prices: [Cost],
  names: [Fact],
  most: Int,
  found: [Priced],
  best: [Diagnosis<Fact>],
) {
  require is_posed(question, problem, names), is_priced(question, prices, names)
  require problem.is_answered_by(found, prices, most), best.size == found.size
  require every at, each in found { is_spelled_out(names, each, best[at]) }
  claim is_answer(question, most, best)

  prove every at, each in best {
    is_named(names, found[at].set.world(), each.give_up)
      and question.has_diagnosis(each.give_up)
      and each.cost == question.total(each.give_up)
  } by {
    // Spelling a set out in the user's facts leaves it a diagnosis, at the same cost.
    spelling_names(names, found[at], each)
    same_cost(question, prices, names, found[at].set.world(), each.give_up)
  }

  prove every j in 0..best.size {
    every i in 0..j { not question.prefers(best[j].give_up, best[i].give_up) }
  } by {
    // The question can't prefer a later set, or that would have had the better score.
    same_order(
      question,
      prices,
      names,
      found[j].set.world(),
      best[j].give_up,
      found[i].set.world(),
      best[i].give_up,
    )
  }

  prove every set: Facts<Fact> {
    if question.has_diagnosis(set.list) { is_not_missed(question, most, best, set.list) }
  } by {
    world = numbers_of(names, set.list)
    only_suspects_are_given_up(question, problem, names, set.list)
    same_diagnoses(question, problem, names, world, set.list)
    if found.find_where(each => are_alike(each.set.world(), world)) is some(at) {
      same_numbers_same_facts(names, found[at].set.world(), set.list, best[at].give_up)
    } else {
      // The search left it out, so its score beats none of those that were found.
      prove every at, each in best { not question.prefers(set.list, each.give_up) } by {
        same_order(question, prices, names, world, set.list, found[at].set.world(), each.give_up)
      }
    }
  }
}
