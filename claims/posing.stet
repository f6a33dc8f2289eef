// How a question, in the user's facts, corresponds to a problem, in numbered suspects. It's only
// for proofs. `names` has each suspect's fact.

import ../engine/fact_set { World }
import ../solver/priced {
  Cost, Suspect, are_alike, is_within, part_is_no_worse, score, score_of_list,
}
import ../solver/problem { Problem, hits_all, is_only_loss, needs_all, spares_all }
import ./question { Question }
import ./theory { Facts, is_part_of, remaining }

// The suspects among some facts.
pub spec fn numbers_of<Fact: Key + Copy + Owned>(names: [Fact], set: [Fact]) -> World {
  claim every at, name in names { result.has(at) == set.has(name) }
  claim every at in result.facts { 0 <= at < names.size }

  World { facts: range_list(0, names.size).filter(at => set.has(names[at])) }
}

// The world has the numbers of these facts, which are all different suspects.
pub spec fn is_named<Fact: Key + Copy + Owned>(names: [Fact], world: World, set: [Fact]) -> Bool {
  set.all_distinct(fact => fact)
    and is_part_of(set, names)
    and are_alike(world, numbers_of(names, set))
}

pub spec fn agree_about<Fact: Key + Copy + Owned>(
  question: Question<Fact>,
  problem: Problem,
  names: [Fact],
  set: [Fact],
) -> Bool {
  world = numbers_of(names, set)
  hits_all(world, problem.conflicts)
      == question.theory.is_consistent(remaining(question.wanted, set))
    and if is_part_of(set, names) and hits_all(world, problem.conflicts) {
      spares_all(world, problem.goals)
        == question.theory.is_remedy(set, question.wanted, question.keep)
    }
}

pub spec fn is_posed<Fact: Key + Copy + Owned>(
  question: Question<Fact>,
  problem: Problem,
  names: [Fact],
) -> Bool {
  names.all_distinct(fact => fact)
    and is_part_of(names, question.wanted)
    and every set: Facts<Fact> { agree_about(question, problem, names, set.list) }
}

// The suspects have the question's costs.
pub spec fn is_priced<Fact: Key + Copy + Owned>(
  question: Question<Fact>,
  prices: [Cost],
  names: [Fact],
) -> Bool {
  names.all_distinct(fact => fact)
    and prices.size == names.size
    and (every at, name in names { prices[at] == question.cost_of(name) })
}

proof fn they_agree<Fact: Key + Copy + Owned>(
  question: Question<Fact>,
  problem: Problem,
  names: [Fact],
  set: Facts<Fact>,
) {
  require is_posed(question, problem, names)
  claim agree_about(question, problem, names, set.list)
}

pub proof fn only_suspects_are_given_up<Fact: Key + Copy + Owned>(
  question: Question<Fact>,
  problem: Problem,
  names: [Fact],
  set: [Fact],
) {
  require is_posed(question, problem, names), question.has_diagnosis(set)
  claim is_part_of(set, names)

  part = Facts<Fact> { list: remaining(set, remaining(set, names)) }
  they_agree(question, problem, names, Facts<Fact> { list: set })
  they_agree(question, problem, names, part)
  prove is_within(numbers_of(names, set), numbers_of(names, part.list))
  prove hits_all(numbers_of(names, part.list), problem.conflicts)
  prove is_part_of(remaining(question.wanted, set), remaining(question.wanted, part.list))
  prove question.theory.is_remedy(part.list, question.wanted, question.keep)
}

proof fn each_member_is_needed<Fact: Key + Copy + Owned>(
  question: Question<Fact>,
  problem: Problem,
  names: [Fact],
  set: [Fact],
  suspect: Int,
) {
  require is_posed(question, problem, names),
    question.has_diagnosis(set),
    is_part_of(set, names),
    numbers_of(names, set).has(suspect)
  claim any conflict in problem.conflicts {
    is_only_loss(suspect, conflict, numbers_of(names, set))
  }

  part = Facts<Fact> { list: remaining(set, [names[suspect]]) }
  they_agree(question, problem, names, Facts<Fact> { list: set })
  they_agree(question, problem, names, part)
  smaller = numbers_of(names, part.list)
  prove is_within(smaller, numbers_of(names, set))
  prove spares_all(smaller, problem.goals)
  prove not hits_all(smaller, problem.conflicts)
  prove every other in numbers_of(names, set).facts { other == suspect or smaller.has(other) }
}

pub proof fn same_diagnoses<Fact: Key + Copy + Owned>(
  question: Question<Fact>,
  problem: Problem,
  names: [Fact],
  world: World,
  set: [Fact],
) {
  require is_posed(question, problem, names), is_named(names, world, set)
  claim question.has_diagnosis(set) == problem.is_diagnosis(world)

  numbers = numbers_of(names, set)
  alike_in_every_way(problem, world, numbers)
  if question.has_diagnosis(set) {
    prove every suspect in numbers.facts {
      any conflict in problem.conflicts { is_only_loss(suspect, conflict, numbers) }
    } by {
      each_member_is_needed(question, problem, names, set, suspect)
    }
  }

  if problem.is_diagnosis(numbers) {
    prove every part: Facts<Fact> {
      if is_part_of(part.list, set)
          and question.theory.is_remedy(part.list, question.wanted, question.keep) {
        is_part_of(set, part.list)
      }
    } by {
      they_agree(question, problem, names, part)
      prove is_within(numbers_of(names, part.list), numbers)
      prove is_within(numbers, numbers_of(names, part.list))
    }
  }
}

proof fn alike_in_every_way(problem: Problem, a: World, b: World) {
  require are_alike(a, b)
  claim problem.is_diagnosis(a) == problem.is_diagnosis(b)
}

pub proof fn same_cost<Fact: Key + Copy + Owned>(
  question: Question<Fact>,
  prices: [Cost],
  names: [Fact],
  world: World,
  set: [Fact],
) {
  require is_priced(question, prices, names), is_named(names, world, set)
  claim score(prices, world).cost == question.total(set) and score(prices, world).size == set.size

  list = set.map(fact => Int(names.find(fact) else 0))
  prove every at, fact in set { 0 <= list[at] < names.size and names[list[at]] == fact }
  prove are_alike(numbers_of(names, set), World { facts: list })
  score_of_list(prices, list)
  part_is_no_worse(prices, world, World { facts: list })
  part_is_no_worse(prices, World { facts: list }, world)
}

pub proof fn same_order<Fact: Key + Copy + Owned>(
  question: Question<Fact>,
  prices: [Cost],
  names: [Fact],
  a: World,
  first: [Fact],
  b: World,
  second: [Fact],
) {
  require is_priced(question, prices, names), is_named(names, a, first), is_named(names, b, second)
  claim if question.prefers(first, second) { score(prices, a).beats(score(prices, b)) }

  same_cost(question, prices, names, a, first)

  // So both scores have the question's cost and size.
  same_cost(question, prices, names, b, second)
}
