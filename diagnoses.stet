// Which assumptions to give up, cheapest first.

part of atms

// What it costs to give up one assumption, from 0 to 1,000,000,000.
pub type Cost = priced.Cost

pub type Count = Int where it >= 0

// Some assumptions to give up, in order, and the sum of their costs.
pub data Diagnosis<Fact> { give_up: List<Fact>, cost: Int }

// The diagnoses, best first, and the steps that it took to find them.
pub data Diagnoses<Fact> { best: List<Diagnosis<Fact>>, steps: Int }

// Returns the minimal sets of wanted assumptions to give up, so that the rest are consistent and
// every fact to keep follows from them. An assumption costs 1 unless `costs` says otherwise. The
// cheapest sets come first, equal costs go as a label's sets do, and the list stops after `most`.
// Unlike the other questions, this one comes under the work limit.
pub fn Atms.diagnoses(
  self,
  wanted: [Fact],
  keep: [Fact] = [],
  costs: Map<Fact, Cost> = Map(),
  most: Count = Int.max_value(),
) -> Diagnoses<Fact> fails NotAnAssumption<Fact> | WorkLimitExceeded {
  spec question = Question<Fact> { theory: @theory, wanted, keep, costs }
  claim if succeeds {
    is_answer(question, most, result.best) and result.steps <= @work_limit
  }

  claim (fails NotAnAssumption { .. }) != is_part_of(wanted, @theory.assumptions)
  claim if fails NotAnAssumption { fact } { wanted.has(fact) and not @theory.assumptions.has(fact) }

  assumptions = @assumption_set(wanted)
  if most == 0 { return Diagnoses { best: [], steps: 0 } }
  if keep.any(fact => @numbering.id(fact) is none) {
    proof unknown_fact_is_never_kept(@numbering, @network, question)
    return Diagnoses { best: [], steps: 0 }
  }

  var budget = Work.new(@work_limit)
  kept = FactSet.of(keep.filter_map(fact => @numbering.id(fact)))
  prove @numbering.translates(keep, kept.members)
  @network.beliefs.conflicts.pay_to_list_within(assumptions, edit budget)
  conflicts = @network.beliefs.conflicts.within(assumptions)

  // The suspects are numbered by the user's ordering, so that their numbers can break ties.
  members = members_of(conflicts)
  budget.spend(members.size() * members.size().bit_width())
  names = @facts_in(members)
  suspects = Suspects.new(@numbering.ids_of(names))
  problem = suspects.problem(conflicts, @network.beliefs.labels, assumptions, kept, edit budget)
  prices: List<Cost> = names.map(name => costs.get(name) else 1)
  found = diagnose(problem, prices, most, edit budget)

  budget.spend(found.sum(each => 1 + each.set.size()))
  best = found.map(each => spelled_out(each, names))

  // These come last, or an importer would have to prove them again just to call the search.
  proof problem_is_posed(
    @numbering, @network, question, assumptions, kept, conflicts, names, suspects, problem,
  )
  proof answer_is_right(question, problem, prices, names, most, found, best)
  Diagnoses { best, steps: budget.used }
}

fn members_of(sets: [FactSet]) -> FactSet {
  claim are_members_of(result.members, sets)

  FactSet.of(sets.flat_map(set => set.members))
}

fn spelled_out<Fact: Key + Copy + Owned>(found: Priced, names: [Fact]) -> Diagnosis<Fact> {
  claim is_spelled_out(names, found, result)

  Diagnosis { give_up: found.set.members.map(suspect => names[suspect]), cost: found.cost }
}
