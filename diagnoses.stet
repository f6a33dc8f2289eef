// Which assumptions to give up, cheapest first.

part of atms

// What it costs to give up one assumption, from 0 to 1,000,000,000.
pub type Cost = priced.Cost

pub type Count = Int where it >= 0

// Some assumptions to give up, in order, and the sum of their costs.
pub data Diagnosis<Fact> { give_up: List<Fact>, cost: Int }

// The diagnoses, best first, and the steps that it took to find them.
pub data Diagnoses<Fact> { best: List<Diagnosis<Fact>>, steps: Int }

// Returns the minimal sets of wanted assumptions to give up, so that the rest are consistent and
// every fact to keep follows from them. An assumption costs 1 unless `costs` says otherwise. The
// cheapest sets come first, equal costs go as a label's sets do, and the list stops after `most`.
// Unlike the other questions, this one comes under the work limit.
pub fn Atms.diagnoses(
  self,
  wanted: [Fact],
  keep: [Fact] = [],
  costs: Map<Fact, Cost> = Map(),
  most: Count = Int.max_value(),
) -> Diagnoses<Fact> fails NotAnAssumption<Fact> | WorkLimitExceeded {
  assumptions = @assumption_set(wanted)
  if most == 0 or keep.any(fact => @numbering.id(fact) is none) {
    return Diagnoses { best: [], steps: 0 }
  }

  var budget = Work.new(@work_limit)
  kept = FactSet.of(keep.filter_map(fact => @numbering.id(fact)))
  conflicts = @conflicts_among(assumptions, edit budget)
  suspects = @suspects_in(conflicts, edit budget)
  problem = suspects.problem(conflicts, @network.beliefs.labels, assumptions, kept, edit budget)
  prices: List<Cost> = suspects.ids.map(id => costs.get(@numbering.fact(id)) else 1)
  found = diagnose(problem, prices, most, edit budget)

  budget.spend(found.sum(each => 1 + each.set.size()))
  Diagnoses { best: found.map(each => @diagnosis_of(each, suspects)), steps: budget.used }
}

fn Atms.conflicts_among(self, assumptions: FactSet, edit budget: Work) -> List<FactSet> {
  @network.beliefs.conflicts.pay_to_list_within(assumptions, edit budget)
  @network.beliefs.conflicts.within(assumptions)
}

// Numbers the members of some conflicts by the user's ordering.
fn Atms.suspects_in(self, conflicts: [FactSet], edit budget: Work) -> Suspects {
  var ids = copy FactSet.of(conflicts.flat_map(conflict => conflict.members)).members
  budget.spend(ids.size * ids.size.bit_width())
  ids.sort_with((a, b) => @ordering.before(@numbering.fact(a), @numbering.fact(b)))
  Suspects.new(ids)
}

fn Atms.diagnosis_of(self, found: Priced, suspects: Suspects) -> Diagnosis<Fact> {
  give_up: List<Fact> = found.set.members.map(suspect => @numbering.fact(suspects.ids[suspect]))
  Diagnosis { give_up, cost: found.cost }
}
