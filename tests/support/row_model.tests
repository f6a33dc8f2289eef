// A slow model of the diagnoses for a row of linked groups, which has too many assumptions to try
// every combination. A chain is a row of groups of one.

import atms { Cost }

// At most one option of each group is true, and each link is a contradiction between an option of
// one group and one of the next.
pub data Row { groups: List<List<Int>>, links: List<(Int, Int)>, costs: Map<Int, Cost> }

// What to give up in the groups so far, and what that leaves of the last two.
data Plan { cost: Int, give_up: List<Int>, before: Int?, last: Int? }

fn Plan.rank(self) -> (Int, Int, List<Int>) { (@cost, @give_up.size, @give_up) }

// Finds the first diagnoses in one pass along the row. Plans that end alike can go on alike, so
// only the best few of those matter.
pub fn Row.diagnoses(self, most: Size) -> List<(List<Int>, Int)> {
  var plans: List<Plan> = [Plan { cost: 0, give_up: [], before: none, last: none }]
  for at in 0..=@groups.size {
    var counts = Map<(Int?, Int?), Int>()
    longer = plans.flat_map(plan => @ways_on(plan, at)).sorted_by(plan => plan.rank())
    plans.clear()
    for plan in longer {
      ending = (if plan.last is none { plan.before } else { none }, plan.last)
      counts.increment(ending)
      if counts[ending] <= most { plans.push(plan) }
    }
  }

  plans.first_items(most).map(plan => (plan.give_up, plan.cost))
}

// A plan leaves one option of the next group, or none if the links rule out all of them.
fn Row.ways_on(self, plan: Plan, at: Size) -> List<Plan> {
  options: List<Int> = @groups.get(at) else []
  var plans = List<Plan>()
  for kept in options.map(option => some(option)) + [none] {
    is_wasteful = at > 0 and plan.last is none and @groups[at - 1].any(option => {
      not @clash(plan.before, option) and not @clash(option, kept)
    })

    if is_wasteful or @clash(plan.last, kept) { continue }
    lost = options.filter(option => option != kept)
    plans.push(Plan {
      cost: plan.cost + lost.sum(option => Int(@costs[option])),
      give_up: (plan.give_up + lost).sorted(),
      before: plan.last,
      last: kept,
    })
  }

  plans
}

fn Row.clash(self, earlier: Int?, later: Int?) -> Bool {
  earlier is some(a) and later is some(b) and @links.has((a, b))
}
