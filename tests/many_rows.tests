// Generated rows of linked groups, which have to be answered whatever their costs, their facts'
// names and the order of their updates. A chain is a row of groups of one.

import atms { Atms, Cost }
import random { Rng }
import ../test/common { numbers }
import ./helpers { assuming, shuffled, with_costs }

// At most one option of each group is true, and each link is a contradiction between an option of
// one group and one of the next.
data Row { groups: List<List<Int>>, links: List<(Int, Int)>, costs: Map<Int, Cost> }

// What to give up in the groups so far, and what that leaves of the last two.
data Plan { cost: Int, give_up: List<Int>, before: Int?, last: Int? }

fn Plan.rank(self) -> (Int, Int, List<Int>) { (@cost, @give_up.size, @give_up) }

// Finds the first diagnoses in one pass along the row. Plans that end alike can go on alike, so
// only the best few of those matter.
fn Row.diagnoses(self, most: Size) -> List<(List<Int>, Int)> {
  var plans: List<Plan> = [Plan { cost: 0, give_up: [], before: none, last: none }]
  for at in 0..=@groups.size {
    var counts = Map<(Int?, Int?), Int>()
    longer = plans.flat_map(plan => @ways_on(plan, at)).sorted_by(plan => plan.rank())
    plans.clear()
    for plan in longer {
      ending = (if plan.last is none { plan.before } else { none }, plan.last)
      counts.increment(ending)
      if counts[ending] <= most { plans.push(plan) }
    }
  }

  plans.first_items(most).map(plan => (plan.give_up, plan.cost))
}

// A plan leaves one option of the next group, or none if the links rule out all of them.
fn Row.ways_on(self, plan: Plan, at: Size) -> List<Plan> {
  options: List<Int> = @groups.get(at) else []
  var plans = List<Plan>()
  for kept in options.map(option => some(option)) + [none] {
    is_wasteful = at > 0 and plan.last is none and @groups[at - 1].any(option => {
      not @clash(plan.before, option) and not @clash(option, kept)
    })

    if is_wasteful or @clash(plan.last, kept) { continue }
    lost = options.filter(option => option != kept)
    plans.push(Plan {
      cost: plan.cost + lost.sum(option => Int(@costs[option])),
      give_up: (plan.give_up + lost).sorted(),
      before: plan.last,
      last: kept,
    })
  }

  plans
}

fn Row.clash(self, earlier: Int?, later: Int?) -> Bool {
  earlier is some(a) and later is some(b) and @links.has((a, b))
}

// Equal costs leave it all to the ties. With free or lopsided ones, a great many sets that give up
// something needlessly are cheaper than the second diagnosis.
type Pricing = equal | small | some_free | lopsided | any_size

fn Pricing.draw(self, edit rng: Rng) -> Cost {
  match self {
    :equal => 1
    :small => 1 + rng.below(3)
    :some_free => rng.below(2)
    :lopsided => [0, 1, 1000, 1_000_000_000][rng.below(4)]
    :any_size => rng.below(1_000_000_001)
  }
}

table Shape | count: Size | narrowest: Size | widest: Size {
  chain     | 100         | 1               | 1
  tens      | 7           | 10              | 10
  threes    | 18          | 3               | 3
  mixed     | 24          | 1               | 5
}

fn draw_row(shape: Shape, pricing: Pricing, edit rng: Rng) -> Row {
  var names = shuffled(numbers(0, shape.count * shape.widest), edit rng)
  var groups = List<List<Int>>(), links = List<(Int, Int)>(), costs = Map<Int, Cost>()
  for _ in 0..shape.count {
    width = shape.narrowest + rng.below(shape.widest - shape.narrowest + 1)
    group = names.split_off(names.size - width)
    for option in group { costs[option] = pricing.draw(edit rng) }
    if groups.last() is some(last) { links.push((last[rng.below(last.size)], group[0])) }
    groups.push(group)
  }

  Row { groups, links, costs }
}

fn system_of(row: Row, edit rng: Rng) -> Atms<Int> {
  var system = assuming(shuffled(row.costs.keys(), edit rng))
  exclusions = row.groups + row.links.map(((a, b)) => List<Int>() + [a, b])
  for facts in shuffled(exclusions, edit rng) { system.at_most_one(facts) }
  system
}

type Few = Int where 1 <= it <= 4

test "a row's first few diagnoses fit the limit, and are those that one pass finds" (
  shape: Shape,
  pricing: Pricing,
  most: Few,
  seed: u64,
) {
  set_time_limit(120s)
  var rng = random.new(seed)
  row = draw_row(shape, pricing, edit rng)
  found = system_of(row, edit rng).diagnoses(row.costs.keys(), costs: row.costs, most: most)
  expect with_costs(found) == row.diagnoses(most)
}
