// Generated rows of linked groups, which have to be answered whatever their costs, their facts'
// names and the order of their updates. A chain is a row of groups of one.

import atms { Atms, Cost }
import random { Rng }
import ../test/common { numbers }
import ./support/helpers { assuming, shuffled, with_costs }
import ./support/row_model { Row }

// Equal costs leave it all to the ties. With free or lopsided ones, a great many sets that give up
// something needlessly are cheaper than the second diagnosis.
type Pricing = equal | small | some_free | lopsided | any_size

fn Pricing.draw(self, edit rng: Rng) -> Cost {
  match self {
    :equal => 1
    :small => 1 + rng.below(3)
    :some_free => rng.below(2)
    :lopsided => [0, 1, 1000, 1_000_000_000][rng.below(4)]
    :any_size => rng.below(1_000_000_001)
  }
}

table Shape | count: Size | narrowest: Size | widest: Size {
  chain     | 100         | 1               | 1
  tens      | 7           | 10              | 10
  threes    | 18          | 3               | 3
  mixed     | 24          | 1               | 5
}

fn draw_row(shape: Shape, pricing: Pricing, edit rng: Rng) -> Row {
  var names = shuffled(numbers(0, shape.count * shape.widest), edit rng)
  var groups = List<List<Int>>(), links = List<(Int, Int)>(), costs = Map<Int, Cost>()
  for _ in 0..shape.count {
    width = shape.narrowest + rng.below(shape.widest - shape.narrowest + 1)
    group = names.split_off(names.size - width)
    for option in group { costs[option] = pricing.draw(edit rng) }
    if groups.last() is some(last) { links.push((last[rng.below(last.size)], group[0])) }
    groups.push(group)
  }

  Row { groups, links, costs }
}

fn system_of(row: Row, edit rng: Rng) -> Atms<Int> {
  var system = assuming(shuffled(row.costs.keys(), edit rng))
  exclusions = row.groups + row.links.map(((a, b)) => List<Int>() + [a, b])
  for facts in shuffled(exclusions, edit rng) { system.at_most_one(facts) }
  system
}

type Few = Int where 1 <= it <= 4

test "a row's first few diagnoses fit the limit, and are those that one pass finds" (
  shape: Shape,
  pricing: Pricing,
  most: Few,
  seed: u64,
) {
  set_time_limit(120s)
  var rng = random.new(seed)
  row = draw_row(shape, pricing, edit rng)
  found = system_of(row, edit rng).diagnoses(row.costs.keys(), costs: row.costs, most: most)
  expect with_costs(found) == row.diagnoses(most)
}
