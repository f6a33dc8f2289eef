// Questions that have far too many diagnoses to list, and still have to fit the limit.

import atms { Atms, Cost, WorkLimitExceeded }
import random { Rng }
import ../test/common { numbers }
import ./support/helpers { assuming, shuffled, with_costs }
import ./support/row_model { Row }

// The numbers from 1 are assumptions, and each run of `width` of them is a conflict.
fn runs(count: Size, width: Size) -> Atms<Int> {
  var system = assuming(numbers(1, count * width))
  for run in 0..count {
    system.contradict(numbers(1, width).map(n => run * width + n))
  }

  system
}

test "the best 3 of 2^40 diagnoses fit the limit, and all of them don't" {
  set_time_limit(120s)
  system = runs(40, 2)
  odd = List.filled_by(38, n => 2 * n + 1)
  answer = system.diagnoses(numbers(1, 80), most: 3)
  expect answer.best.map(each => each.give_up) == [odd + [77, 79], odd + [77, 80], odd + [78, 79]]
  expect answer.best.all(each => each.cost == 40)
  expect system.diagnoses(numbers(1, 80)) fails WorkLimitExceeded { limit: 10_000_000 }
  expect system.diagnoses(numbers(1, 80), most: 3) == answer
}

test "the best 3 of 30^8 diagnoses take just the steps that the answer says" {
  var system = runs(8, 30), costs = Map<Int, Cost>()
  wanted = numbers(1, 240)
  for n in wanted {
    costs[n] = if n % 30 == 0 { 1 } else { 2 }
  }

  answer = system.diagnoses(wanted, costs: costs, most: 3)
  rest: List<Int> = [60, 90, 120, 150, 180, 210, 240]
  expect answer.best.map(each => each.give_up) == [[30] + rest, [1] + rest, [2] + rest]
  expect answer.best.map(each => each.cost) == [8, 9, 9]

  system.work_limit = answer.steps
  expect system.diagnoses(wanted, costs: costs, most: 3) == answer
  limit = answer.steps - 1
  system.work_limit = limit
  expect system.diagnoses(wanted, costs: costs, most: 3) fails WorkLimitExceeded { limit }
}

test "30 separate choices of one option in three don't multiply" {
  var system = Atms<Int>.new(work_limit: 20_000)
  for n in 0..90 {
    system.assume(n + 1)
    system.contradict([n + 1, n / 3 * 3 + (n + 1) % 3 + 1])
  }

  first = numbers(1, 87).filter(n => n % 3 != 0)
  expect system.diagnoses(numbers(1, 90), most: 2).best.map(each => each.give_up)
    == [first + [88, 89], first + [88, 90]]
}

test "asking for all isn't refused when the facts to keep leave none" {
  var system = runs(40, 2)
  system.justify([101], 100)
  system.work_limit = 10_000
  keep: List<Int> = each([1, 2], [79, 80], [100])
  expect system.diagnoses(numbers(1, 80), keep).best == []
}

// The options count from 1, and each group's last rules out the next group's first.
fn linked_groups(count: Size, width: Size) -> Atms<Int> {
  var system = assuming(numbers(1, count * width))
  for group in 0..count { system.at_most_one(numbers(group * width + 1, width)) }
  for group in 1..count { system.contradict([group * width, group * width + 1]) }
  system
}

fn best(system: Atms<Int>, wanted: [Int], costs: Map<Int, Cost> = Map()) -> List<(List<Int>, Int)> {
  with_costs(system.diagnoses(wanted, costs: costs, most: 1))
}

test "the best diagnosis for linked groups leaves the last option of each" {
  (count, width, cost) = each((7, 10, 63), (8, 5, 32), (18, 3, 36))
  wanted = numbers(1, count * width)
  expect best(linked_groups(count, width), wanted) == [(wanted.filter(n => n % width != 0), cost)]
}

test "linked groups keep the dearer option of each link" {
  (wanted, dearest) = (numbers(1, 70), [11, 21, 31, 41, 51, 61])
  var costs = Map<Int, Cost>()
  for n in 1..=7 { costs[n * 10] = 3 }
  for n in dearest { costs[n] = 5 }
  expect best(linked_groups(7, 10), wanted, costs)
    == [(wanted.filter(n => n != 9 and not dearest.has(n)), 77)]
}

test "the best diagnosis for a group of 200 leaves its last option" {
  wanted = numbers(1, 200)
  var system = assuming(wanted)
  system.at_most_one(wanted)
  expect best(system, wanted) == [(numbers(1, 199), 199)]
}

test "a chain with costs has a best diagnosis" {
  (count, cost) = each((60, 60), (100, 99))
  wanted = numbers(1, count)
  var system = assuming(wanted)
  for n in 1..count { system.contradict([n, n + 1]) }
  costs = Map.of(wanted, n => (n, Cost(1 + n % 3)))
  expect best(system, wanted, costs) == [(wanted.filter(n => n % 2 == 1), cost)]
}

test "a chain has a best diagnosis, whatever order it was assumed in" {
  stride = each(1, 7, 38, 100)
  var system = assuming(numbers(0, 101).map(n => n * stride % 101))
  for n in 0..100 { system.contradict([n, n + 1]) }
  expect best(system, numbers(0, 101)) == [(numbers(0, 101).filter(n => n % 2 == 1), 50)]
}

// Equal costs leave it all to the ties. With free or lopsided ones, a great many sets that give up
// something needlessly are cheaper than the second diagnosis.
type Pricing = equal | small | some_free | lopsided | any_size

fn Pricing.draw(self, edit rng: Rng) -> Cost {
  match self {
    :equal => 1
    :small => 1 + rng.below(3)
    :some_free => rng.below(2)
    :lopsided => [0, 1, 1000, 1_000_000_000][rng.below(4)]
    :any_size => rng.below(1_000_000_001)
  }
}

table Shape | count: Size | narrowest: Size | widest: Size {
  chain     | 100         | 1               | 1
  tens      | 7           | 10              | 10
  threes    | 18          | 3               | 3
  mixed     | 24          | 1               | 5
}

fn draw_row(shape: Shape, pricing: Pricing, edit rng: Rng) -> Row {
  var names = shuffled(numbers(0, shape.count * shape.widest), edit rng)
  var groups = List<List<Int>>(), links = List<(Int, Int)>(), costs = Map<Int, Cost>()
  for _ in 0..shape.count {
    width = shape.narrowest + rng.below(shape.widest - shape.narrowest + 1)
    group = names.split_off(names.size - width)
    for option in group { costs[option] = pricing.draw(edit rng) }
    if groups.last() is some(last) { links.push((last[rng.below(last.size)], group[0])) }
    groups.push(group)
  }

  Row { groups, links, costs }
}

fn system_of(row: Row, edit rng: Rng) -> Atms<Int> {
  var system = assuming(shuffled(row.costs.keys(), edit rng))
  exclusions = row.groups + row.links.map(((a, b)) => List<Int>() + [a, b])
  for facts in shuffled(exclusions, edit rng) { system.at_most_one(facts) }
  system
}

type Few = Int where 1 <= it <= 4

test "a row's first few diagnoses fit the limit, and are those that one pass finds" (
  shape: Shape,
  pricing: Pricing,
  most: Few,
  seed: u64,
) {
  set_time_limit(120s)
  var rng = random.new(seed)
  row = draw_row(shape, pricing, edit rng)
  found = system_of(row, edit rng).diagnoses(row.costs.keys(), costs: row.costs, most: most)
  expect with_costs(found) == row.diagnoses(most)
}
