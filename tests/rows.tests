// Rows of linked groups, and chains, which have far too many diagnoses to list.

import atms { Atms, Cost }
import ../test/common { numbers }
import ./support/helpers { assuming, with_costs }

// The options count from 1, and each group's last rules out the next group's first.
fn linked_groups(count: Size, width: Size) -> Atms<Int> {
  var system = assuming(numbers(1, count * width))
  for group in 0..count { system.at_most_one(numbers(group * width + 1, width)) }
  for group in 1..count { system.contradict([group * width, group * width + 1]) }
  system
}

fn best(system: Atms<Int>, wanted: [Int], costs: Map<Int, Cost> = Map()) -> List<(List<Int>, Int)> {
  with_costs(system.diagnoses(wanted, costs: costs, most: 1))
}

test "the best diagnosis for linked groups leaves the last option of each" {
  (count, width, cost) = each((7, 10, 63), (8, 5, 32), (18, 3, 36))
  wanted = numbers(1, count * width)
  expect best(linked_groups(count, width), wanted) == [(wanted.filter(n => n % width != 0), cost)]
}

test "linked groups keep the dearer option of each link" {
  (wanted, dearest) = (numbers(1, 70), [11, 21, 31, 41, 51, 61])
  var costs = Map<Int, Cost>()
  for n in 1..=7 { costs[n * 10] = 3 }
  for n in dearest { costs[n] = 5 }
  expect best(linked_groups(7, 10), wanted, costs)
    == [(wanted.filter(n => n != 9 and not dearest.has(n)), 77)]
}

test "a chain with costs has a best diagnosis" {
  (count, cost) = each((60, 60), (100, 99))
  wanted = numbers(1, count)
  var system = assuming(wanted)
  for n in 1..count { system.contradict([n, n + 1]) }
  costs = Map.of(wanted, n => (n, Cost(1 + n % 3)))
  expect best(system, wanted, costs) == [(wanted.filter(n => n % 2 == 1), cost)]
}

test "a chain has a best diagnosis, whatever order it was assumed in" {
  stride = each(1, 7, 38, 100)
  var system = assuming(numbers(0, 101).map(n => n * stride % 101))
  for n in 0..100 { system.contradict([n, n + 1]) }
  expect best(system, numbers(0, 101)) == [(numbers(0, 101).filter(n => n % 2 == 1), 50)]
}
