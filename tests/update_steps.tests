// An update's steps depend on the labels that it touches, and not on the size of the system or on
// when its assumptions were made.

import atms { Atms }
import random { Rng }
import ../test/common { numbers }
import ./support/examples { add_choices }
import ./support/helpers { assuming, shuffled }

test "an antecedent that settles the choices is used before they multiply" {
  var system = Atms<Text>.new(work_limit: 100_000)
  choices = add_choices(edit system, 30)
  system.justify(List.filled_by(30, n => "left {n}"), "preset")
  system.justify(choices + ["preset"], "all")
  expect system.label("all") == system.label("preset")
}

test "choices don't multiply if an earlier update ruled them out or made them needless" {
  var system = Atms<Text>.new(work_limit: 1000)
  choices = add_choices(edit system, 30)
  system.assume("go")
  is_ruled_out = each(false, true)
  if is_ruled_out { system.contradict(["go"]) } else { system.justify(["go"], "all") }
  system.justify(choices + ["go"], "all")
  expect system.label("all").size == if is_ruled_out { 0 } else { 1 }
}

test "a local update costs the same in a large system as in a small one" {
  var costs = List<Int>()
  for count in [2, 500] {
    var system = Atms<Text>.new(work_limit: 1000)
    _ = add_choices(edit system, count)
    for n in 1..count { system.contradict(["left {n}", "right {n}"]) }
    costs.push(system.contradict(["left 0", "right 0"]))
  }

  expect costs[0] == costs[1]
}

// One update gives the first link a set of each of these sizes. Each contains the smaller ones.
fn steps_to_reach_a_chain(sizes: [Size], chain_size: Size) -> Int {
  var system = Atms<Text>.new(work_limit: 1_000_000)
  for size in sizes {
    system.assume("extra {size}")
    system.justify(List.filled_by(size, n => "extra {n + 1}") + ["go"], "link 0")
  }

  for n in 0..chain_size { system.justify(["link {n}"], "link {n + 1}") }
  system.assume("go")
}

fn steps_along_the_chain(sizes: [Size]) -> Int {
  steps_to_reach_a_chain(sizes, 100) - steps_to_reach_a_chain(sizes, 0)
}

test "no work is spent on following a set that a smaller one will replace" {
  sizes: List<Size> = each([1, 2, 3, 4], [4, 3, 2, 1], [3, 1, 4, 2])
  expect steps_along_the_chain(sizes) == steps_along_the_chain([1])
}

test "a conflict among 3,000 assumptions fits the limit that README suggests" {
  parts = numbers(0, 3000)
  var system = assuming(parts)
  expect system.contradict(parts) succeeds
  expect system.conflicts() == [parts]
}

test "an option that's assumed last can rule out each of the older ones" {
  var system = assuming(numbers(1, 2000) + [0], work_limit: 1000)
  for n in 1..=2000 { system.contradict([0, n]) }
  system.justify([0], -1)
  expect system.conflicts().size == 2000 and system.label(-1) == [[0]]
}

const option_count = 300

// How many assumptions are in every conflict, and how many options go with them.
type Width = Int where 1 <= it <= 3

type Timing = first | last | shuffled

// The options count from 0, and the shared assumptions are negative.
fn options_with(common: List<Int>, timing: Timing, edit rng: Rng) -> Atms<Int> {
  options = numbers(0, option_count)
  assuming(match timing {
    :first => common + options
    :last => options + common
    :shuffled => shuffled(options + common, edit rng)
  })
}

test "assumptions that are in many conflicts cost an update little, whenever they were made" (
  common_count: Width,
  width: Width,
  timing: Timing,
  seed: u64,
) {
  var rng = random.new(seed), starts = numbers(0, option_count - width + 1)
  common = List.filled_by(common_count, n => -1 - n)
  var system = options_with(common, timing, edit rng)
  system.justify(common, -10)
  system.work_limit = 150
  rng.shuffle(edit starts)
  for start in starts {
    options = numbers(start, width)
    match rng.below(3) {
      0 => system.contradict(options + common)
      1 => system.contradict(options + [-10])
      else => {
        system.justify(options, 1000 + start)
        system.at_most_one([1000 + start, -10])
      }
    }
  }

  system.justify(common, -20)
  expect system.conflicts().size == starts.size and system.label(-20) == [common.sorted()]
}

test "so they do if one update finds all of those conflicts" (
  common_count: Width,
  timing: Timing,
  seed: u64,
) {
  var rng = random.new(seed)
  common = List.filled_by(common_count, n => -1 - n)
  var system = options_with(common, timing, edit rng)
  system.justify(common, -10)
  for option in 0..option_count { system.justify([option], -20) }
  expect system.at_most_one([-10, -20]) <= 50 * option_count
  expect system.conflicts().size == option_count
}
