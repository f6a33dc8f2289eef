// An update's steps depend on the labels that it touches, and not on when their assumptions were
// made.

import atms { Atms }
import random { Rng }
import ../test/common { numbers }
import ./support/helpers { assuming, shuffled }

test "an option that's assumed last can rule out each of the older ones" {
  var system = assuming(numbers(1, 2000) + [0], work_limit: 1000)
  for n in 1..=2000 { system.contradict([0, n]) }
  system.justify([0], -1)
  expect system.conflicts().size == 2000 and system.label(-1) == [[0]]
}

const option_count = 300

// How many assumptions are in every conflict, and how many options go with them.
type Width = Int where 1 <= it <= 3

type Timing = first | last | shuffled

// The options count from 0, and the shared assumptions are negative.
fn options_with(common: List<Int>, timing: Timing, edit rng: Rng) -> Atms<Int> {
  options = numbers(0, option_count)
  assuming(match timing {
    :first => common + options
    :last => options + common
    :shuffled => shuffled(options + common, edit rng)
  })
}

test "assumptions that are in many conflicts cost an update little, whenever they were made" (
  common_count: Width,
  width: Width,
  timing: Timing,
  seed: u64,
) {
  var rng = random.new(seed), starts = numbers(0, option_count - width + 1)
  common = List.filled_by(common_count, n => -1 - n)
  var system = options_with(common, timing, edit rng)
  system.justify(common, -10)
  system.work_limit = 150
  rng.shuffle(edit starts)
  for start in starts {
    options = numbers(start, width)
    match rng.below(3) {
      0 => system.contradict(options + common)
      1 => system.contradict(options + [-10])
      else => {
        system.justify(options, 1000 + start)
        system.at_most_one([1000 + start, -10])
      }
    }
  }

  system.justify(common, -20)
  expect system.conflicts().size == starts.size and system.label(-20) == [common.sorted()]
}

test "so they do if one update finds all of those conflicts" (
  common_count: Width,
  timing: Timing,
  seed: u64,
) {
  var rng = random.new(seed)
  common = List.filled_by(common_count, n => -1 - n)
  var system = options_with(common, timing, edit rng)
  system.justify(common, -10)
  for option in 0..option_count { system.justify([option], -20) }
  expect system.at_most_one([-10, -20]) <= 50 * option_count
  expect system.conflicts().size == option_count
}

test "a pair's steps are in proportion to its group, whatever order they come in" (seed: u64) {
  count = 60
  var rng = random.new(seed), system = assuming(numbers(0, option_count)), pairs = List<List<Int>>()
  for high in 0..count {
    for low in 0..high { pairs.push([low, high]) }
  }

  rng.shuffle(edit pairs)
  for pair in pairs { expect system.contradict(pair) <= 6 * count }
}
