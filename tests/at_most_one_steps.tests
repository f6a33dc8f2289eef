// The steps that a group takes, whether it's given whole or pair by pair.

import random
import ../test/common { numbers }
import ./support/helpers { assuming }

test "a group takes about the steps that its pairs would, even a large one" {
  var whole = assuming(numbers(1, 100)), by_hand = assuming(numbers(1, 100)), steps = 0
  for high in 1..=100 {
    for low in 1..high { steps += by_hand.contradict([low, high]) }
  }

  expect whole.at_most_one(numbers(1, 100)) <= 2 * steps
  expect whole.conflicts() == by_hand.conflicts()
}

test "a group is accepted though its members already imply the same features" {
  (count, feature_count, conflict_count) = each((50, 200, 1225), (100, 20, 4950))
  var system = assuming(numbers(1, count))
  for model in numbers(1, count) {
    for feature in numbers(1, feature_count) { system.justify([model], -feature) }
  }

  system.at_most_one(numbers(1, count))
  expect system.conflicts().size == conflict_count
  expect system.label(-1).size == count and system.label(-1).all(set => set.size == 1)
}

test "a group is accepted though each half of it was a group already" {
  all = numbers(1, 160)
  var system = assuming(all)
  for group in [all[..80], all[80..], all[..]] { system.at_most_one(group) }
  expect system.conflicts().size == 12_720
}

test "a pair's steps are in proportion to its group, whatever order they come in" (seed: u64) {
  count = 60
  var rng = random.new(seed), system = assuming(numbers(0, 300)), pairs = List<List<Int>>()
  for high in 0..count {
    for low in 0..high { pairs.push([low, high]) }
  }

  rng.shuffle(edit pairs)
  for pair in pairs { expect system.contradict(pair) <= 6 * count }
}

type Few = Int where 0 <= it <= 3

test "a set that's stored costs a group steps for each member, and not for each pair" (
  most_extras: Few,
  most_models: Few,
  earlier_groups: Few,
  seed: u64,
) {
  (count, feature_count, extra_count) = (60, 20, 3)
  var rng = random.new(seed), facts = numbers(0, count + extra_count)
  rng.shuffle(edit facts)
  var system = assuming(facts), bare = copy system
  rng.shuffle(edit facts)
  (models, extras) = (facts[..count], facts[count..])
  features = List.filled_by(feature_count, n => -1 - n)

  // A set that has a second model is one that the group has to remove.
  for feature in features {
    for model in models {
      others = List.filled_by(rng.below(most_extras + 1), _ => extras[rng.below(extra_count)])
        + List.filled_by(rng.below(most_models + 1) / 2, _ => models[rng.below(count)])
      system.justify(others + [model], feature)
    }
  }

  for n in 0..earlier_groups {
    system.at_most_one(models[n * count / 3..(n + 1) * count / 3])
  }

  labels = features.map(feature => system.label(feature))
  stored_members = (labels + [system.conflicts()]).sum(sets => sets.sum(set => set.size))
  expect system.at_most_one(models) <= bare.at_most_one(models) + stored_members * count
  expect system.conflicts() == bare.conflicts()
  for at, feature in features {
    expect system.label(feature)
      == labels[at].filter(set => set.count(fact => models.has(fact)) < 2)
  }
}
