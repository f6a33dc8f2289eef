// Generated groups whose members are already in many labels and conflicts.

import random
import ../test/common { numbers }
import ./support/helpers { assuming }

const count = 60
const feature_count = 20
const extra_count = 3

type Few = Int where 0 <= it <= 3

test "a set that's stored costs a group steps for each member, and not for each pair" (
  most_extras: Few,
  most_models: Few,
  earlier_groups: Few,
  seed: u64,
) {
  var rng = random.new(seed), facts = numbers(0, count + extra_count)
  rng.shuffle(edit facts)
  var system = assuming(facts), bare = copy system
  rng.shuffle(edit facts)
  (models, extras) = (facts[..count], facts[count..])
  features = List.filled_by(feature_count, n => -1 - n)

  // A set that has a second model is one that the group has to remove.
  for feature in features {
    for model in models {
      others = List.filled_by(rng.below(most_extras + 1), _ => extras[rng.below(extra_count)])
        + List.filled_by(rng.below(most_models + 1) / 2, _ => models[rng.below(count)])
      system.justify(others + [model], feature)
    }
  }

  for n in 0..earlier_groups {
    system.at_most_one(models[n * count / 3..(n + 1) * count / 3])
  }

  labels = features.map(feature => system.label(feature))
  stored_members = (labels + [system.conflicts()]).sum(sets => sets.sum(set => set.size))
  expect system.at_most_one(models) <= bare.at_most_one(models) + stored_members * count
  expect system.conflicts() == bare.conflicts()
  for at, feature in features {
    expect system.label(feature)
      == labels[at].filter(set => set.count(fact => models.has(fact)) < 2)
  }
}
