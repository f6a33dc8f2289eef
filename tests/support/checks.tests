// Checks of explanations, against the model.

import atms { Step }
import ./model { Model }

pub fn first_within<T: Equal + Copy + Owned>(sets: [List<T>], assumptions: [T]) -> List<T>? {
  sets.first_where(set => set.all(fact => assumptions.has(fact)))
}

// Checks that the steps assume exactly `support`, and reach the goals by the model's
// justifications, with no step that's circular, repeated or unused.
pub fn expect_derives<T: Key + Copy + Owned + Ordered + Shown>(
  model: Model<T>,
  steps: [Step<T>],
  support: [T],
  goals: [T],
) {
  var known = Set<T>(), assumed = Set<T>(), used = Set.of(goals)
  for step in steps {
    match step.reason {
      :assumed => assumed.add(step.fact)
      :implied_by(antecedents) => {
        expect antecedents.all(fact => known.has(fact))
        expect model.justifications.any(each => {
          each.conclusion == step.fact and Set.of(each.antecedents) == Set.of(antecedents)
        })

        used.extend(antecedents)
      }
    }

    expect known.add(step.fact)
  }

  expect assumed == Set.of(support) and known == used
}
