// A rule with many antecedents, each of which has just one set, has nothing to multiply.

import atms { Atms }
import random
import ./support/helpers { no_limit }

// A fact is a kind and a number.
type Fact = (Text, Int)
type Update = assume(Fact) | justify(List<Fact>, Fact) | contradict(List<Fact>)

// What supports an antecedent. Those on the switch all get their set in one update, if it's last.
type Support = itself | its_own_cause | the_switch | nothing_needed
type Supports = List<Support> where 1 <= it.size <= 5

const part_count = 600
const steps_per_part = 50

fn apply(edit system: Atms<Fact>, update: Update) -> Int {
  match update {
    :assume(fact) => system.assume(fact)
    :justify(antecedents, conclusion) => system.justify(antecedents, conclusion)
    :contradict(facts) => system.contradict(facts)
  }
}

test "a wide rule's steps are in proportion to its width, whenever its antecedents are supported" (
  supports: Supports,
  is_contradiction: Bool,
  seed: u64,
) {
  parts: List<Fact> = List.filled_by(part_count, n => ("part", n))
  switch: Fact = ("switch", 0)
  whole: Fact = ("whole", 0)
  var updates: List<Update> = [:assume(switch)], needed = Set<Fact>()
  updates.push(if is_contradiction { :contradict(parts) } else { :justify(parts, whole) })
  for n, part in parts {
    cause: Fact = ("cause", n)
    match supports[n % supports.size] {
      :itself => {
        updates.push(:assume(part))
        needed.add(part)
      }
      :its_own_cause => {
        updates.extend([:assume(cause), :justify([cause], part)])
        needed.add(cause)
      }
      :the_switch => {
        updates.push(:justify([switch], part))
        needed.add(switch)
      }
      :nothing_needed => updates.push(:justify([], part))
    }
  }

  var system = Atms<Fact>.new(no_limit), rng = random.new(seed), steps = 0
  rng.shuffle(edit updates)
  for update in updates { steps += apply(edit system, update) }

  sets = if is_contradiction { system.conflicts() } else { system.label(whole) }
  expect sets == [needed.keys().sorted()]
  expect steps <= steps_per_part * part_count
}

// Every part rests on the same assumptions, and so the whole does too.
fn steps_to_settle_one_part(part: Int, assumption_count: Size) -> Int {
  var system = Atms<Fact>.new(no_limit)
  causes: List<Fact> = List.filled_by(assumption_count, n => ("cause", n))
  parts: List<Fact> = List.filled_by(part_count, n => ("part", n))
  for cause in causes { system.assume(cause) }
  for other in parts { system.justify(causes, other) }
  system.justify(parts, ("whole", 0))
  system.justify([], parts[part])
}

test "a wide rule stops joining sets once the result would add nothing" {
  assumption_count: Size = each(1, 10, 100)
  steps = steps_to_settle_one_part(each(0, part_count / 2), assumption_count)
  expect steps <= part_count + 10 * (assumption_count + 5)
}
