// The spec's own definition of a label: try every combination of assumptions, and reason forward.
// It shares no code with the package.

// There are few facts, so that generated updates often form chains, cycles and repeats.
pub const fact_count = 7
pub type Fact = Int where 0 <= it < fact_count

pub type Group = List<Fact> where it.size <= 4

// These take a fixed number of antecedents, since a generated list would seldom all be supported.
pub type Update =
  | assume(Fact)
  | state(Fact)
  | imply(Fact, Fact)
  | imply_by_two(Fact, Fact, Fact)
  | imply_by_three(Fact, Fact, Fact, Fact)
  | contradict_two(Fact, Fact)
  | contradict_three(Fact, Fact, Fact)
  | at_most_one(Group)

// Much longer runs would only end with every fact true.
pub type Updates = List<Update> where it.size <= 24

pub fn all_facts() -> List<Fact> { List.filled_by(fact_count, n => Fact(n)) }

pub data Justification<T> { antecedents: List<T>, conclusion: T }

pub data Model<T: Key + Copy + Owned + Ordered> {
  assumptions: Set<T> = Set(),
  justifications: List<Justification<T>> = [],
  contradictions: List<List<T>> = [],
}

pub fn record(edit model: Model<Fact>, update: Update) {
  match update {
    :assume(fact) => model.assumptions.add(fact)
    :state(fact) => model.justify([], fact)
    :imply(a, fact) => model.justify([a], fact)
    :imply_by_two(a, b, fact) => model.justify([a, b], fact)
    :imply_by_three(a, b, c, fact) => model.justify([a, b, c], fact)
    :contradict_two(a, b) => model.contradictions.push([a, b])
    :contradict_three(a, b, c) => model.contradictions.push([a, b, c])
    :at_most_one(facts) => model.at_most_one(facts)
  }
}

pub fn Model.justify(edit self, antecedents: [T], conclusion: T) {
  @justifications.push(Justification { antecedents, conclusion })
}

pub fn Model.at_most_one(edit self, facts: [T]) {
  for a in facts {
    for b in facts {
      if a != b { @contradictions.push([a, b]) }
    }
  }
}

// Returns every combination of the assumptions, sorted as the package sorts a label.
pub fn Model.scenarios(self) -> List<List<T>> {
  var scenarios: List<List<T>> = [[]]
  for fact in @assumptions.keys().sorted() {
    scenarios += scenarios.map(scenario => scenario + [fact])
  }

  scenarios.sorted_by(scenario => (scenario.size, scenario))
}

pub fn Model.consequences(self, scenario: [T]) -> Set<T> {
  var known = Set.of(scenario)
  loop {
    count = known.size
    for each in @justifications {
      if each.antecedents.all(fact => known.has(fact)) { known.add(each.conclusion) }
    }

    if known.size == count { return known }
  }
}

pub fn Model.is_consistent(self, scenario: [T]) -> Bool {
  known = @consequences(scenario)
  not @contradictions.any(facts => facts.all(fact => known.has(fact)))
}

pub fn Model.label(self, fact: T) -> List<List<T>> {
  minimal(@scenarios().filter(each => @is_consistent(each) and @consequences(each).has(fact)))
}

pub fn Model.conflicts(self) -> List<List<T>> {
  minimal(@scenarios().filter(scenario => not @is_consistent(scenario)))
}

// Tries giving up every combination of the wanted assumptions. Each diagnosis comes with its cost.
pub fn Model.diagnoses(
  self,
  wanted: [T],
  keep: [T],
  cost_of: fn(T) -> Int,
) -> List<(List<T>, Int)> {
  remedies = Model<T> { assumptions: Set.of(wanted) }.scenarios().filter(given_up => {
    rest = wanted.filter(fact => not given_up.has(fact))
    @is_consistent(rest) and keep.all(fact => @consequences(rest).has(fact))
  })

  minimal(remedies).map(set => (set, set.sum(fact => cost_of(fact)))).sorted_by(each => each.1)
}

fn minimal<T: Equal + Copy + Owned>(sets: [List<T>]) -> List<List<T>> {
  sets.filter(set => not sets.any(other => other != set and other.all(fact => set.has(fact))))
}
