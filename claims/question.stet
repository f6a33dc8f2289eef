// What a call of `diagnoses` asks, and what makes its answer right. It's only for claims, and knows
// nothing of how the search works.

import ../atms { Diagnosis }
import ../solver/priced { Cost }
import ./theory { Facts, Theory, is_part_of }

pub spec data Question<Fact: Key + Copy + Owned> {
  theory: Theory<Fact>,
  wanted: [Fact],
  keep: [Fact],
  costs: Map<Fact, Cost>,
}

// Whether these are the members of a diagnosis, with none repeated.
pub spec fn Question.has_diagnosis(self, set: [Fact]) -> Bool {
  set.all_distinct(fact => fact) and @theory.is_diagnosis(set, @wanted, @keep)
}

pub spec fn Question.cost_of(self, fact: Fact) -> Int { Int(@costs.get(fact) else 1) }

pub spec fn Question.total(self, set: [Fact]) -> Int { set.sum(fact => @cost_of(fact)) }

// Whether one set has to be listed before another.
pub spec fn Question.prefers(self, a: [Fact], b: [Fact]) -> Bool {
  if @total(a) != @total(b) { return @total(a) < @total(b) }
  a.size < b.size
}

// The list has only diagnoses, with their costs, in order. One is left out only if the list is
// full, and it needn't go before any that's there.
pub spec fn is_answer<Fact: Key + Copy + Owned>(
  question: Question<Fact>,
  most: Int,
  best: [Diagnosis<Fact>],
) -> Bool {
  best.size <= most
    and (every each in best {
      question.has_diagnosis(each.give_up) and each.cost == question.total(each.give_up)
    })
    and (every j in 0..best.size {
      every i in 0..j { not question.prefers(best[j].give_up, best[i].give_up) }
    })
    and every set: Facts<Fact> {
      if question.has_diagnosis(set.list) { is_not_missed(question, most, best, set.list) }
    }
}

pub spec fn is_not_missed<Fact: Key + Copy + Owned>(
  question: Question<Fact>,
  most: Int,
  best: [Diagnosis<Fact>],
  set: [Fact],
) -> Bool {
  (any each in best {
    is_part_of(set, each.give_up) and is_part_of(each.give_up, set)
  }) or (best.size == most and every each in best { not question.prefers(set, each.give_up) })
}
