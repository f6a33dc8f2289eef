// Counts the work of one update or question. Work is paid for before it's done.

pub type WorkLimit = Int where it >= 0

pub data WorkLimitExceeded { limit: WorkLimit }

WorkLimitExceeded is Shown {
  fn text(self) -> Text { "the call needs more than the work limit of {@limit} steps" }
}

pub type Work { pub readonly limit: WorkLimit, pub readonly used: Int }
  claim 0 <= @used <= @limit

pub fn Work.new(limit: WorkLimit) -> Work { Work { limit, used: 0 } }

pub fn Work.left(self) -> Int { @limit - @used }

pub fn Work.spend(edit self, steps: Int) fails WorkLimitExceeded {
  require steps >= 0
  claim fails == (old @used + steps > @limit)

  if steps > @left() { fail WorkLimitExceeded { limit: @limit } }
  @used += steps
}

// The rest is only for proofs.

// This is the same budget, and nothing has been given back to it.
pub spec fn Work.continues(self, earlier: Work) -> Bool {
  @limit == earlier.limit and @used >= earlier.used
}
