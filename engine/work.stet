// Counts the work of one update. Work is paid for before it's done.
//
// A claim such as `cost.steps() <= 2000 * (work.used - old work.used)` says that none goes
// uncounted: what the code really does, by Stet's model, is within a fixed multiple of what it paid
// for. The multiples are far above the real ones, since they allow 64 probes for each binary
// search.

pub type WorkLimit = Int where it >= 0

pub data WorkLimitExceeded { limit: WorkLimit }

WorkLimitExceeded is Shown {
  fn text(self) -> Text {
    "the update needs more than the work limit of {@limit} steps"
  }
}

pub type Work { pub readonly limit: WorkLimit, pub readonly used: Int }
  claim 0 <= @used <= @limit

pub fn Work.new(limit: WorkLimit) -> Work { Work { limit, used: 0 } }

pub fn Work.left(self) -> Int { @limit - @used }

pub fn Work.spend(edit self, steps: Int) fails WorkLimitExceeded {
  require steps >= 0
  claim fails == (old @used + steps > @limit)
  claim @limit == old @limit and @used == old @used + if fails { 0 } else { steps }

  if steps > @left() { fail WorkLimitExceeded { limit: @limit } }
  @used += steps
}
