// Counts the work of one update. Work is paid for before it's done.

pub type WorkLimit = Int where it >= 0

pub data WorkLimitExceeded { limit: WorkLimit }

WorkLimitExceeded is Shown {
  fn text(self) -> Text {
    "the update needs more than the work limit of {@limit} steps"
  }
}

pub type Work { pub readonly limit: WorkLimit, pub readonly used: Int }

pub fn Work.new(limit: WorkLimit) -> Work { Work { limit, used: 0 } }

pub fn Work.spend(edit self, steps: Int) fails WorkLimitExceeded {
  require steps >= 0

  if steps > @limit - @used { fail WorkLimitExceeded { limit: @limit } }
  @used += steps
}
