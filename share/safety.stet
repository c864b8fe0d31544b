// When a post is safe. The server's rules and the page's previews both go by this.
//
// `reveals` has a date for each piece of news that a post mentions and doesn't itself reveal. It's
// none if that news has no reveal yet, or its reveal has no date.
import time
import time { Date }

pub fn is_safe(date: Date?, reveals: [Date?]) -> Bool {
  claim result == every revealed in reveals {
    revealed is some(first) and date is some(second) and first < second
  }

  reveals.all(revealed => comes_after(date, revealed))
}

pub fn comes_after(date: Date?, revealed: Date?) -> Bool {
  date is some(day) and revealed is some(reveal_day) and day > reveal_day
}

// A post's earliest safe date.
pub type Earliest = any_day | from(Date) | no_day_yet

pub fn Earliest.allows(self, day: Date) -> Bool {
  match self {
    :any_day => true
    :from(first) => first <= day
    :no_day_yet => false
  }
}

pub fn earliest(reveals: [Date?]) -> Earliest {
  // An editor who goes by this never gives news away, and never waits a day longer than they must.
  claim every day: Date { result.allows(day) == is_safe(day, reveals) }

  // The screens show the date itself, so this doesn't go by `allows`.
  claim if result is :from(first) {
    every day: Date { is_safe(day, reveals) == (day >= first) }
  }

  if reveals.any(revealed => revealed is none) { return :no_day_yet }
  last = reveals.filter_map(revealed => revealed).max() else return :any_day
  :from(day_after(last) else return :no_day_yet)
}

// This is none only for the last day that a Date can hold.
fn day_after(date: Date) -> Date? {
  claim every day: Date { (date < day) == (result is some(next) and next <= day) }

  following = date.plus_days(1)
  if following is some(next) {
    prove every day: Date { (date < day) == (next <= day) } by {
      time.epoch_day_is_monotonic(date, day)
    }
  }

  following
}
