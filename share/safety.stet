// When a post is safe. The server's rules and the page's previews both go by this.
//
// `reveals` has a slot for each piece of news that a post mentions and doesn't itself reveal. It's
// none if that news has no reveal yet, or its reveal has no date.
import time
import time { Date }
import ./schedule { Slot, Time, last_minute }

pub fn is_safe(planned: Slot?, reveals: [Slot?]) -> Bool {
  claim result == every revealed in reveals { comes_after_spec(planned, revealed) }

  reveals.all(revealed => comes_after(planned, revealed))
}

pub fn comes_after(planned: Slot?, revealed: Slot?) -> Bool {
  claim result == comes_after_spec(planned, revealed)

  (some(slot), some(first)) = (planned, revealed) else return false
  if slot.date == first.date { opens(slot) > closes(first) } else { slot.date > first.date }
}

pub spec fn comes_after_spec(planned: Slot?, revealed: Slot?) -> Bool {
  revealed is some(first)
    and planned is some(second)
    and (first.date < second.date
      or (first.date == second.date
        and first.time is some(earlier)
        and second.time is some(later)
        and earlier.minutes < later.minutes))
}

// The first and the last minute of its day at which a post may go out.
fn opens(slot: Slot) -> Int { slot.time?.minutes else 0 }
fn closes(slot: Slot) -> Int { (slot.time else last_minute).minutes }

// A post's earliest safe date, which has a time if only part of that day is safe.
pub type Earliest = any_day | from(Slot) | no_day_yet

pub fn Earliest.allows(self, slot: Slot) -> Bool {
  match self {
    :any_day => true
    :from(first) =>
      first.date < slot.date or (first.date == slot.date and opens(first) <= opens(slot))
    :no_day_yet => false
  }
}

pub fn earliest(reveals: [Slot?]) -> Earliest {
  // An editor who goes by this never gives news away, and never waits a minute longer than they
  // must.
  claim every slot: Slot { result.allows(slot) == is_safe(slot, reveals) }

  // The screens show the date and the time themselves, so these don't go by `allows`.
  claim if result is :from(first) {
    every slot: Slot {
      is_safe(slot, reveals)
        == if first.time is none {
          slot.date >= first.date
        } else {
          slot == first or comes_after_spec(slot, first)
        }
    }
  }

  claim if result is :from(first) and first.time is some(start) { start.minutes > 0 }

  if reveals.any(revealed => revealed is none) { return :no_day_yet }
  last = reveals.filter_map(revealed => revealed).max_by(slot => (slot.date, closes(slot)))
    else return :any_day
  if closes(last) < last_minute.minutes {
    return :from(Slot { date: last.date, time: Time { minutes: closes(last) + 1 } })
  }

  :from(Slot { date: day_after(last.date) else return :no_day_yet })
}

// This is none only for the last day that a Date can hold.
fn day_after(date: Date) -> Date? {
  claim every day: Date { (date < day) == (result is some(next) and next <= day) }

  following = date.plus_days(1)
  if following is some(next) {
    prove every day: Date { (date < day) == (next <= day) } by {
      time.epoch_day_is_monotonic(date, day)
    }
  }

  following
}
