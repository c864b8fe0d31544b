// When a post goes out. Days and times belong to no time zone, and are compared as they're written.
import time { Date, TimeOfDay }

const minutes_per_day = 24 * 60

type MinuteOfDay = Int where 0 <= it < minutes_per_day

// A time on the team's clock, which is written as 09:15.
pub data Time { minutes: MinuteOfDay }

pub const last_minute = Time { minutes: minutes_per_day - 1 }

pub fn Time.of(exact: TimeOfDay) -> Time { Time { minutes: exact.hour * 60 + exact.minute } }

pub Time is Shown {
  fn text(self) -> Text {
    "{(@minutes / 60).zero_pad(2)}:{(@minutes % 60).zero_pad(2)}"
  }
}

pub Time is FromText {
  misfit = "must be a time from 00:00 to 23:59"

  fn read(text: Str) -> Time? {
    exact = try TimeOfDay.parse(text)
    if exact.second == 0 and exact.ms == 0 { Time.of(exact) } else { none }
  }
}

// A place on the calendar. With no time, a post may go out at any time of that day.
pub data Slot { date: Date, time: Time? = none }

pub fn Slot.of(date: Date?, time: Time?) -> Slot? { Slot { date: try date, time } }

// What the team's calendar and clock say now.
pub data Present { today: Date, time: Time }

const minutes_of_grace = 10

pub fn is_due(planned: Slot?, now: Present) -> Bool {
  slot = planned else return false
  if slot.date != now.today { return slot.date < now.today }
  time = slot.time else return true
  time.minutes <= now.time.minutes
}

// Whether a post with this slot is overdue, unless it's published.
pub fn is_missed(planned: Slot?, now: Present) -> Bool {
  slot = planned else return false
  if slot.date != now.today { return slot.date < now.today }
  slot.time is some(time) and time.minutes + minutes_of_grace <= now.time.minutes
}

// Sorts by day and then by time. Those with no time come last in their day, and those with no date
// last of all.
pub fn order(planned: Slot?) -> (Int, Int) {
  slot = planned else return (Int.max_value(), 0)
  (slot.date.day_number(), if slot.time is some(time) { time.minutes } else { minutes_per_day })
}

// ## The terms of the claims, which share no code with what they judge

pub spec fn has_come(planned: Slot?, now: Present) -> Bool {
  planned is some(slot)
    and slot.date <= now.today
    and not (slot.date == now.today and slot.time is some(time) and now.time.minutes < time.minutes)
}

// The current minute hasn't passed, and nor has today with no time.
pub spec fn is_past(slot: Slot, now: Present) -> Bool {
  slot.date < now.today
    or (slot.date == now.today and slot.time is some(time) and time.minutes < now.time.minutes)
}

pub spec fn is_later(planned: Slot?, revealed: Slot?) -> Bool {
  revealed is some(first)
    and planned is some(second)
    and (first.date < second.date
      or (first.date == second.date
        and first.time is some(early)
        and second.time is some(late)
        and early.minutes < late.minutes))
}

// Whether a post can no longer count on a reveal to go out first, given that neither is published.
// Either the post is due, or it's for today and the reveal is overdue.
pub spec fn is_held_up(planned: Slot?, revealed: Slot?, now: Present) -> Bool {
  has_come(planned, now)
    or (planned?.date == now.today
      and revealed is some(first)
      and (first.date < now.today
        or (first.date == now.today
          and first.time is some(time)
          and now.time.minutes - time.minutes >= 10)))
}
