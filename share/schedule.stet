// When a post goes out. Days and times belong to no time zone, and are compared as they're written.
import time { Date, TimeOfDay }

const minutes_per_day = 24 * 60

type MinuteOfDay = Int where 0 <= it < minutes_per_day

// A time on the team's clock, which is written as 09:15.
pub data Time { minutes: MinuteOfDay }

pub const last_minute = Time { minutes: minutes_per_day - 1 }

pub fn Time.of(exact: TimeOfDay) -> Time { Time { minutes: exact.hour * 60 + exact.minute } }

pub Time is Shown {
  fn text(self) -> Text {
    "{(@minutes / 60).zero_pad(2)}:{(@minutes % 60).zero_pad(2)}"
  }
}

pub Time is FromText {
  misfit = "must be a time from 00:00 to 23:59"

  fn read(text: Str) -> Time? {
    exact = try TimeOfDay.parse(text)
    if exact.second == 0 and exact.ms == 0 { Time.of(exact) } else { none }
  }
}

// A place on the calendar. With no time, a post may go out at any time of that day.
pub data Slot { date: Date, time: Time? = none }

// With no date there's no time either, so clearing a post's date clears both.
pub fn Slot.of(date: Date?, time: Time?) -> Slot? { Slot { date: try date, time } }

// Sorts by day and then by time. Those with no time come last in their day, and those with no date
// last of all.
pub fn order(planned: Slot?) -> (Int, Int) {
  slot = planned else return (Int.max_value(), 0)
  (slot.date.day_number(), if slot.time is some(time) { time.minutes } else { minutes_per_day })
}

// ## How a slot stands to the present
//
// Claims are written with the twin whose name ends in `_spec`. The two share no code, so that one
// slip can't change both.

// What the team's calendar and clock say. Only a `Moment`, from the server's clock, is called
// `now`.
pub data Present { today: Date, time: Time }

// Nobody schedules a post for such a day.
pub fn day_has_passed(date: Date?, today: Date) -> Bool {
  claim result == day_has_passed_spec(date, today)

  day = date else return false
  day < today
}

pub spec fn day_has_passed_spec(date: Date?, today: Date) -> Bool {
  date is some(day) and day < today
}

// The current minute hasn't passed, and nor has today with no time.
pub fn minute_has_passed(slot: Slot, present: Present) -> Bool {
  claim result == minute_has_passed_spec(slot, present)

  if slot.date != present.today { return slot.date < present.today }
  time = slot.time else return false
  time.minutes < present.time.minutes
}

pub spec fn minute_has_passed_spec(slot: Slot, present: Present) -> Bool {
  slot.date < present.today
    or (slot.date == present.today
      and slot.time is some(time)
      and time.minutes < present.time.minutes)
}

// A post is due from its time, or from the start of its day if it has none.
pub fn is_due(planned: Slot?, present: Present) -> Bool {
  claim result == is_due_spec(planned, present)

  slot = planned else return false
  if slot.date != present.today { return slot.date < present.today }
  time = slot.time else return true
  time.minutes <= present.time.minutes
}

pub spec fn is_due_spec(planned: Slot?, present: Present) -> Bool {
  planned is some(slot)
    and slot.date <= present.today
    and not (slot.date == present.today
      and slot.time is some(time)
      and present.time.minutes < time.minutes)
}

const minutes_of_grace = 10

// An unpublished post is overdue from ten minutes after its time, or once its day has passed.
pub fn is_overdue(planned: Slot?, present: Present) -> Bool {
  claim result == is_overdue_spec(planned, present)

  slot = planned else return false
  if slot.date != present.today { return slot.date < present.today }
  slot.time is some(time) and time.minutes + minutes_of_grace <= present.time.minutes
}

pub spec fn is_overdue_spec(planned: Slot?, present: Present) -> Bool {
  planned is some(slot)
    and (slot.date < present.today
      or (slot.date == present.today
        and slot.time is some(time)
        and present.time.minutes - time.minutes >= 10))
}

// Whether a post can no longer count on a reveal to go out first, given that neither is published.
// Either the post is due, or it's for today and the reveal is overdue.
pub fn is_held_up(planned: Slot?, revealed: Slot?, present: Present) -> Bool {
  claim result == is_held_up_spec(planned, revealed, present)

  is_due(planned, present) or (planned?.date == present.today and is_overdue(revealed, present))
}

pub spec fn is_held_up_spec(planned: Slot?, revealed: Slot?, present: Present) -> Bool {
  is_due_spec(planned, present)
    or (planned?.date == present.today and is_overdue_spec(revealed, present))
}
