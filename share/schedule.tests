test "every time reads back as it's written" {
  for minutes in 0..24 * 60 { expect Time.read("{Time { minutes }}") == Time { minutes } }
  expect "{Time { minutes: 0 }} {Time { minutes: 545 }} {Time { minutes: 1439 }}"
    == "00:00 09:05 23:59"
}

test "a time is a whole minute from 00:00 to 23:59" {
  expect Time.read(each("", "24:00", "09:60", "-1:00", "09:00:30", "09:00:00.5", "noon")) is none
}

fn march(day: Int) -> Date { Date.of(2027, 3, day) else panic("not a day in March") }

// Whether a post on March 2 is due, and whether it's overdue.
fn standing(time: Str, day: Int, clock: Str) -> (Bool, Bool) {
  slot = Slot { date: march(2), time: Time.read(time) }
  present = Present { today: march(day), time: Time.read(clock) else panic("not a time") }
  (is_due(slot, present), is_overdue(slot, present))
}

test "a post is due from its time, and overdue ten minutes later or once its day has passed" {
  expect standing("09:00", 1, "23:59") == (false, false)
  expect standing("09:00", 2, "08:59") == (false, false)
  expect standing("09:00", 2, each("09:00", "09:09")) == (true, false)
  expect standing("09:00", 2, "09:10") == (true, true)
  expect standing("23:55", 2, "23:59") == (true, false)
  expect standing("23:55", 3, "00:00") == (true, true)
}

test "a post with no time is due all of its day" {
  expect standing("", 1, "23:59") == (false, false)
  expect standing("", 2, each("00:00", "23:59")) == (true, false)
  expect standing("", 3, "00:00") == (true, true)
}
