test "every time reads back as it's written" {
  for minutes in 0..24 * 60 { expect Time.read("{Time { minutes }}") == Time { minutes } }
  expect "{Time { minutes: 0 }} {Time { minutes: 545 }} {Time { minutes: 1439 }}"
    == "00:00 09:05 23:59"
}

test "a time is a whole minute from 00:00 to 23:59" {
  expect Time.read(each("", "24:00", "09:60", "-1:00", "09:00:30", "09:00:00.5", "noon")) is none
}
