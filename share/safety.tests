fn on(date: Str, clock: Str = "") -> Slot {
  Slot { date: Date.parse(date) else panic("not a date"), time: Time.read(clock) }
}

test "the day of the reveal is too early, and the next one isn't" {
  reveals: List<Slot?> = [on("2027-03-10")]
  expect not is_safe(on(each("2027-03-09", "2027-03-10")), reveals)
  expect is_safe(on("2027-03-11"), reveals)
}

test "the last reveal decides, in whatever order they come" {
  expect earliest([on("2027-03-10"), on("2027-12-31"), on("2027-04-01")]) == :from(on("2028-01-01"))
  expect earliest([on("2028-02-28"), on("2028-02-28")]) == :from(on("2028-02-29"))
}

test "a post that waits for nothing is safe on any day" {
  expect earliest([]) == :any_day and is_safe(on("2027-03-01"), [])
}

test "no day is safe while a reveal has no date, or no day follows it" {
  expect earliest([on("2027-03-10"), none]) == :no_day_yet
  expect earliest([on("9999-12-31")]) == :no_day_yet
}

test "the day of the reveal is only safe if both have times, and the reveal's is earlier" {
  (revealed, planned) = (each("", "00:00", "09:00", "23:59"), each("", "00:00", "09:00", "23:59"))
  expect is_safe(on("2027-03-10", planned), [on("2027-03-10", revealed)])
    == (revealed != "" and revealed < planned)
  expect is_safe(on("2027-03-11", planned), [on("2027-03-10", revealed)])
  expect not is_safe(on("2027-03-09", planned), [on("2027-03-10", revealed)])
}

test "the earliest safe date has a time if only part of that day is safe" {
  expect earliest([on("2027-03-10", "09:59"), on("2027-03-09"), on("2027-03-10", "08:00")])
    == :from(on("2027-03-10", "10:00"))
  expect earliest([on("2027-03-10", each("", "23:59")), on("2027-03-10", "09:00")])
    == :from(on("2027-03-11"))
  expect earliest([on("9999-12-31", "23:58")]) == :from(on("9999-12-31", "23:59"))
  expect earliest([on("9999-12-31", "23:59")]) == :no_day_yet
}
