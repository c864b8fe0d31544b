fn on(text: Str) -> Date { Date.parse(text) else panic("not a date") }

test "the day of the reveal is too early, and the next one isn't" {
  reveals: List<Date?> = [on("2027-03-10")]
  expect not is_safe(on(each("2027-03-09", "2027-03-10")), reveals)
  expect is_safe(on("2027-03-11"), reveals)
}

test "the last reveal decides, in whatever order they come" {
  expect earliest([on("2027-03-10"), on("2027-12-31"), on("2027-04-01")]) == :from(on("2028-01-01"))
  expect earliest([on("2028-02-28"), on("2028-02-28")]) == :from(on("2028-02-29"))
}

test "a post that waits for nothing is safe on any day" {
  expect earliest([]) == :any_day and is_safe(on("2027-03-01"), [])
}

test "no day is safe while a reveal has no date, or no day follows it" {
  expect earliest([on("2027-03-10"), none]) == :no_day_yet
  expect earliest([on("9999-12-31")]) == :no_day_yet
}
