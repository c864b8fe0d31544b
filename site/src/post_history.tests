import messages

test "a move that was saved before posts had times reads as it did"
    with Intl = messages.English {} {
  (some(first), some(second)) = (Date.of(2027, 3, 1), Date.of(2027, 3, 2)) else never
  (change, text): (history.Change, Str) = each(
    (:moved(first, second), "Sam moved it from Mon, Mar 1 to Tue, Mar 2."),
    (:moved(none, second), "Sam scheduled it for Tue, Mar 2."),
    (:moved(first, none), "Sam cleared its date."),
  )

  expect describe(ShownEntry { at: first.start_of_day(), name: "Sam", change }, first) == text
}
