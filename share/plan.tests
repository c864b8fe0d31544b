fn march(day: Int) -> Date { Date.of(2027, 3, day) else panic("not a day in March") }

fn sample_post(id: Str, day: Int?, mentions: List<Text> = [], stage: Stage = :draft) -> Post {
  date = day.map(it => march(it))
  Post {
    id,
    title: id,
    channel: :social,
    editor_id: "",
    editor: "",
    is_mine: true,
    date,
    mentions,
    stage,
  }
}

// It's noon on March 5, and each post reveals a piece of news that has the same id. Nothing reveals
// "x".
fn plan_with(posts: [Post]) -> Plan {
  var news = Map.of(posts, post => (post.id, News { id: post.id, title: "", reveal_id: post.id }))
  news["x"] = News { id: "x", title: "", reveal_id: none }
  Plan {
    present: Flat(Present { today: march(5), time: Time { minutes: 12 * 60 } }),
    news,
    posts: Map.of(posts, post => (post.id, post)),
  }
}

test "a post's status is the most pressing thing about it" {
  sample = plan_with([sample_post("a", 10)])
  expect sample.status(sample_post("b", each(4, 10), ["a"])) is :spoiler
  expect sample.status(sample_post("b", 20, ["a", "x"])) is :spoiler
  expect sample.status(sample_post("b", none, ["a"])) is :undated
  expect sample.status(sample_post("b", 4, stage: :ready)) is :overdue
  expect sample.status(sample_post("b", 5, stage: :ready)) is :ready
  expect sample.status(sample_post("b", 4, stage: :published)) is :published
  expect sample.status(sample_post("b", 11, ["a"], :withdrawn)) is :recheck
  expect sample.status(sample_post("a", 10, ["a"])) is :draft
}

test "trouble further up a chain of reveals is a caution" {
  (a, b) = (sample_post("a", 4), sample_post("b", 12, ["x"]))
  sample = plan_with([copy a, copy b, sample_post("c", 14, ["b"]), sample_post("d", 6)])
  expect sample.cautions(sample_post("e", 20, ["a"])) == [:overdue(a)]
  expect sample.cautions(sample_post("e", 20, ["c"])) == [:must_move(b)]
  expect sample.cautions(sample_post("e", 20, ["d"])).is_empty()
}

test "posts that wait for each other in a ring are in a deadlock" {
  (a, b, c) =
    (sample_post("a", 10, ["c"]), sample_post("b", 11, ["a"]), sample_post("c", 12, ["b"]))
  sample = plan_with([copy a, copy b, copy c])
  expect sample.cautions(a) == [:deadlock(b)] and sample.cautions(c) == [:deadlock(a)]
  expect sample.way_out(a) is none

  // A post that only follows the ring can still get out of its way.
  expect sample.way_out(sample_post("d", 9, ["a"])) == Slot { date: march(11) }
}

test "a preview has only the posts that a change would turn into spoilers" {
  sample = plan_with([
    sample_post("a", 10), sample_post("early", 9, ["a"]), sample_post("hit", 15, ["a"]),
    sample_post("late", 16, ["a"]), sample_post("undated", none, ["a"]),
  ])

  expect sample.new_spoilers(sample.with_post(sample_post("a", 15))).map(it => it.id) == ["hit"]
  item = sample.news.get("a") else never
  expect sample.new_spoilers(sample.with_reveal(item, "late")).map(it => it.id) == ["a", "hit"]
}

fn timed(post: Post, clock: Str) -> Post { Post { ..post, time: Time.read(clock) } }

// Where a post at this time is moved, to follow that reveal.
fn way_after(announcement: Post, clock: Str) -> Text {
  target =
    plan_with([copy announcement]).way_out(timed(sample_post("b", 1, ["a"]), clock)) else never
  if target.time is some(time) { "{target.date.day} at {time}" } else { "{target.date.day}" }
}

test "a spoiler is moved to the first safe day that hasn't passed, and keeps its time if it can" {
  planned = timed(sample_post("a", 10), "09:00")
  expect way_after(planned, "09:15") == "10 at 09:15"
  expect way_after(planned, each("", "09:00")) == "10 at 09:01"
  expect way_after(timed(planned, each("", "23:59")), "08:00") == "11 at 08:00"

  out = timed(sample_post("a", 4, stage: :published), "09:00")
  expect way_after(out, "12:01") == "5 at 12:01" and way_after(out, "") == "5"
  expect way_after(out, each("08:00", "11:59", "12:00")) == "5 at 12:00"

  expect way_after(timed(sample_post("a", 5), "11:51"), "11:55") == "5 at 12:01"
  expect way_after(timed(sample_post("a", 5), "11:50"), "11:55") == "6 at 11:55"
}
