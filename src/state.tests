// These tests break each rule on purpose. The mutations never do, so nothing else would notice if a
// rule were weakened or removed.
import ./access { seal }
import ./office { at, march }

fn titled(title: Title) -> Private<Wording> { seal(Wording { title }) }

fn post_by(editor_id: Str, day: Int, channel: Channel = :social) -> Post {
  Post { editor_id, channel, wording: titled("A post"), date: march(day), mentions: [] }
}

fn change(edit db: State, id: Str, make_edit: fn(edit Post)) {
  expect db.posts.update(id, post => make_edit(edit post))
}

fn mark(edit db: State, id: Str, stage: Stage) {
  change(edit db, id, post => { post.stage = stage })
}

// Wes's story reveals the gala on March 10, and Sam's ready teaser mentions it the day after.
// Two published posts of Sam's have revealed the hours and the roof. Nothing reveals the café yet.
fn sample() -> State {
  var db = State {}
  db.news.insert("cafe", titled("Café"))
  for id in ["sam", "wes"] {
    db.names.put(id, "An editor")
    db.channels.put(id, [:social])
  }

  db.posts.insert("teaser", Post { ..post_by("sam", 11), mentions: ["gala"], stage: :ready })
  db.posts.insert("story", post_by("wes", 10, :website))
  db.posts.insert("older", Post { ..post_by("sam", 1), stage: :published })
  db.posts.insert("old", Post { ..post_by("sam", 2), mentions: ["hours"], stage: :published })
  for (news_id, post_id) in [("gala", "story"), ("hours", "older"), ("roof", "old")] {
    db.news.insert(news_id, titled("Some news"))
    db.reveals.put(news_id, post_id)
  }

  db
}

fn is_allowed(user_id: Str, make_edit: fn(edit State)) -> Bool {
  is_allowed_from(sample(), user_id, make_edit)
}

// Returns whether the rules let this user make this edit as March 10 begins. Only "lead" is a lead.
fn is_allowed_from(before: State, user_id: Str, make_edit: fn(edit State)) -> Bool {
  role: Role = if user_id == "lead" { :lead } else { :editor }
  var after = copy before, tx = saved_state.fake_tx(user_id, march(10).start_of_day(), role.rank())
  make_edit(edit after)
  saved_state.run_rules(before, after, edit tx)
  tx.broken_rule is none
}

test "only a lead changes the team" {
  user = each("lead", "sam")
  expect is_allowed(user, db => db.names.put("wes", "Wes")) == (user == "lead")
  expect is_allowed(user, db => db.channels.put("sam", [:website])) == (user == "lead")
  expect is_allowed(user, db => { db.time_zone = "Asia/Tokyo" }) == (user == "lead")
}

test "only a lead changes news and chooses reveals" {
  user = each("lead", "sam")
  expect is_allowed(user, db => db.reveals.put("cafe", "teaser")) == (user == "lead")
  expect is_allowed(user, db => db.news.put(each("gala", "new"), titled("Ball")))
    == (user == "lead")
}

test "a post only stops being the reveal if it's left with a tick" {
  (is_replaced, is_ticked) = (each(true, false), each(true, false))
  allowed = is_allowed("lead", db => {
    if is_replaced {
      db.reveals.put("gala", "teaser")
    } else {
      db.reveals.remove("gala")
      mark(edit db, "teaser", :withdrawn)
    }

    if is_ticked { change(edit db, "story", post => post.mentions.push("gala")) }
  })

  expect allowed == is_ticked
}

test "a published post only becomes the reveal of news that it has ticked" {
  var before = sample()
  before.reveals.put("cafe", "older")
  (is_published, is_ticked) = (each(true, false), each(true, false))
  mark(edit before, "older", :draft)
  if not is_published { mark(edit before, "old", :draft) }
  if is_ticked {
    change(edit before, "old", post => post.mentions.push("cafe"))
  }

  allowed = is_allowed_from(before, "lead", db => {
    db.reveals.put("cafe", "old")
    change(edit db, "older", post => post.mentions.push("cafe"))
  })

  expect allowed == (is_ticked or not is_published)
}

test "a post with no date can't stay ready, even if it mentions nothing" {
  stage: Stage = each(:ready, :draft)
  undated = Post { ..post_by("sam", 11), date: none, stage }
  expect is_allowed("sam", db => db.posts.put("teaser", undated)) == (stage is :draft)
}

test "editors add their own posts to their own channels" {
  expect is_allowed("sam", db => db.posts.insert("new", post_by("sam", 12)))
  expect not is_allowed("sam", db => db.posts.insert("new", post_by("wes", 12)))
  expect not is_allowed("sam", db => db.posts.insert("new", post_by("sam", 12, :website)))
  expect not is_allowed("sam", db => change(edit db, "teaser", post => { post.channel = :website }))
}

test "only its editor moves, rewords or deletes a post" {
  user = each("sam", "wes", "lead")
  moves = is_allowed(user, db => change(edit db, "teaser", post => { post.date = march(20) }))
  retimes = is_allowed(user, db => change(edit db, "teaser", post => { post.time = at("09:00") }))
  rewords =
    is_allowed(user, db => change(edit db, "teaser", post => { post.wording = titled("B") }))
  deletes = is_allowed(user, db => db.posts.remove("teaser"))
  expect [moves, retimes, rewords, deletes].all(allowed => allowed == (user == "sam"))
}

test "no post is scheduled for a day that has passed" {
  expect is_allowed("sam", db => db.posts.insert("new", post_by("sam", 10)))
  expect not is_allowed("sam", db => db.posts.put(each("new", "teaser"), post_by("sam", 9)))
  expect not is_allowed("wes", db => change(edit db, "story", post => { post.date = march(9) }))
}

test "a time is only changed on a day that hasn't passed" {
  day = each(9, 10)
  var before = sample()
  change(edit before, "story", post => { post.date = march(day) })
  expect is_allowed_from(before, "wes", db => change(edit db, "story", post => {
    post.time = at("09:00")
  })) == (day == 10)
}

test "a post with no date has no time" {
  time: Time? = each(at("09:00"), none)
  undated = Post { ..post_by("sam", 12), date: none, time }
  expect is_allowed("sam", db => db.posts.insert("new", undated)) == (time is none)
}

// This asks the one rule, since the safety rule would refuse some of these too.
test "ticks and reveals refer to what exists" {
  before = sample()
  var db = copy before
  match each(0..5) {
    0 => db.posts.put("new", Post { ..post_by("sam", 12), mentions: ["x"] })
    1 => db.reveals.put("x", "story")
    2 => db.reveals.put("gala", "x")
    3 => db.news.remove("gala")
    else => db.posts.remove("story")
  }

  expect not rules.links_hold(before, db)
  expect not is_allowed("lead", edited => edited.news.remove("gala"))
}

test "a reveal can only overtake a ready post if that loses its mark" {
  (is_overtaken, is_withdrawn) = (each(true, false), each(true, false))
  allowed = is_allowed("wes", db => {
    if is_overtaken {
      change(edit db, "story", post => { post.date = march(11) })
    }

    if is_withdrawn {
      change(edit db, "teaser", post => { post.stage = :withdrawn })
    }
  })

  expect allowed == (is_overtaken == is_withdrawn)
}

test "only its editor marks a post ready" {
  user = each("wes", "sam", "lead")
  expect is_allowed(user, db => change(edit db, "story", post => { post.stage = :ready }))
    == (user == "wes")
}

test "a withdrawn mark doesn't come back with any other change, even its own editor's" {
  var before = sample()
  mark(edit before, "teaser", :withdrawn)
  for id in ["teaser", "story"] {
    change(edit before, id, post => { post.editor_id = "lead" })
  }

  other_change = each(0..=4)
  if other_change == 1 {
    change(edit before, "story", post => { post.date = march(15) })
  }

  allowed = is_allowed_from(before, "lead", db => {
    mark(edit db, "teaser", :ready)
    match other_change {
      0 => {}
      1 => change(edit db, "story", post => { post.date = march(10) })
      2 => change(edit db, "teaser", post => { post.date = march(20) })
      3 => change(edit db, "teaser", post => post.mentions.clear())
      else => db.reveals.put("cafe", "teaser")
    }
  })

  expect allowed == (other_change == 0)
}

test "a safe post doesn't lose its mark as its editor moves it" {
  stage: Stage = each(:ready, :withdrawn, :draft)
  allowed = is_allowed("sam", db => {
    change(edit db, "teaser", post => { post.date = march(20) })
    mark(edit db, "teaser", stage)
  })

  expect allowed == (stage is :ready)
}

test "a new post is a draft" {
  stage: Stage = each(:draft, :withdrawn, :ready, :published)
  expect is_allowed("sam", db => db.posts.insert("new", Post { ..post_by("sam", 10), stage }))
    == (stage is :draft)
}

test "a post is published in its turn" {
  day = each(9, 10, 11)
  var due = sample()
  due.posts.put("new", Post { ..post_by("sam", day), stage: :ready })
  expect is_allowed_from(due, "sam", db => mark(edit db, "new", :published)) == (day <= 10)

  var hasty = sample()
  change(edit hasty, "story", post => { post.stage = each(:ready, :published) })
  before = copy hasty
  change(edit hasty, "teaser", post => { post.stage = :published })
  expect rules.published_in_turn(before, hasty, Present { today: march(11), time: at("00:00") })
    == (before.posts.get("story")?.stage == :published)
}

test "a post isn't published before its time" {
  time = each("00:00", "00:01")
  var before = sample()
  before.posts.put("new", Post { ..post_by("sam", 10), time: at(time), stage: :ready })
  expect is_allowed_from(before, "sam", db => mark(edit db, "new", :published)) == (time == "00:00")
}

test "a post that's due is only marked ready if its news is out" {
  (day, is_out) = (each(9, 10, 11), each(true, false))
  var before = sample()
  change(edit before, "story", post => { post.date = march(8) })
  change(edit before, "teaser", post => { (post.date, post.stage) = (march(day), :draft) })
  if is_out { mark(edit before, "story", :published) }
  expect is_allowed_from(before, "sam", db => mark(edit db, "teaser", :ready))
    == (is_out or day > 10)
}

test "a passing day only takes the mark from a ready post that's due ahead of its news" {
  (day, is_out) = (each(10, 11), each(true, false))
  stage: Stage = each(:ready, :published)
  var before = sample()
  change(edit before, "story", post => { post.date = march(8) })
  change(edit before, "teaser", post => { (post.date, post.stage) = (march(day), stage) })
  if is_out { mark(edit before, "story", :published) }
  expect is_allowed_from(before, "", db => mark(edit db, "teaser", :withdrawn))
    == (stage is :ready and day == 10 and not is_out)
}

test "a post is only marked ready on its reveal's day if both have times, and its own is later" {
  (first, second) = (each("", "09:00"), each("", "09:00", "09:01"))
  var before = sample()
  change(edit before, "story", post => { (post.date, post.time) = (march(11), Time.read(first)) })
  change(edit before, "teaser", post => { (post.time, post.stage) = (Time.read(second), :draft) })
  expect is_allowed_from(before, "sam", db => mark(edit db, "teaser", :ready))
    == (first == "09:00" and second == "09:01")
}

test "behind a late reveal, a post isn't marked ready once it's due or the reveal is overdue" {
  (time, clock) = (each("09:03", "12:00"), each("09:02", "09:03", "09:09", "09:10"))
  var before = sample()
  change(edit before, "story", post => { post.time = at("09:00") })
  change(edit before, "teaser", post => {
    (post.date, post.time, post.stage) = (march(10), at(time), :draft)
  })

  var after = copy before
  mark(edit after, "teaser", :ready)
  expect rules.ready_in_turn(before, after, Present { today: march(10), time: at(clock) })
    == (clock < time and clock < "09:10")
}

test "a mark is only taken back along with a withdrawal if it was a published one" {
  stage: Stage = each(:ready, :published)
  var before = sample()
  change(edit before, "story", post => { (post.date, post.stage) = (march(8), stage) })
  change(edit before, "teaser", post => { post.date = march(10) })
  allowed = is_allowed_from(before, "wes", db => {
    mark(edit db, "story", :draft)
    mark(edit db, "teaser", :withdrawn)
  })

  expect allowed == (stage is :published)
}

test "a published post stays as it is, until it goes back to being a draft" {
  expect not is_allowed("sam", db => change(edit db, "old", post => { post.date = march(10) }))
  expect not is_allowed("sam", db => change(edit db, "old", post => { post.wording = titled("B") }))
  expect not is_allowed("sam", db => db.posts.remove("old"))

  stage: Stage = each(:draft, :withdrawn, :ready)
  expect is_allowed("sam", db => mark(edit db, "old", stage)) == (stage is :draft)
}

test "a published post keeps its ticks, and only gains one for news that it stops revealing" {
  expect not is_allowed("sam", db => change(edit db, "old", post => post.mentions.clear()))

  var before = sample()
  mark(edit before, "older", :draft)
  is_replaced = each(true, false)
  allowed = is_allowed_from(before, "lead", db => {
    change(edit db, "old", post => post.mentions.push("roof"))
    if is_replaced { db.reveals.put("roof", "older") }
  })

  expect allowed == is_replaced
}

test "only a lead hands a post over, and only its editor unticks" {
  user = each("sam", "wes", "lead")
  hands_over = is_allowed(user, db => change(edit db, "teaser", post => { post.editor_id = "wes" }))
  unticks = is_allowed(user, db => change(edit db, "teaser", post => post.mentions.clear()))
  expect hands_over == (user == "lead") and unticks == (user == "sam")
}

test "a post only goes to an editor of its channel, who then stays on the team" {
  expect not is_allowed("lead", db => change(edit db, "story", post => { post.editor_id = "sam" }))
  expect not is_allowed("lead", db => db.channels.put("nobody", [:social]))

  (has_post, has_channel) = (each(true, false), each(true, false))
  var before = sample()
  before.names.put("ann", "Ann")
  if has_post { before.posts.put("new", post_by("ann", 12)) }
  if has_channel { before.channels.put("ann", [:social]) }
  expect is_allowed_from(before, "lead", db => db.names.remove("ann"))
    == not (has_post or has_channel)
}

test "an invitation only lasts while its sender is a lead" {
  expect not is_allowed("lead", db => db.invitations.put("sam", :sent_by("nobody")))
  expect is_allowed("lead", db => db.invitations.put("sam", :ended))
}
