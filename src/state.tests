// These tests break each rule on purpose. The mutations never do, so nothing else would notice if a
// rule were weakened or removed.
import ./access { seal }

fn titled(title: Title) -> Private<Wording> { seal(Wording { title }) }

fn sample() -> State {
  var db = State {}
  db.news.insert("gala", titled("Gala"))
  db
}

// Returns whether the rules let this user make this edit to the sample. Only "lead" is a lead.
fn is_allowed(user_id: Str, make_edit: fn(edit State)) -> Bool {
  before = sample()
  role: Role = if user_id == "lead" { :lead } else { :editor }
  var after = copy before, tx = saved_state.fake_tx(user_id, Moment.epoch(), role.rank())
  make_edit(edit after)
  saved_state.run_rules(before, after, edit tx)
  tx.broken_rule is none
}

test "only a lead changes the team" {
  user = each("lead", "sam")
  expect is_allowed(user, db => db.names.put("wes", "Wes")) == (user == "lead")
  expect is_allowed(user, db => db.channels.put("sam", [:website])) == (user == "lead")
  expect is_allowed(user, db => { db.time_zone = "Asia/Tokyo" }) == (user == "lead")
}

test "only a lead changes the news" {
  user = each("lead", "sam")
  expect is_allowed(user, db => db.news.put(each("gala", "new"), titled("Ball")))
    == (user == "lead")
}
