// The people in the scenes, and short ways to make their calls. A scene starts on Monday, March 1,
// 2027.
import calls { Edit, ExportCall, Seen }
import time
import time { Date, TimeOfDay }
import server/scenarios { Checkpoint, TestClient, checkpoint, move_clock, wait }
import ../share/plan { Channel, News, Plan, Post, PostFacts }
import ../share/schedule { Slot, Time }
import ./account { signed_in }
import ./main { play }
import ./marks
import ./news
import ./people { invited }
import ./planning
import ./posts
import ./state { Title }

// Nia edits the newsletter, Wes the website, and Sam the social posts.
pub data Office { lead: TestClient, nia: TestClient, wes: TestClient, sam: TestClient }

pub fn at_the_office(scene: fn(Office)) { play(() => scene(open_office())) }

pub fn open_office() -> Office {
  Office {
    lead: signed_in("lead"),
    nia: editor("Nia", :newsletter),
    wes: editor("Wes", :website),
    sam: editor("Sam", :social),
  }
}

pub fn editor(name: Str, channel: Channel) -> TestClient {
  (client, id) = invited(name)
  signed_in("lead").send(Server.people.set_channel(id, channel, true))
  client
}

pub fn march(day: Int) -> Date { Date.of(2027, 3, day) else panic("not a day in March") }

pub fn at(written: Str) -> Time { Time.read(written) else panic("not a time") }

fn time_if_given(written: Str) -> Time? {
  if written == "" { none } else { at(written) }
}

// A day in March, with a time if one is given.
pub fn slot(day: Int, time: Str = "") -> Slot {
  Slot { date: march(day), time: time_if_given(time) }
}

pub fn plan_of(client: TestClient) -> Plan { client.send(Server.planning.current()) }

pub fn post_of(client: TestClient, id: Str) -> Post {
  plan_of(client).posts.get(id) else panic("no such post")
}

pub fn seen(client: TestClient, id: Str) -> Seen<PostFacts> {
  shown = plan_of(client)
  Seen.of(shown.facts_about(shown.posts.get(id) else panic("no such post")))
}

pub fn add_news(lead: TestClient, title: Title) -> Text {
  lead.send(Server.news.add(news.Details { title }))
}

pub fn add_post(
  client: TestClient,
  title: Title,
  date: Date?,
  mentions: List<Text> = [],
  time: Str = "",
) -> Text {
  typed = posts.Details { title, date, time: time_if_given(time), mentions }
  client.send(Server.posts.add(plan_of(client).my_channels[0], typed))
}

pub fn copy_post(client: TestClient, id: Str) -> Text {
  client.send(Server.posts.copy_to(id, plan_of(client).my_channels[0]))
}

pub fn move_post(client: TestClient, id: Str, date: Date) {
  client.send(Server.posts.move(seen(client, id), date))
}

pub fn edit_post(client: TestClient, id: Str, change: fn(edit posts.Details)) {
  saved = client.send(Server.posts.details(id))
  var typed = copy saved
  change(edit typed)
  _ = client.send(Server.posts.update(id, Edit.of(saved, typed)))
}

pub fn set_time(client: TestClient, id: Str, to: Time?) {
  edit_post(client, id, typed => { typed.time = to })
}

pub fn news_of(client: TestClient, id: Str) -> News {
  plan_of(client).news.get(id) else panic("no such news")
}

pub fn choosing(client: TestClient, news_id: Str, post_id: Text?) -> ExportCall<()> {
  post = post_id.map(id => post_of(client, id))
  Server.news.choose_reveal(Seen.of(news.Choice { news: news_of(client, news_id), post }))
}

// Lists a piece of news, which a new post of Wes's reveals. Returns the ids of the two.
pub fn announce(office: Office, title: Title, date: Date?, time: Str = "") -> (Text, Text) {
  news_id = add_news(office.lead, title)
  post_id = add_post(office.wes, Title.of("{title} story") else never, date, time: time)
  office.lead.send(choosing(office.lead, news_id, post_id))
  (news_id, post_id)
}

pub fn mark_ready(client: TestClient, id: Str) { client.send(Server.marks.ready(seen(client, id))) }

pub fn mark_published(client: TestClient, id: Str) {
  client.send(Server.marks.published(seen(client, id)))
}

pub fn take_mark_back(client: TestClient, id: Str) {
  client.send(Server.marks.back_to_draft(seen(client, id)))
}

pub fn add_ready_post(
  client: TestClient,
  title: Title,
  date: Date,
  mentions: List<Text> = [],
  time: Str = "",
) -> Text {
  id = add_post(client, title, date, mentions, time)
  mark_ready(client, id)
  id
}

// The ids of the news and its posts, and a checkpoint from when they were all in place.
pub data Grant { id: Text, story: Text, thanks: Text, roundup: Text, since: Checkpoint }

// Wes's story reveals a grant on March 2. Sam's thanks on March 3 and Nia's roundup on March 5
// mention it, and all three are ready.
pub fn plan_grant(team: Office) -> Grant {
  (id, story) = announce(team, "Grant", march(2))
  mark_ready(team.wes, story)
  thanks = add_ready_post(team.sam, "Thanks", march(3), [id])
  roundup = add_ready_post(team.nia, "Roundup", march(5), [id])
  Grant { id, story, thanks, roundup, since: once_mail_is_sent() }
}

// The same grant is launched in one morning. The story is on March 2 at 09:00, the thanks at 09:15
// and the roundup at 12:00. This also returns the id of Nia's ready recap, on March 3.
pub fn plan_launch(team: Office) -> (Grant, Text) {
  (id, story) = announce(team, "Grant", march(2), time: "09:00")

  // These are added backward, so that their ids don't put them in order.
  recap = add_ready_post(team.nia, "Recap", march(3), [id])
  roundup = add_ready_post(team.nia, "Roundup", march(2), [id], time: "12:00")
  thanks = add_ready_post(team.sam, "Thanks", march(2), [id], time: "09:15")
  mark_ready(team.wes, story)
  (Grant { id, story, thanks, roundup, since: once_mail_is_sent() }, recap)
}

fn once_mail_is_sent() -> Checkpoint {
  wait(1s)
  checkpoint()
}

// Each post's mark in the order of the calendar, and whether it's a spoiler.
pub fn standings(team: Office) -> List<Text> {
  shown = plan_of(team.lead)
  shown.posts_where(_ => true).map(post => {
    "{post.title} {post.stage.name}{if shown.is_spoiler(post) { " spoiler" } else { "" }}"
  })
}

// The standings that a launch starts with.
pub const all_ready: List<Text> = [
  "Grant story ready", "Thanks ready", "Roundup ready", "Recap ready",
]

// How long it is until this time of a day in March, in UTC.
fn until(day: Int, time_of_day: Duration) -> Duration {
  Duration.from_ms((march(day).start_of_day() + time_of_day).ms() - checkpoint().at)
}

// Waits until this time of a day in March, in UTC. If it has no seconds, that's five seconds into
// the minute, by when the server has looked at the clock. A scene that has to be cheap, as
// when it's simulated many times, says how few jumps to get there in.
pub fn wait_until(day: Int, clock: Str, jumps: Int? = none) {
  exact = TimeOfDay.parse(clock) else panic("not a time")
  seconds = if exact.second == 0 { 5 } else { exact.second }
  remaining = until(day, 1m * Time.of(exact).minutes + 1s * seconds)
  if jumps is some(few) { return wait(remaining, jumps: few) }

  // A long wait skips most minutes, so the last five are waited for apart.
  if remaining > 5m { wait(remaining - 5m) }
  wait(min(remaining, 5m))
}

// Goes to the first second of a day in March, before the server has acted on it. To get that
// moment, the clock jumps right after the server's look at it on the minute.
pub fn jump_to_midnight(day: Int) {
  wait(Duration.from_ms(60_100 - checkpoint().at % 60_000))
  move_clock(until(day, 0s))
}

// Waits for any mail that's on its way, and returns the name that each was sent to, sorted.
pub fn mailed(since: Checkpoint) -> List<Text> {
  wait(1s)
  since.outgoing_calls("MAIL").map(mail => Text(mail.text.cut('@').0.replace("MAIL ", ""))).sorted()
}
