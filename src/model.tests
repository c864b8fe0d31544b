// Plays random changes on the real server, and compares it, its mail and the page's verdicts and
// previews with a plain model, which shares no code with any of them.
import calls { Edit, Seen }
import time { Date }
import server/scenarios { Checkpoint, TestClient, checkpoint, move_clock, wait }
import ../share/plan { Channel, Plan, Post, Stage }
import ../share/schedule { Present, Slot, Time }
import ./account { mails_to }
import ./office {
  Office, add_news, add_post, at_the_office, choosing, edit_post, march, mark_published, mark_ready,
  move_post, news_of, plan_of, seen, set_time,
}
import ./people { id_of }
import ./marks
import ./posts
import ./news
import ./time_zone

type PostNumber = Int where 0 <= it < 4
type NewsNumber = Int where 0 <= it < 2
type DaysAhead = Int where -1 <= it <= 4
type MinutesAhead = Int where -11 <= it <= 15
type Minutes = Int where 1 <= it <= 12
type NewTime = no_time | first_minute | last_minute | from_now(MinutesAhead)

table Person | label: Str | first_channel: Channel {
  lead       | "Lead"     | :newsletter
  nia        | "Nia"      | :newsletter
  wes        | "Wes"      | :website
  sam        | "Sam"      | :social
}

fn Person.edits(self, channel: Channel) -> Bool {
  self is :lead or channel == @first_channel or (self is :wes and channel is :social)
}

// Each is sent by a lead or by the post's editor, except that anyone may meddle, by trying to move
// a post to today, and anyone may copy one. Whatever is deleted gets a replacement, so that later
// steps have it to work on. Copies are numbered after the first four posts.
type Step =
  | move(PostNumber, DaysAhead?)
  | drag(PostNumber, DaysAhead)
  | retime(PostNumber, NewTime)
  | meddle(PostNumber, Person)
  | tick(PostNumber, NewsNumber)
  | untick(PostNumber)
  | choose(NewsNumber, PostNumber?)
  | mark(PostNumber)
  | publish(PostNumber)
  | take_back(PostNumber)
  | delete(PostNumber)
  | delete_news(NewsNumber)
  | hand_over(PostNumber, Person)
  | copy_to(PostNumber, Person, Channel)
  | pass(Minutes)
  | next_day
  | switch_zone

// ## The model

// Day 1 is March 1, and minute 0 is midnight.
data PlainPost {
  editor: Person,
  channel: Channel,
  day: Int?,
  minute: Int? = none,
  ticks: List<Bool> = [false, false],  // by the number of the news
  stage: Stage = :draft,
}

fn new_post(editor: Person, day: Int) -> PlainPost {
  PlainPost { editor, channel: editor.first_channel, day }
}

data Model {
  today: Int = 1,
  minute: Int = 9 * 60,
  is_behind: Bool = false,  // by its time zone
  posts: List<PlainPost> = [
    new_post(:wes, 1), new_post(:nia, 2), new_post(:sam, 3), new_post(:sam, 4),
  ],
  reveals: List<PostNumber?> = [none, none],
  mailed: List<Person> = [],
}

fn Model.has_come(self, day: Int, minute: Int?) -> Bool {
  (day, minute else 0) <= (@today, @minute)
}

fn Model.is_overdue(self, i: Int) -> Bool {
  day = @posts[i].day else return false
  @posts[i].stage is not :published and @has_come(day, (@posts[i].minute else 1440) + 10)
}

fn Model.may_mention(self, i: Int, news: Int, day: Int, minute: Int?) -> Bool {
  revealer = @reveals[news] else return false
  if revealer == i { return true }
  var its_day = @posts[revealer].day else return false
  var its_minute = @posts[revealer].minute
  if @posts[i].stage is not :published and @posts[revealer].stage is not :published {
    if @has_come(day, minute) { return false }
    if @is_overdue(revealer) { (its_day, its_minute) = (@today, none) }
  }

  day > its_day
    or (day == its_day and minute is some(mine) and its_minute is some(its) and mine > its)
}

fn Model.is_safe_on(self, i: Int, day: Int, minute: Int?) -> Bool {
  [0, 1].all(news => not @posts[i].ticks[news] or @may_mention(i, news, day, minute))
}

fn Model.may_be_ready(self, i: Int) -> Bool {
  @posts[i].day is some(day) and @is_safe_on(i, day, @posts[i].minute)
}

fn Model.may_publish(self, i: Int) -> Bool {
  for news, is_ticked in @posts[i].ticks {
    if not is_ticked { continue }
    revealer = @reveals[news] else return false
    if revealer != i and @posts[revealer].stage is not :published { return false }
  }

  @posts[i].stage is :ready and @posts[i].day is some(day) and @has_come(day, @posts[i].minute)
}

fn Model.allows(self, step: Step) -> Bool {
  match step {
    :move(i, _) | :drag(i, _) | :meddle(i, _) | :tick(i, _) | :untick(i) | :mark(i) | :delete(i)
      if @posts[i].stage is :published => false
    :move(i, some(ahead)) => ahead >= 0 or @posts[i].day == @today + ahead
    :drag(_, ahead) => ahead >= 0
    :retime(i, to) => @posts[i].stage is not :published
      and ((@posts[i].day else @today) >= @today or @minute_of(to) == @posts[i].minute)
    :meddle(i, person) => person == @posts[i].editor
    :choose(news, some(i)) if @reveals[news] != i =>
      @posts[i].stage is not :published or @posts[i].ticks[news]
    :mark(i) => @may_be_ready(i)
    :publish(i) => @may_publish(i)
    :delete(i) => not @reveals.has(i)
    :delete_news(news) => @reveals[news] is none and not @posts.any(post => post.ticks[news])
    :hand_over(i, person) => person.edits(@posts[i].channel)
    :copy_to(_, person, channel) => person.edits(channel)
    else => true
  }
}

fn Model.sender(self, step: Step) -> Person {
  match step {
    :move(i, _) | :drag(i, _) | :retime(i, _) | :tick(i, _) | :untick(i) => @posts[i].editor
    :mark(i) | :publish(i) | :take_back(i) | :delete(i) => @posts[i].editor
    :meddle(_, person) | :copy_to(_, person, _) => person
    :choose(_, _) | :delete_news(_) | :hand_over(_, _) | :pass(_) | :next_day | :switch_zone =>
      :lead
  }
}

fn Model.minute_of(self, time: NewTime) -> Int? {
  match time {
    :no_time => none
    :first_minute => 0
    :last_minute => 1439
    :from_now(ahead) => (@minute + ahead).floor_mod(1440)
  }
}

fn Model.turn_clock(edit self, minutes: Int) {
  @today += (@minute + minutes).floor_div(1440)
  @minute = (@minute + minutes).floor_mod(1440)
}

fn Model.apply(edit self, step: Step) {
  match step {
    :move(i, none) => (@posts[i].day, @posts[i].minute, @posts[i].stage) = (none, none, :draft)
    :move(i, some(ahead)) | :drag(i, ahead) => @posts[i].day = @today + ahead
    :retime(i, to) => if @posts[i].day is not none { @posts[i].minute = @minute_of(to) }
    :meddle(i, _) => @posts[i].day = @today
    :tick(i, news) => @posts[i].ticks[news] = true
    :untick(i) => @posts[i].ticks.fill(false)
    :choose(news, chosen) => {
      if @reveals[news] is some(former) and former != chosen { @posts[former].ticks[news] = true }
      @reveals[news] = chosen
    }
    :mark(i) => @posts[i].stage = :ready
    :publish(i) => @posts[i].stage = :published
    :take_back(i) => @posts[i].stage = :draft
    :delete(i) => @posts[i] = new_post(@posts[i].editor, @today)
    :delete_news(_) => {}
    :hand_over(i, person) => @posts[i].editor = person
    :copy_to(i, editor, channel) => {
      var made = PlainPost { ..@posts[i], editor, channel, stage: :draft }
      if (made.day else @today) < @today { (made.day, made.minute) = (none, none) }
      for news, revealer in @reveals {
        if revealer == i { made.ticks[news] = true }
      }

      @posts.push(made)
    }
    :pass(minutes) => @turn_clock(minutes)
    :next_day => @today += 1
    :switch_zone => {
      @turn_clock(if @is_behind { 11 * 60 } else { -11 * 60 })
      @is_behind = not @is_behind
    }
  }
}

// Returns none if the step has to be refused.
fn Model.after(self, step: Step) -> Model? {
  if not @allows(step) { return none }
  var next = copy self, losers = Set<Person>(), latecomers = Set<Person>()
  next.apply(step)
  for i in 0..next.posts.size {
    if next.may_be_ready(i) { continue }
    if next.posts[i].stage is :published { return none }
    if next.posts[i].stage is :ready {
      next.posts[i].stage = :withdrawn
      losers.add(next.posts[i].editor)
      for news, is_ticked in next.posts[i].ticks {
        (some(revealer), some(day)) = (next.reveals[news], next.posts[i].day) else continue
        if is_ticked and not next.may_mention(i, news, day, next.posts[i].minute) {
          latecomers.add(next.posts[revealer].editor)
        }
      }
    }
  }

  for loser in losers {
    if step is :next_day | :pass(_) or loser != @sender(step) { next.mailed.push(loser) }
  }

  if step is :next_day | :pass(_) {
    for latecomer in latecomers { next.mailed.push(latecomer) }
  }

  told: List<Person> = match step {
    :choose(news, some(i)) if @reveals[news] != i => [@posts[i].editor]
    :hand_over(i, person) if @posts[i].editor != person => [@posts[i].editor, person]
    else => []
  }

  next.mailed.extend(told.filter(person => person != @sender(step)))
  next
}

// ## The real app

fn date_of(day: Int) -> Date { march(1).plus_days(day - 1) else panic("not a day") }

fn time_of(minutes: Int) -> Time { Time { minutes } }

// `clients` and `user_ids` are in the order of Person.all.
data World {
  clients: List<TestClient>,
  user_ids: List<Text>,
  posts: List<Text>,
  news: List<Text>,
  since: Checkpoint,
}

fn World.new(team: Office, model: Model) -> World {
  clients: List<TestClient> = [team.lead, team.nia, team.wes, team.sam]
  user_ids = Person.all.map(person => id_of(team.lead, person.name))
  for i, person in Person.all {
    for channel in Channel.all.filter(it => person.edits(it)) {
      team.lead.send(Server.people.set_channel(user_ids[i], channel, true))
    }
  }

  posts =
    model.posts.map(post => add_post(clients[Int(post.editor)], "Post", post.day.map(date_of)))
  news = model.reveals.map(_ => add_news(team.lead, "News"))
  World { clients, user_ids, posts, news, since: checkpoint() }
}

fn World.apply(edit self, step: Step, model: Model) {
  (client, today) = (copy @clients[Int(model.sender(step))], model.today)
  match step {
    :move(i, ahead) =>
      edit_post(client, @posts[i], typed => { typed.date = ahead.map(it => date_of(today + it)) })
    :drag(i, ahead) => move_post(client, @posts[i], date_of(today + ahead))
    :retime(i, to) => set_time(client, @posts[i], model.minute_of(to).map(time_of))
    :meddle(i, _) => move_post(client, @posts[i], date_of(today))
    :tick(i, news) => edit_post(client, @posts[i], typed => typed.mentions.push(@news[news]))
    :untick(i) => edit_post(client, @posts[i], typed => typed.mentions.clear())
    :choose(news, post) => client.send(choosing(client, @news[news], post.map(i => @posts[i])))
    :mark(i) => mark_ready(client, @posts[i])
    :publish(i) => mark_published(client, @posts[i])
    :take_back(i) => client.send(Server.marks.back_to_draft(seen(client, @posts[i])))
    :delete(i) => {
      client.send(Server.posts.delete(seen(client, @posts[i])))
      @posts[i] = add_post(client, "Post", date_of(today))
    }
    :delete_news(news) => {
      client.send(Server.news.delete(Seen.of(news_of(client, @news[news]))))
      @news[news] = add_news(client, "News")
    }
    :hand_over(i, person) =>
      client.send(Server.posts.hand_over(seen(client, @posts[i]), @user_ids[Int(person)]))
    :copy_to(i, _, channel) => @posts.push(client.send(Server.posts.copy_to(@posts[i], channel)))
    :pass(minutes) => jump(1m * minutes)
    :next_day => jump(24h)
    :switch_zone => {
      // At 09:00 UTC, it's still 22:00 of the day before in Pago Pago.
      zone = client.send(Server.time_zone.current())
      other: Text = if zone == "UTC" { "Pacific/Pago_Pago" } else { "UTC" }
      _ = client.send(Server.time_zone.set(Edit<Text?>.of(zone, other)))
    }
  }
}

// Lands at the start of a minute, so that the seconds which other steps take never add up to one.
fn jump(ahead: Duration) {
  move_clock(ahead - Duration.from_ms(checkpoint().at % 60_000))
  wait(2s)  // for the server to notice
}

// What the page would show before the step was saved, if it previews that kind.
fn World.preview(self, shown: Plan, step: Step, model: Model) -> Plan? {
  match step {
    :move(i, none) => shown.with_post(Post { ..try shown.posts.get(@posts[i]), date: none })
    :move(i, some(ahead)) | :drag(i, ahead) => shown.with_post(Post {
      ..try shown.posts.get(@posts[i]),
      date: shown.today().plus_days(ahead),
    })
    :retime(i, to) => shown.with_post(Post {
      ..try shown.posts.get(@posts[i]),
      time: model.minute_of(to).map(time_of),
    })
    :choose(news, post) =>
      shown.with_reveal(try shown.news.get(@news[news]), post.map(i => @posts[i]))
    else => none
  }
}

fn World.compare(self, shown: Plan, model: Model) {
  expect shown.present.value == Present { today: date_of(model.today), time: time_of(model.minute) }
  expect shown.posts.keys() == @posts.sorted() and shown.news.keys() == @news.sorted()
  for news, revealer in model.reveals {
    expect shown.news.get(@news[news])?.reveal_id == revealer.map(i => @posts[i])
  }

  // These are the times at which a verdict could change.
  var minutes: List<Int?> = [none, 0, 1439]
  for edge in model.posts.filter_map(post => post.minute) + [model.minute] {
    minutes.extend([some(edge), (edge + 1) % 1440])
  }

  for i, plain in model.posts {
    post = shown.posts.get(@posts[i]) else never
    expect post.date == plain.day.map(date_of) and post.stage == plain.stage
    expect post.time == plain.minute.map(time_of) and shown.is_overdue(post) == model.is_overdue(i)
    expect post.editor == plain.editor.label and post.channel == plain.channel
    expect @news.map(id => post.mentions.has(id)) == plain.ticks
    expect shown.is_spoiler(post) == (post.date is not none and not model.may_be_ready(i))
    earliest = shown.earliest(post)
    for day in 0..=model.today + 6 {
      for minute in minutes {
        slot = Slot { date: date_of(day), time: minute.map(time_of) }
        expect earliest.allows(slot) == model.is_safe_on(i, day, minute)
      }
    }
  }

  for person in Person.all {
    expect mails_to(person.name, @since).size == model.mailed.count(it => it == person)
  }
}

// A chain of two reveals, with every post ready, so that the later steps have something to break.
const opening: List<Step> = [
  :choose(0, 0), :choose(1, 1), :tick(1, 0), :tick(2, 0), :tick(3, 1), :mark(0), :mark(1), :mark(2),
  :mark(3),
]

// Returns the steps that were refused.
fn play_steps(team: Office, steps: [Step]) -> List<Step> {
  var model = Model {}, refused = List<Step>()
  var world = World(team, model), shown = plan_of(team.lead)
  for step in opening + steps {
    preview = world.preview(shown, step, model)
    if model.after(step) is some(next) {
      world.apply(step, model)
      model = next
    } else {
      kind: calls.CallErrorKind = match step {
        :meddle(i, person) if person != model.posts[i].editor => :forbidden
        :copy_to(_, _, _) => :forbidden
        else => :invalid
      }

      expect world.apply(step, model) fails e and e.kind == kind
      expect plan_of(team.lead) == shown
      refused.push(step)
      continue
    }

    wait(1s)  // for any mail
    shown = plan_of(team.lead)
    world.compare(shown, model)
    guess = preview else continue
    for id, post in shown.posts {
      expect guess.is_spoiler(guess.posts.get(id) else never) == shown.is_spoiler(post)
    }
  }

  refused
}

// Random steps would seldom get this far by themselves.
type Start =
  | all_ready
  | one_out
  | both_out
  | overdue
  | one_editor
  | one_morning
  | running_late
  | morning_out

// Every post is today, at 09:00, 09:03, 09:12 and 09:15.
const one_morning: List<Step> = [
  :retime(0, :from_now(0)), :retime(1, :from_now(3)), :retime(2, :from_now(12)),
  :retime(3, :from_now(15)), :drag(1, 0), :drag(2, 0), :drag(3, 0),
]

table Start.steps(self) -> List<Step> {
  :all_ready    => []
  :one_out      => [:publish(0), :next_day]
  :both_out     => [:publish(0), :next_day, :publish(1), :next_day, :take_back(0)]
  :overdue      => [:tick(2, 1), :next_day, :next_day, :next_day]
  :one_editor   => [:hand_over(0, :lead), :hand_over(1, :lead), :hand_over(2, :lead)]
  :one_morning  => one_morning
  :running_late => one_morning + [:pass(2), :pass(1), :pass(6)]
  :morning_out  => one_morning + [:publish(0), :pass(3), :publish(1)]
}

// With more steps than this, the days could outlast the team's 30-day sessions.
test "the server and the page agree with a plain model" (start: Start, steps: [Step; 26])
    with scenarios {
  set_time_limit(5m)
  at_the_office(team => { _ = play_steps(team, start.steps() + steps) })
}

test "they agree through a week that goes wrong in every way" with scenarios {
  at_the_office(team => {
    refused = play_steps(team, [
      // The first reveal slips and comes back, and is then forgotten for a day.
      :drag(0, 2), :drag(0, 0), :mark(1), :next_day, :publish(1), :mark(1), :publish(0), :mark(1),
      :publish(1),
      // It never had the second piece of news, so it's too late for it to reveal that.
      :choose(1, 0),
      // Its mark is taken back, but a post that follows it is already out.
      :mark(0), :take_back(0), :drag(0, 1), :move(0, none), :move(0, -1), :choose(0, 3), :delete(0),
      // That post becomes the reveal, and the first is deleted.
      :choose(0, 1), :delete(0),
      // Sam's last post goes to Wes, who is mailed as the second piece of news is dropped.
      :hand_over(3, :nia), :hand_over(3, :wes), :meddle(3, :sam), :take_back(1), :choose(1, none),
      :untick(1), :delete_news(1), :delete(3), :delete_news(1),
    ])

    expect refused == [
      :publish(1), :mark(1), :choose(1, 0), :mark(0), :drag(0, 1), :move(0, none), :choose(0, 3),
      :delete(0), :hand_over(3, :nia), :meddle(3, :sam), :delete_news(1),
    ]
  })
}

test "they agree through a morning that goes wrong, and on past midnight" with scenarios {
  at_the_office(team => {
    refused = play_steps(
      team,
      one_morning + [
        // The first reveal is late, and then overdue.
        :publish(1), :pass(3), :mark(1), :pass(6), :pass(1), :mark(2), :publish(0), :mark(1),
        :mark(2), :publish(1),
        // Its mark is taken back, but it still has to come before the post that's out.
        :take_back(0), :retime(0, :no_time), :retime(0, :from_now(-7)), :retime(0, :from_now(-8)),
        // The second reveal goes to the day's last minute, so it's overdue after only one.
        :take_back(1), :switch_zone, :drag(1, 0), :retime(1, :last_minute), :pass(12), :pass(12),
        :pass(12), :pass(12), :pass(12), :pass(12), :pass(12), :pass(12), :pass(12), :pass(1),
        :mark(3), :pass(1), :mark(3), :retime(1, :first_minute),
      ],
    )

    expect refused == [
      :publish(1), :mark(1), :mark(2), :retime(0, :no_time), :retime(0, :from_now(-7)), :mark(3),
      :retime(1, :first_minute),
    ]
  })
}

test "they agree on copies of reveals, of spoilers and of posts whose day has passed"
    with scenarios {
  at_the_office(team => {
    refused = play_steps(
      team,
      one_morning + [
        // The second post both mentions news and reveals some.
        :copy_to(1, :wes, :social), :copy_to(1, :nia, :social), :pass(3),
        :copy_to(1, :nia, :newsletter), :publish(0), :copy_to(0, :sam, :social), :next_day,
        :copy_to(0, :lead, :website),
        // A copy's tick outlasts the original, and keeps its news from being deleted.
        :choose(1, none), :delete(1), :delete(3), :delete_news(1),
      ],
    )

    expect refused == [:copy_to(1, :nia, :social), :delete_news(1)]
  })
}
