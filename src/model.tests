// Plays random changes on the real server, and compares it and the page's verdicts and previews
// with a plain model, which shares no code with either.
import server/scenarios { TestClient }
import ../share/plan { Plan, Post }
import ./office {
  Office, add_news, add_post, at_the_office, choosing, edit_post, march, mark_ready, plan_of,
}

type PostNumber = Int where 0 <= it < 4
type NewsNumber = Int where 0 <= it < 2
type Day = Int where 1 <= it <= 5

type Step =
  | move(PostNumber, Day?)
  | tick(PostNumber, NewsNumber)
  | untick(PostNumber)
  | choose(NewsNumber, PostNumber?)
  | mark(PostNumber)

data Model {
  days: List<Day?> = [1, 2, 3, 4],
  ticks: List<(PostNumber, NewsNumber)> = [],
  reveals: List<PostNumber?> = [none, none],
  ready: List<PostNumber> = [],
}

fn Model.is_safe_on(self, post: Int, day: Int) -> Bool {
  for (ticker, news) in @ticks {
    if ticker != post { continue }
    revealer = @reveals[news] else return false
    if revealer != post and day <= (@days[revealer] else return false) { return false }
  }

  true
}

fn Model.may_be_ready(self, post: Int) -> Bool {
  @days[post] is some(day) and @is_safe_on(post, day)
}

fn Model.apply(edit self, step: Step) {
  match step {
    :move(post, day) => @days[post] = day
    :tick(post, news) => @ticks.push((post, news))
    :untick(post) => @ticks.retain(((ticker, _)) => ticker != post)
    :choose(news, post) => {
      if @reveals[news] is some(former) and former != post { @ticks.push((former, news)) }
      @reveals[news] = post
    }
    :mark(post) => @ready.push(post)
  }

  @ready = @ready.filter(post => @may_be_ready(post))
}

data World { lead: TestClient, editors: List<TestClient>, posts: List<Text>, news: List<Text> }

fn World.new(team: Office) -> World {
  editors: List<TestClient> = [team.wes, team.nia, team.sam, team.sam]
  posts = List.filled_by(4, i => add_post(editors[i], "Post", march(i + 1)))
  World {
    lead: team.lead,
    editors,
    posts,
    news: List.filled_by(2, _ => add_news(team.lead, "News")),
  }
}

fn World.apply(self, step: Step, model: Model) {
  match step {
    :move(i, day) =>
      edit_post(@editors[i], @posts[i], typed => { typed.date = day.map(it => march(it)) })
    :tick(i, news) => edit_post(@editors[i], @posts[i], typed => typed.mentions.push(@news[news]))
    :untick(i) => edit_post(@editors[i], @posts[i], typed => typed.mentions.clear())
    :choose(news, post) => @lead.send(choosing(@lead, @news[news], post.map(i => @posts[i])))
    :mark(i) => expect (mark_ready(@editors[i], @posts[i]) fails _) != model.may_be_ready(i)
  }
}

// What the page would show before the step was saved, if it previews that kind.
fn World.preview(self, now: Plan, step: Step) -> Plan? {
  match step {
    :move(i, day) =>
      now.with_post(Post { ..try now.posts.get(@posts[i]), date: day.map(it => march(it)) })
    :choose(news, post) => now.with_reveal(try now.news.get(@news[news]), post.map(i => @posts[i]))
    else => none
  }
}

// A chain of two reveals, with every post ready, so that the random steps have something to break.
const opening: List<Step> = [
  :choose(0, 0), :choose(1, 1), :tick(1, 0), :tick(2, 0), :tick(3, 1), :mark(0), :mark(1), :mark(2),
  :mark(3),
]

test "the server and the page agree with a plain model" (steps: [Step; 10]) with scenarios {
  set_time_limit(5m)
  at_the_office(team => {
    world = World(team)
    var model = Model {}, shown = plan_of(team.lead)
    for step in opening + steps.map(it => it) {
      preview = world.preview(shown, step)
      world.apply(step, model)
      model.apply(step)
      shown = plan_of(team.lead)
      for i, post in shown.posts.values() {
        expect post.date == model.days[i].map(it => march(it))
        expect (post.stage is :ready) == model.ready.any(it => it == i)
        expect shown.is_spoiler(post) == (post.date is not none and not model.may_be_ready(i))
        for day in 1..=7 {
          expect shown.earliest(post).allows(march(day)) == model.is_safe_on(i, day)
        }

        if preview is some(guess) {
          expect guess.is_spoiler(guess.posts.get(post.id) else never) == shown.is_spoiler(post)
        }
      }
    }
  })
}
