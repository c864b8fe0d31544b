// What needs this person's attention, most pressing first.
import ../../share/plan { Plan, Post }
import ../../src/planning
import ./layout { Shell }
import ./next_step { NextStep }
import ./parts { ChannelMark, NewsRow, PostList, StatusBadge }
import ./post_form { NewPostButton }
import ./verdict { Cautions }
import ./words

table Pile   | heading: Str {
  spoilers   | "Would give news away"
  due        | "Due to go out"
  safe_again | "Lost their ready mark, and are safe again"
  upcoming   | "Coming up"
}

fn on_my_desk(plan: Plan) -> List<Post> {
  claim every post: Post {
    result.has(post)
      == (plan.posts.values().has(post) and post.is_mine and post.stage is not :published)
  }

  plan.posts_where(post => post.is_mine_to_change())
}

fn pile_for(plan: Plan, post: Post) -> Pile {
  claim if post.stage is not :published { (result is :spoilers) == plan.is_spoiler_spec(post) }

  match plan.status(post) {
    :spoiler => :spoilers
    _ if plan.is_due(post) => :due
    :recheck => :safe_again
    else => :upcoming
  }
}

view DeskScreen() at "/desk" in Shell {
  live plan = await Server.planning.current()
  live mine = on_my_desk(@plan)

  <title>"My desk"</title>
  <main class="flow">
    <header>
      <hgroup>
        <h1>"My desk"</h1>
        if not @mine.is_empty() { <p>{words.my_spoilers(@plan.my_spoiler_count())}</p> }
      </hgroup>
      <NewPostButton plan={@plan}/>
    </header>
    if @plan.is_lead { <ForTheLead plan={@plan}/> }
    for pile in Pile.all {
      posts = @mine.filter(post => pile_for(@plan, post) == pile)
      if posts.is_empty() { continue }
      <section class={pile.name}>
        <h2>{pile.heading}</h2>
        <div>
          for post in posts { <DeskPost plan={@plan} post={post}/> }
        </div>
      </section>
    }
    if @mine.is_empty() and not @plan.is_lead {
      <p class="empty">"You have no posts coming up."</p>
    }
  </main>
}

view DeskPost(plan: Plan, post: Post) {
  live earliest = words.earliest(plan.earliest(post), plan.today())

  <article>
    <ChannelMark channel={post.channel}/>
    <div class="about">
      <p class="row">
        <a class="title" href="/posts/{post.id}">{post.title}</a>
        <StatusBadge status={plan.status(post)}/>
        if post.stage is :withdrawn and plan.is_spoiler(post) {
          <span class="badge">"Ready mark withdrawn"</span>
        }
      </p>
      <p class="muted">
        "{words.slot(post.slot(), plan.today())} · Earliest safe date: {@earliest}"
      </p>
      for item in plan.revealed_by(post.id) { <p>"It reveals “{item.title}”."</p> }
      for wait in plan.given_away(post) key wait.news.id {
        <p class="danger">{words.why_too_early(plan, wait)}</p>
      }
      <Cautions plan={plan} post={post}/>
    </div>
    <NextStep plan={plan} post={post} look="small"/>
  </article>
}

fn others_in_trouble(plan: Plan) -> List<Post> {
  plan.posts_where(post => not post.is_mine and plan.status(post) is :spoiler | :overdue)
}

view ForTheLead(plan: Plan) {
  live unplanned = plan.upcoming_news().filter(item => plan.reveal_of(item)?.date is none)
  live in_trouble = others_in_trouble(plan)

  <div class="columns">
    <section class="in-trouble">
      <h2>"Editors' posts in trouble"</h2>
      if @in_trouble.is_empty() { <p class="muted">"None is too early or overdue."</p> }
      <PostList plan={plan} posts={@in_trouble}/>
    </section>
    <section class="unplanned">
      <h2>"News with no reveal date"</h2>
      if @unplanned.is_empty() { <p class="muted">"There's none."</p> }
      <ul class="list">
        for item in @unplanned { <NewsRow plan={plan} item={item}/> }
      </ul>
    </section>
  </div>
}
