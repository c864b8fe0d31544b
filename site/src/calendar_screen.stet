// Every channel's posts, a month at a time.
import icons { Icon }
import locale
import time { YearMonth }
import ../../share/plan { Channel, News, Plan, Post }
import ../../src/planning
import ./layout { Shell }
import ./month_grid { MonthGrid }
import ./post_form { NewPostButton }
import ./words

fn posts_to_show(plan: Plan, followed: News?, only_mine: Bool) -> List<Post> {
  plan.posts_where(post => match followed {
    some(item) => post.mentions.has(item.id) or item.reveal_id == post.id
    none => post.is_mine or not only_mine
  })
}

// `only` is "mine", or the id of a piece of news, or "" for every post.
view CalendarScreen(edit month: YearMonth? = none, edit only: Text = "") at "/" in Shell {
  live plan = await Server.planning.current()
  live shown_month = @month else @plan.today().year_month()
  live followed = @plan.news.get(@only)
  live posts = posts_to_show(@plan, @followed, @only == "mine")

  <title>"Calendar"</title>
  <main class="flow calendar">
    <header>
      <h1>{locale.date(@shown_month.first_day(), :month_and_year)}</h1>
      <div class="row months">
        <button
          class="icon ghost"
          aria-label="Previous month"
          on.click={@month = @shown_month.plus_months(-1)}
        >
          <Icon name={icons.chevron_left}/>
        </button>
        <button class="ghost" on.click={@month = none}>"Today"</button>
        <button
          class="icon ghost"
          aria-label="Next month"
          on.click={@month = @shown_month.plus_months(1)}
        >
          <Icon name={icons.chevron_right}/>
        </button>
      </div>
      <div class="row tools">
        <PostFilter plan={@plan} only={edit @only}/>
        <NewPostButton plan={@plan}/>
      </div>
    </header>
    if @plan.posts.is_empty() { <FirstSteps plan={@plan}/> }
    <SpoilerAlert count={@plan.my_spoiler_count()}/>
    <MonthGrid plan={@plan} month={@shown_month} posts={@posts} followed={@followed}/>
    <p class="key">
      for channel in Channel.all {
        <span><i class="swatch channel {channel.name}"></i>{channel.label}</span>
      }
      <span><Icon name={icons.megaphone}/>"Reveals news"</span>
      <span><i class="swatch under-wraps"></i>"Too early to mention it"</span>
      if not @plan.my_channels.is_empty() {
        <span class="wide-only end">"Drag a post of yours to move it."</span>
      }
    </p>
  </main>
}

view PostFilter(plan: Plan, edit only: Text) {
  // The address may name news that has been deleted.
  live shown: Text = if @only == "mine" or plan.news.has(@only) { @only } else { "" }

  <select aria-label="Show" value={@shown} on.change={@only = value}>
    <option value="">"All posts"</option>
    <option value="mine">"My posts"</option>
    <optgroup label="Follow one piece of news">
      for item in plan.upcoming_news() + plan.news_that_is_out().filter(it => it.id == @only) {
        <option value={item.id}>{item.title}</option>
      }
    </optgroup>
  </select>
}

view SpoilerAlert(count: Int) {
  if count == 0 { return }
  <p class="spoiler-alert" role="status">
    <strong>"{words.my_spoilers(count)} "</strong>
    <a href="/desk">"See why on your desk"</a>
  </p>
}

view FirstSteps(plan: Plan) {
  <p class="first-steps">
    <strong>"Nothing is planned yet. "</strong>
    if plan.is_lead {
      <a href="/team">"Invite your editors"</a> " and give each a channel, and then "
      <a href="/add-news">"list your news"</a>
      ". Once there are posts, choose the one that reveals each piece."
    } else {
      "Editors add their posts here, and tick the news that each one mentions."
    }
  </p>
}
