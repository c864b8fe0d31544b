// All the news, in the order that it comes out.
import icons { Icon }
import ../../share/plan { News, Plan }
import ../../src/planning
import ./layout { Shell }
import ./parts { NewsRow }
import ./timeline { Timeline, TimelineKey, TimelineScale }
import ./words

view NewsScreen() at "/news" in Shell {
  live plan = await Server.planning.current()
  live upcoming = @plan.upcoming_news()
  live out = @plan.news_that_is_out()

  <title>"News"</title>
  <main class="flow">
    <header>
      <hgroup><h1>"News"</h1><p>"What's coming up, and who gets to say it first."</p></hgroup>
      if @plan.is_lead {
        <a class="button primary" href="/add-news"><Icon name={icons.plus}/>"Add news"</a>
      }
    </header>
    if @upcoming.is_empty() {
      <p class="empty">"There's no upcoming news. The communications lead lists it here."</p>
    } else {
      <div>
        <div class="news-row"><span></span><TimelineScale today={@plan.today()}/></div>
        for item in @upcoming { <UpcomingNews plan={@plan} item={item}/> }
        <TimelineKey/>
      </div>
    }
    if not @out.is_empty() {
      <section>
        <h2>"Already out"</h2>
        <ul class="list">
          for item in @out { <NewsRow plan={@plan} item={item}/> }
        </ul>
      </section>
    }
  </main>
}

view UpcomingNews(plan: Plan, item: News) {
  live mentions = plan.mentions_of(item)
  live too_early = @mentions.count(post => plan.gives_away(post, item))

  <article class="news-row">
    <div class="summary">
      <h2><a class="title" href="/news/{item.id}">{item.title}</a></h2>
      <p class="muted">{words.reveal_plan(plan.reveal_of(item), plan.today())}</p>
      <p class="row">
        <span class="badge">{@mentions.size.with_noun("mention", "mentions")}</span>
        if @too_early > 0 { <span class="badge danger">"{@too_early} too early"</span> }
      </p>
    </div>
    <Timeline plan={plan} item={item}/>
  </article>
}
