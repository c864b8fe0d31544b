// The boxes in which an editor ticks the news that their post mentions.
import editing { Draft }
import icons { Icon }
import ../../share/plan { News, Plan, Post }
import ./words

// `post` is as it's been typed so far.
pub view NewsTicks(plan: Plan, post: Post, edit ticks: Draft<List<Text>>) {
  live out = plan.news_that_is_out()

  <fieldset>
    <legend>"Which news does it mention?"</legend>
    if plan.news.is_empty() { <p class="muted">"No news has been listed yet."</p> }
    for item in plan.upcoming_news() {
      <Tick plan={plan} post={post} item={item} ticks={edit @ticks}/>
    }

    // A lead may delete news while it's ticked here.
    for id in post.mentions if not plan.news.has(id) {
      <label class="tick">
        <input type="checkbox" value={id} checked={edit @ticks}/>"Deleted news"
      </label>
    }
    if not @out.is_empty() {
      <details>
        <summary>"News that's already out ({@out.size})"</summary>
        for item in @out {
          <Tick plan={plan} post={post} item={item} ticks={edit @ticks}/>
        }
      </details>
    }
  </fieldset>
}

view Tick(plan: Plan, post: Post, item: News, edit ticks: Draft<List<Text>>) {
  if item.reveal_id == post.id {
    <div class="tick">
      <Icon name={icons.megaphone}/>
      <span class="words">{item.title}<small>"This post reveals it."</small></span>
    </div>
  } else {
    <label class="tick">
      <input type="checkbox" aria-label={item.title} value={item.id} checked={edit @ticks}/>
      <span class="words">
        {item.title}<small>{words.reveal_plan(plan.reveal_of(item), plan.today())}</small>
      </span>
      if plan.gives_away(post, item) {
        <span class="badge danger">"Too early"</span>
      }
    </label>
  }
}
