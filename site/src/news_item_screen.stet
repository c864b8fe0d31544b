// One piece of news, with the posts that have it in the order that they go out.
import calls
import icons { Icon }
import router
import widgets/dialog
import ../../share/plan { News, Plan }
import ../../src/news
import ../../src/planning
import ./layout { Shell }
import ./parts { PostList }
import ./reveal_chooser { RevealChooser }
import ./words

view NewsItemScreen(id: Text) at "/news/{id}" in Shell {
  live plan = await Server.planning.current()
  live details = await Server.news.details(id)

  item = @plan.news.get(id) else return

  <title>{item.title}</title>
  <main class="flow">
    <header>
      <hgroup>
        <h1>{item.title}</h1>
        <p>{words.reveal_plan(@plan.reveal_of(item), @plan.today())}</p>
      </hgroup>
      if @plan.is_lead {
        <a class="button" href="/news/{id}/edit"><Icon name={icons.pencil}/>"Edit"</a>
        <DeleteButton item={item}/>
      }
    </header>
    <div class="with-aside">
      <RunningOrder plan={@plan} item={item}/>
      <aside class="stack roomy">
        if @plan.is_lead { <RevealChooser plan={@plan} item={item}/> }
        if not @details.notes.is_blank() {
          <div class="stack tight">
            <h2>"What editors should know"</h2><p class="notes">{@details.notes}</p>
          </div>
        }
      </aside>
    </div>
  </main>
}

view RunningOrder(plan: Plan, item: News) {
  live mentions = plan.mentions_of(item)
  live too_early = @mentions.filter(post => plan.gives_away(post, item))
  live others = @mentions.filter(post => not plan.gives_away(post, item))

  <div class="stack roomy">
    if not @too_early.is_empty() {
      <div class="too-early">
        <h2 class="danger">"Would give it away"</h2>
        <PostList plan={plan} posts={@too_early}/>
      </div>
    }
    <div class="the-reveal">
      <h2><Icon name={icons.megaphone}/>"The reveal"</h2>
      if plan.reveal_of(item) is some(post) {
        <PostList plan={plan} posts={[post]}/>
      } else {
        <p class="muted">
          "Until a lead chooses one, no date is safe for a post that mentions this."
        </p>
      }
    </div>
    <div class="afterward">
      <h2>"Mentions to follow"</h2>
      if @others.is_empty() {
        <p class="muted">"There are none."</p>
      } else {
        <PostList plan={plan} posts={@others}/>
      }
    </div>
  </div>
}

view DeleteButton(item: News) {
  live decision = calls.deciding_on(item)

  <button
    class="icon"
    aria-label="Delete news"
    data-tip="Delete news"
    on.click={
      if await dialog.confirm("Delete “{item.title}”?", accept: "Delete", is_destructive: true) {
        await Server.news.delete(@decision.seen)
        router.replace("/news")
      }
    }
  >
    <Icon name={icons.trash_2}/>
  </button>
}
