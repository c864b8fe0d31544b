// Where a lead picks the post that reveals a piece of news, and sees first what that would spoil.
import calls
import text_search
import widgets/combobox
import widgets/dialog
import ../../share/plan { News, Plan, Post, why_it_cannot_reveal }
import ../../src/news { Choice }
import ./impact { Impact }
import ./parts { PostRow }
import ./words

pub view RevealChooser(plan: Plan, item: News) {
  var typed = ""
  var picked_id = ""

  <div class="card stack">
    <h2>
      if item.reveal_id is none { "Choose the reveal" } else { "Change the reveal" }
    </h2>
    <combobox.Combobox
      aria-label="Find a post"
      placeholder="Find a post"
      text={@typed}
      options={candidates(plan, item, @typed)}
      data-never-store=""
      on.input={@typed = value}
      on.pick={(@picked_id, @typed) = (value.id, "")}
    >
      view row(post) {
        <span class="two-lines">
          <span>{post.title}</span>
          <small class="muted">{words.byline(post, plan.today())}</small>
        </span>
      }
    </combobox.Combobox>
    if plan.posts.get(@picked_id) is some(post) {
      <Proposal key={post.id} plan={plan} item={item} post={post} on.close={@picked_id = ""}/>
    } else if can_clear(plan, item) {
      <ClearButton item={item}/>
    }
  </div>
}

// The posts that are still to go out, and then the latest that are published. In each part, those
// that already have the news come first. A published post is only offered if it does.
fn candidates(plan: Plan, item: News, typed: Str) -> List<Post> {
  // However many posts there are, the lead can choose any that's still to go out.
  claim every post in plan.posts.values() {
    if post.stage is not :published and post.id != item.reveal_id {
      result.has(post) == text_search.contains(post.title, typed)
    }
  }

  claim every post in result { post.stage is not :published or post.mentions.has(item.id) }

  found = plan.posts_where(post => {
    post.id != item.reveal_id and post.can_reveal(item) and text_search.contains(post.title, typed)
  })

  var upcoming = found.filter(post => post.stage is not :published)
  var published = found.filter(post => post.stage is :published).reversed()
  upcoming.sort_by(post => not post.mentions.has(item.id))
  published.sort_by(post => not post.mentions.has(item.id))
  published.truncate(50)
  upcoming + published
}

view Proposal(plan: Plan, item: News, post: Post, on.close) {
  live decision = calls.deciding_on(Choice { news: item, post })

  <ul class="list"><PostRow plan={plan} post={post}/></ul>

  // It may have been published since it was picked.
  if not post.can_reveal(item) and item.reveal_id != post.id {
    <p class="alert warning">{why_it_cannot_reveal}</p>
    <button on.click={on.close()}>"Cancel"</button>
    return
  }

  if post.stage is :published and not plan.is_out(item) {
    <p class="alert warning">
      "This post is already published, so the news will count as out. You can't then choose a later reveal."
    </p>
  }
  <Impact plan={plan} changed={plan.with_reveal(item, post.id)}/>
  <div class="row">
    <button
      class="primary"
      autofocus
      on.click={
        await Server.news.choose_reveal(@decision.seen)
        await on.close()
      }
    >
      "Make it the reveal"
    </button>
    <button class="ghost" on.click={on.close()}>"Cancel"</button>
  </div>
}

fn can_clear(plan: Plan, item: News) -> Bool {
  item.reveal_id is not none and plan.with_reveal(item, none).published_spoilers().is_empty()
}

view ClearButton(item: News) {
  live decision = calls.deciding_on(Choice { news: item, post: none })

  <button
    on.click={
      detail = "Every post that has this news will be unsafe, and lose its ready mark, until you choose another."
      if await dialog.confirm("Clear the reveal?", detail, accept: "Clear it") {
        await Server.news.choose_reveal(@decision.seen)
      }
    }
  >
    "Clear the reveal"
  </button>
}
