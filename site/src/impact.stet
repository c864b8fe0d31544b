// Shows whose posts a change would spoil, before it's saved.
import ../../share/plan { Plan, Post }
import ./words

// `except` is the id of a post that has a verdict of its own on the screen.
pub view Impact(plan: Plan, changed: Plan, except: Str = "") {
  live in_the_way = changed.published_spoilers()
  live spoilers = plan.new_spoilers(changed).filter(post => post.id != except)

  if not @in_the_way.is_empty() {
    <div class="impact" role="status">
      <strong class="warning">"This can't be saved"</strong>
      <Affected plan={plan} posts={@in_the_way}/>
      <small class="muted">
        "A reveal has to come before every published post that has its news."
      </small>
    </div>
  } else if not @spoilers.is_empty() {
    <div class="impact" role="status">
      <strong class="warning">
        "{@spoilers.size.with_noun("other post", "other posts")} would give news away"
      </strong>
      <Affected plan={plan} posts={@spoilers}/>
      <small class="muted">"Nobody's post is moved. Each editor sees theirs on their desk."</small>
    </div>
  }
}

view Affected(plan: Plan, posts: [Post]) {
  <ul>
    for post in posts {
      <li>
        <a class="title" href="/posts/{post.id}">{post.title}</a>
        <small>{words.byline(post, plan.today())}</small>
        if post.stage is :ready { <small class="warning">"Loses its ready mark"</small> }
      </li>
    }
  </ul>
}
