// Shows whose posts a change would spoil, before it's saved.
import ../../share/plan { Plan }
import ./words

// `except` is the id of a post that has a verdict of its own on the screen.
pub view Impact(plan: Plan, changed: Plan, except: Str = "") {
  live spoilers = plan.new_spoilers(changed).filter(post => post.id != except)

  if @spoilers.is_empty() { return }
  <div class="impact" role="status">
    <strong class="warning">
      "{@spoilers.size.with_noun("other post", "other posts")} would give news away"
    </strong>
    <ul>
      for post in @spoilers {
        <li>
          <a class="title" href="/posts/{post.id}">{post.title}</a>
          <small>{words.byline(post, plan.today)}</small>
          if post.stage is :ready { <small class="warning">"Loses its ready mark"</small> }
        </li>
      }
    </ul>
    <small class="muted">"Nobody's post is moved. Each editor sees theirs on their desk."</small>
  </div>
}
