// Shows whose posts a change would spoil, before it's saved.
import ../../share/plan { Plan }
import ./parts { PostRow }

// `except` is the id of a post that has a verdict of its own on the screen.
pub view Impact(plan: Plan, changed: Plan, except: Str = "") {
  live spoilers = plan.new_spoilers(changed).filter(post => post.id != except)

  if @spoilers.is_empty() { return }
  <div class="card stack impact" role="status">
    <strong>"{@spoilers.size.with_noun("other post", "other posts")} would give news away"</strong>
    <ul class="list">
      for post in @spoilers {
        <PostRow plan={plan} post={post}>
          if post.stage is :ready { <span class="badge warning">"Loses its mark"</span> }
        </PostRow>
      }
    </ul>
    <small class="muted">"Nobody's post is moved. Each editor sees theirs on their desk."</small>
  </div>
}
