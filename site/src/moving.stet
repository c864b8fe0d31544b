// Moves a post, after a warning if that would spoil anything.
import calls { Seen }
import locale
import widgets/dialog
import widgets/toasts
import ../../share/plan { Plan, Post, PostFacts }
import ../../share/schedule { Slot }
import ../../src/posts
import ./words

pub fn move_post(plan: Plan, seen: Seen<PostFacts>, to: Slot) {
  post = seen.value.post.with_slot(to)
  (changed, target) = (plan.with_post(post), words.slot(to, plan.today()))
  spoilers = plan.new_spoilers(changed)
  question = "Move “{post.title}” to {target}?"

  // There's nothing to ask about a move that the server will refuse, and it says why.
  if not spoilers.is_empty() and changed.published_spoilers().is_empty() {
    is_sure =
      await dialog.confirm(question, detail: consequences(post, spoilers), accept: "Move it")
    if not is_sure { return }
  }

  await Server.posts.move(seen, to.date, to.time)
  toasts.show("Moved to {target}.", kind: :success)
}

fn consequences(moved: Post, spoilers: [Post]) -> Text {
  titles = locale.list(spoilers.map(post => {
    if post.id == moved.id { "this post" } else { "{post.editor}'s “{post.title}”" }
  }))

  marks = spoilers.count(post => post.stage is :ready)
  if marks == 0 { return "If you do, {titles} would give news away." }
  "If you do, {titles} would give news away, and {marks.with_noun("ready mark", "ready marks")} would be withdrawn."
}
