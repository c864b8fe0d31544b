// The one button that takes an editor's own post a step further, if there is such a step.
import calls
import widgets/dialog
import ../../share/plan { Plan, Post }
import ../../src/marks
import ./moving { move_post }
import ./words

pub view NextStep(plan: Plan, post: Post, look: Literal) {
  live decision = calls.deciding_on(plan.facts_about(post))

  fn publish() {
    question = "Did “{post.title}” go out on {words.slot(post.slot(), plan.today())}?"
    detail = "Other editors take a published post to mean that its news is out."
    if await dialog.confirm(question, detail, accept: "Yes, it's out") {
      await Server.marks.published(@decision.seen)
    }
  }

  if not post.is_mine_to_change() or post.date is none { return }

  if plan.is_spoiler(post) {
    target = plan.way_out(post) else return
    <button on.click={await move_post(plan, @decision.seen, target)} class={look}>
      "Move to {words.slot(target, plan.today())}"
    </button>
  } else if post.stage is not :ready {
    <button on.click={await Server.marks.ready(@decision.seen)} class={look}>"Mark ready"</button>
  } else if plan.is_due(post) {
    <button on.click={await publish()} class={look}>"Mark published"</button>
  }
}
