// Says whether a post is safe on its date, and why not.
import icons { Icon }
import ../../share/plan { Plan, Post }
import ./words

// The children are buttons.
pub view Verdict(plan: Plan, post: Post, children: view()) {
  live given_away = plan.given_away(post)
  live tone: Literal = if plan.is_spoiler(post) {
    "unsafe"
  } else if post.date is none {
    "undated"
  } else {
    "safe"
  }

  <div class="verdict {@tone}" role="status">
    <h2>
      if plan.is_spoiler(post) {
        <Icon name={icons.triangle_alert}/>"This would give news away"
      } else if post.date is none {
        <Icon name={icons.calendar_off}/>"Not scheduled yet"
      } else {
        <Icon name={icons.shield_check}/>"Safe on {words.slot(post.slot(), plan.today())}"
      }
    </h2>
    for wait in @given_away key wait.news.id { <p>{words.why_too_early(plan, wait)}</p> }
    <p>
      "Earliest safe date: " <strong>{words.earliest(plan.earliest(post), plan.today())}</strong>
    </p>
    children()
  </div>
  <Cautions plan={plan} post={post}/>
}

// These go below a spoiler's red lines, which already say if a reveal that they name is overdue.
pub view Cautions(plan: Plan, post: Post) {
  for i, caution in plan.cautions(post) key i {
    is_repeat = caution is :overdue(announcement)
      and plan.given_away(post).any(wait => wait.news.reveal_id == announcement.id)
    if is_repeat { continue }
    <p class="caution"><Icon name={icons.info}/>{words.caution(caution, plan.today())}</p>
  }
}
