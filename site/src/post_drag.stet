// Follows an editor who's dragging a post over the calendar's days, and moves it at the drop.
import browser
import calls { Seen }
import time { Date }
import extra/sortable/dragging
import ../../share/plan { Plan, Post, PostFacts }
import ../../share/schedule { Slot }
import ./moving { move_post }

pub helper post_drag(plan: Plan, days: [Date]) {
  var picked_up: PostFacts? = none
  pub var target: Date? = none

  live gesture = dragging.drag<PostFacts>(
    on.lift: @picked_up = value,
    on.follow: aim(),
    on.drop: put_down(),
    on.cancel: let_go(),
  )

  pub live held = @picked_up?.post
  pub live is_given_up = @gesture.is_lifted and @held is none  // until its editor lets go
  pub live pointer = @gesture.pointer

  // The plan as it would be after a drop here.
  pub live preview = if @held is some(post) and @target is not none {
    plan.with_post(Post { ..post, date: @target })
  } else {
    plan
  }

  pub fn begin(post: Post, handle: EventHandle) { @gesture.begin(plan.facts_about(post), handle) }

  // The days can shift under a pointer that stays still, as when the page scrolls.
  task keep_aiming {
    run while @held is not none

    loop {
      _ = await Window.next_frame()
      aim()
    }
  }

  task give_up_on_escape {
    run while @held is not none

    await Window.wait_for_key("Escape")
    let_go()
  }

  fn aim() {
    if @held is none { return }
    seen = day_id_at(@pointer)
    @target = days.first_where(day => day >= plan.today() and seen == "{day_id(day)}")
  }

  fn let_go() { (@picked_up, @target) = (none, none) }

  action put_down() {
    overlap if running

    aim()  // in case the page has scrolled since the last frame
    (dropped, day) = (copy @picked_up, @target)
    let_go()
    if dropped is some(facts) and day is some(date) and facts.post.date != date {
      // allow(unchecked-edit): these facts are from the pick-up, and no refresh changes them.
      await move_post(plan, Seen.of(facts), Slot { date, time: facts.post.time })
    }
  }
}

pub fn day_id(day: Date) -> HtmlName { "day-{day.year}-{day.month}-{day.day}" }

// A day's box isn't enough to go by, since a bar or a toast may be covering it.
fn day_id_at(pointer: dragging.Point) -> Text? {
  document.element_from_point(pointer.x, pointer.y)?.closest(".day")?.id
}
