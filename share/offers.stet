// Where "Move to" and the form's "Use" take a post.
part of plan

// Posts that wait for each other get no offer, since they would only leapfrog.
pub fn Plan.way_out(self, post: Post) -> Slot? {
  spec present = @present.value
  claim (result is not none) == (@earliest(post) is :from(_) and not @is_deadlocked(post))

  // Nobody is sent to a day or a time that has passed, so taking the offer leaves no post overdue.
  claim if result is some(target) {
    not minute_has_passed_spec(target, present)
      and not @is_overdue(Post { ..post, date: target.date, time: target.time })
  }

  // It's safe there, and wouldn't be on any earlier day that hasn't passed.
  claim if result is some(target) {
    not @is_too_early(post, target) and every slot: Slot {
      if present.today <= slot.date < target.date { @is_too_early(post, slot) }
    }
  }

  // Its time only changes if it has to, and then to the first that's safe and hasn't passed.
  claim if result is some(target) and target.time != post.time {
    unchanged = Slot { ..target, time: post.time }
    target.time is not none
      and (@is_too_early(post, unchanged) or minute_has_passed_spec(unchanged, present))
      and every slot: Slot {
        if comes_after_spec(target, slot) {
          @is_too_early(post, slot) or minute_has_passed_spec(slot, present)
        }
      }
  }

  safe = try @first_safe_slot(post)
  if @is_deadlocked(post) { return none }

  // An editor may type a time from earlier today, but an offer of one could leave their post
  // overdue as soon as they took it. The current minute is later, so it's safe too.
  if schedule.minute_has_passed(safe, @present.value) {
    Slot { date: @today(), time: @present.value.time }
  } else {
    safe
  }
}

// On the first safe day that hasn't passed, at the post's own time if that's safe there.
fn Plan.first_safe_slot(self, post: Post) -> Slot? {
  earliest = @earliest(post)
  :from(first) = earliest else return none
  kept = Slot { date: max(first.date, @today()), time: post.time }
  if earliest.allows(kept) { kept } else { first }
}
