// Where "Move to" and the form's "Use" take a post.
part of plan

// Where "Move to" takes a post. Posts that wait for each other would only leapfrog.
pub fn Plan.way_out(self, post: Post) -> Slot? {
  claim (result is not none) == (@earliest(post) is :from(_) and not @is_deadlocked(post))

  // Nobody is sent to a day or a time that has passed, so taking the offer leaves no post overdue.
  claim if result is some(target) {
    not minute_has_passed_spec(target, @present.value) and not @is_overdue(post.with_slot(target))
  }

  // It's safe there, and wouldn't be on any earlier day that hasn't passed.
  claim if result is some(target) {
    not @is_too_early(post, target) and every slot: Slot {
      if @today() <= slot.date < target.date { @is_too_early(post, slot) }
    }
  }

  // Its time only changes if it has to, and then to the first that's safe and hasn't passed.
  claim if result is some(target) and target.time != post.time {
    unchanged = Slot { ..target, time: post.time }
    target.time is not none
      and (@is_too_early(post, unchanged) or minute_has_passed_spec(unchanged, @present.value))
      and every slot: Slot {
        if comes_after_spec(target, slot) {
          @is_too_early(post, slot) or minute_has_passed_spec(slot, @present.value)
        }
      }
  }

  earliest = @earliest(post)
  :from(first) = earliest else return none
  if @is_deadlocked(post) { return none }
  kept = Slot { date: max(first.date, @today()), time: post.time }
  safe = if earliest.allows(kept) { kept } else { first }
  if safe.date == @today()
      and safe.time is some(time)
      and time.minutes < @present.value.time.minutes {
    return Slot { date: @today(), time: @present.value.time }
  }

  safe
}
