// Whether a post is safe, and from when.
part of plan

// ## The terms of the claims

// The brief's rule, for one piece of news. It shares no code with the verdicts that it judges.
pub spec fn Plan.is_too_early_for(self, post: Post, slot: Slot, item: News) -> Bool {
  reveal_id = item.reveal_id else return true
  is_awaited = post.stage is not :published and @posts.get(reveal_id)?.stage != :published
  revealed = @posts.get(reveal_id)?.slot()
  reveal_id != post.id
    and (not comes_after_spec(slot, revealed)
      or (is_awaited and is_held_up_spec(slot, revealed, @present.value)))
}

// Only an unsaved form can have a tick for news that isn't listed, and the server refuses to save
// it.
pub spec fn Plan.is_too_early(self, post: Post, slot: Slot) -> Bool {
  any id in post.mentions {
    @news.get(id) is some(item) and @is_too_early_for(post, slot, item)
  }
}

pub spec fn Plan.is_spoiler_spec(self, post: Post) -> Bool {
  post.slot() is some(slot) and @is_too_early(post, slot)
}

// ## What a post waits for

// A piece of news that a post has to wait for, and the post that reveals it, if one is chosen.
pub data Wait { news: News, announcement: Post? }

pub fn Plan.waits(self, post: Post) -> List<Wait> {
  // It waits for all the news that it has ticked and doesn't itself reveal, and for nothing else.
  claim every id in post.mentions {
    if @news.get(id) is some(item) and item.reveal_id != post.id {
      any wait in result { wait.news == item }
    }
  }

  claim every wait in result {
    wait.news.reveal_id != post.id
      and (any id in post.mentions { @news.get(id) == wait.news })
      and wait.announcement == if wait.news.reveal_id is some(id) { @posts.get(id) } else { none }
  }

  post.mentions.filter_map(id => {
    item = try @news.get(id)
    if item.reveal_id == post.id { return none }
    Wait { news: item, announcement: @reveal_of(item) }
  })
}

// A reveal that's overdue counts as going out today, with no time. One that's only a few minutes
// late counts as going out this minute.
fn Plan.expected_slot(self, announcement: Post?) -> Slot? {
  post = try announcement
  if not @is_late(post) { return post.slot() }
  Slot { date: @today(), time: if @is_overdue(post) { none } else { @present.value.time } }
}

// A post that has gone out is judged by the dates and times on the calendar.
fn Plan.slot_to_follow(self, post: Post, wait: Wait) -> Slot? {
  spec revealed = wait.announcement?.slot()
  spec is_awaited = post.stage is not :published and wait.announcement?.stage != :published
  claim every slot: Slot {
    comes_after_spec(slot, result)
      == (comes_after_spec(slot, revealed)
        and not (is_awaited and is_held_up_spec(slot, revealed, @present.value)))
  }

  if post.stage is :published {
    wait.announcement?.slot()
  } else {
    @expected_slot(wait.announcement)
  }
}

fn Plan.reveal_slots(self, post: Post) -> List<Slot?> {
  claim every slot: Slot {
    @is_too_early(post, slot) == any revealed in result { not comes_after_spec(slot, revealed) }
  }

  @waits(post).map(wait => @slot_to_follow(post, wait))
}

// ## The earliest safe date

pub fn Plan.earliest(self, post: Post) -> Earliest {
  claim every slot: Slot { result.allows(slot) == not @is_too_early(post, slot) }

  safety.earliest(@reveal_slots(post))
}

// When a post could first mention it.
pub fn Plan.first_mention(self, item: News) -> Earliest {
  safety.earliest([@expected_slot(@reveal_of(item))])
}

// ## Spoilers

// A post with no date isn't going out, so it gives nothing away.
pub fn Plan.is_spoiler(self, post: Post) -> Bool {
  claim result == @is_spoiler_spec(post)

  // A post that could go out now is never called safe while its news isn't out.
  claim if post.stage is not :published and is_due_spec(post.slot(), @present.value) {
    every id in post.mentions {
      if @news.get(id) is some(item) and item.reveal_id != post.id { result or @is_out(item) }
    }
  }

  // A post that shares a day with its reveal is only called safe if their times put it second.
  claim every id in post.mentions {
    if @news.get(id)?.reveal_id is some(reveal_id)
        and reveal_id != post.id
        and @posts.get(reveal_id) is some(first)
        and first.date is not none
        and first.date == post.date {
      result
        or (first.time is some(earlier)
          and post.time is some(later)
          and earlier.minutes < later.minutes)
    }
  }

  post.date is not none and not safety.is_safe(post.slot(), @reveal_slots(post))
}

pub fn Plan.my_spoiler_count(self) -> Int {
  claim result == @posts.values().count(post => post.is_mine and @is_spoiler_spec(post))

  @posts.count((_, post) => post.is_mine and @is_spoiler(post))
}

pub fn Plan.given_away(self, post: Post) -> List<Wait> {
  // A spoiler is told every piece of news that it's too early for, and no other.
  claim every item: News {
    (any wait in result { wait.news == item })
      == (post.slot() is some(slot)
        and @is_too_early_for(post, slot, item)
        and any id in post.mentions { @news.get(id) == item })
  }

  if post.date is none { return [] }
  @waits(post).filter(wait => not safety.comes_after(post.slot(), @slot_to_follow(post, wait)))
}

pub fn Plan.gives_away(self, post: Post, item: News) -> Bool {
  claim if @news.get(item.id) == item and (every id, other in @news { other.id == id }) {
    result
      == (post.mentions.has(item.id)
        and post.slot() is some(slot)
        and @is_too_early_for(post, slot, item))
  }

  @given_away(post).any(wait => wait.news.id == item.id)
}
