// What a plan means for each post, and what a change to it would do.
part of plan

// The brief's rule, for one piece of news. It shares no code with the verdicts that it judges.
pub spec fn Plan.is_too_early_for(self, post: Post, slot: Slot, item: News) -> Bool {
  reveal_id = item.reveal_id else return true
  is_awaited = post.stage is not :published and @posts.get(reveal_id)?.stage != :published
  revealed = @posts.get(reveal_id)?.slot()
  reveal_id != post.id
    and (not comes_after_spec(slot, revealed)
      or (is_awaited and is_held_up_spec(slot, revealed, @present.value)))
}

// Only an unsaved form can have a tick for news that isn't listed, and the server refuses to save
// it.
pub spec fn Plan.is_too_early(self, post: Post, slot: Slot) -> Bool {
  any id in post.mentions {
    @news.get(id) is some(item) and @is_too_early_for(post, slot, item)
  }
}

pub spec fn Plan.is_spoiler_spec(self, post: Post) -> Bool {
  post.slot() is some(slot) and @is_too_early(post, slot)
}

// A piece of news that a post has to wait for, and the post that reveals it, if one is chosen.
pub data Wait { news: News, announcement: Post? }

pub fn Plan.reveal_of(self, item: News) -> Post? { @posts.get(try item.reveal_id) }

pub fn Plan.revealed_by(self, post_id: Str) -> List<News> {
  var found = List<News>()
  for _, item in @news {
    if item.reveal_id == post_id { found.push(item) }
  }

  found
}

pub fn Plan.facts_about(self, post: Post) -> PostFacts {
  PostFacts { post, reveals: @revealed_by(post.id).map(item => item.id) }
}

pub fn Plan.waits(self, post: Post) -> List<Wait> {
  // It waits for all the news that it has ticked and doesn't itself reveal, and for nothing else.
  claim every id in post.mentions {
    if @news.get(id) is some(item) and item.reveal_id != post.id {
      any wait in result { wait.news == item }
    }
  }

  claim every wait in result {
    wait.news.reveal_id != post.id
      and (any id in post.mentions { @news.get(id) == wait.news })
      and wait.announcement == if wait.news.reveal_id is some(id) { @posts.get(id) } else { none }
  }

  post.mentions.filter_map(id => {
    item = try @news.get(id)
    if item.reveal_id == post.id { return none }
    Wait { news: item, announcement: @reveal_of(item) }
  })
}

// A reveal that's overdue counts as going out today, with no time. One that's only a few minutes
// late counts as going out this minute.
fn Plan.expected_slot(self, announcement: Post?) -> Slot? {
  post = try announcement
  if not @is_late(post) { return post.slot() }
  Slot { date: @today(), time: if @is_overdue(post) { none } else { @present.value.time } }
}

// A post that has gone out is judged by the dates and times on the calendar.
fn Plan.slot_to_follow(self, post: Post, wait: Wait) -> Slot? {
  spec revealed = wait.announcement?.slot()
  spec is_awaited = post.stage is not :published and wait.announcement?.stage != :published
  claim every slot: Slot {
    comes_after_spec(slot, result)
      == (comes_after_spec(slot, revealed)
        and not (is_awaited and is_held_up_spec(slot, revealed, @present.value)))
  }

  if post.stage is :published {
    wait.announcement?.slot()
  } else {
    @expected_slot(wait.announcement)
  }
}

fn Plan.reveal_slots(self, post: Post) -> List<Slot?> {
  claim every slot: Slot {
    @is_too_early(post, slot) == any revealed in result { not comes_after_spec(slot, revealed) }
  }

  @waits(post).map(wait => @slot_to_follow(post, wait))
}

pub fn Plan.earliest(self, post: Post) -> Earliest {
  claim every slot: Slot { result.allows(slot) == not @is_too_early(post, slot) }

  safety.earliest(@reveal_slots(post))
}

// Where "Move to" takes a post. Posts that wait for each other would only leapfrog.
pub fn Plan.way_out(self, post: Post) -> Slot? {
  claim (result is not none) == (@earliest(post) is :from(_) and not @is_deadlocked(post))

  // Nobody is sent to a day or a time that has passed, so taking the offer leaves no post overdue.
  claim if result is some(target) {
    not minute_has_passed_spec(target, @present.value) and not @is_overdue(post.with_slot(target))
  }

  // It's safe there, and wouldn't be on any earlier day that hasn't passed.
  claim if result is some(target) {
    not @is_too_early(post, target) and every slot: Slot {
      if @today() <= slot.date < target.date { @is_too_early(post, slot) }
    }
  }

  // Its time only changes if it has to, and then to the first that's safe and hasn't passed.
  claim if result is some(target) and target.time != post.time {
    unchanged = Slot { ..target, time: post.time }
    target.time is not none
      and (@is_too_early(post, unchanged) or minute_has_passed_spec(unchanged, @present.value))
      and every slot: Slot {
        if comes_after_spec(target, slot) {
          @is_too_early(post, slot) or minute_has_passed_spec(slot, @present.value)
        }
      }
  }

  earliest = @earliest(post)
  :from(first) = earliest else return none
  if @is_deadlocked(post) { return none }
  kept = Slot { date: max(first.date, @today()), time: post.time }
  safe = if earliest.allows(kept) { kept } else { first }
  if safe.date == @today()
      and safe.time is some(time)
      and time.minutes < @present.value.time.minutes {
    return Slot { date: @today(), time: @present.value.time }
  }

  safe
}

// A post with no date isn't going out, so it gives nothing away.
pub fn Plan.is_spoiler(self, post: Post) -> Bool {
  claim result == @is_spoiler_spec(post)

  // A post that could go out now is never called safe while its news isn't out.
  claim if post.stage is not :published and is_due_spec(post.slot(), @present.value) {
    every id in post.mentions {
      if @news.get(id) is some(item) and item.reveal_id != post.id { result or @is_out(item) }
    }
  }

  // A post that shares a day with its reveal is only called safe if their times put it second.
  claim every id in post.mentions {
    if @news.get(id)?.reveal_id is some(reveal_id)
        and reveal_id != post.id
        and @posts.get(reveal_id) is some(first)
        and first.date is not none
        and first.date == post.date {
      result
        or (first.time is some(earlier)
          and post.time is some(later)
          and earlier.minutes < later.minutes)
    }
  }

  post.date is not none and not safety.is_safe(post.slot(), @reveal_slots(post))
}

pub fn Plan.my_spoiler_count(self) -> Int {
  claim result == @posts.values().count(post => post.is_mine and @is_spoiler_spec(post))

  @posts.count((_, post) => post.is_mine and @is_spoiler(post))
}

pub fn Plan.given_away(self, post: Post) -> List<Wait> {
  // A spoiler is told every piece of news that it's too early for, and no other.
  claim every item: News {
    (any wait in result { wait.news == item })
      == (post.slot() is some(slot)
        and @is_too_early_for(post, slot, item)
        and any id in post.mentions { @news.get(id) == item })
  }

  if post.date is none { return [] }
  @waits(post).filter(wait => not safety.comes_after(post.slot(), @slot_to_follow(post, wait)))
}

pub fn Plan.gives_away(self, post: Post, item: News) -> Bool {
  claim if @news.get(item.id) == item and (every id, other in @news { other.id == id }) {
    result
      == (post.mentions.has(item.id)
        and post.slot() is some(slot)
        and @is_too_early_for(post, slot, item))
  }

  @given_away(post).any(wait => wait.news.id == item.id)
}

// Returns the posts that match in the order that they go out, and then those with no date.
pub fn Plan.posts_where(self, matches: fn(Post) -> Bool) -> List<Post> {
  claim is_permutation(result, @posts.values().filter(post => matches(post)))

  var found = List<Post>()
  for _, post in @posts {
    if matches(post) { found.push(post) }
  }

  found.sort_by(post => schedule.order(post.slot()))
  found
}

// The posts that mention a piece of news, apart from its reveal.
pub fn Plan.mentions_of(self, item: News) -> List<Post> {
  @posts_where(post => post.mentions.has(item.id) and item.reveal_id != post.id)
}

// ## Where news stands

pub fn Plan.is_out(self, item: News) -> Bool { @reveal_of(item)?.stage == :published }

// When a post could first mention it.
pub fn Plan.first_mention(self, item: News) -> Earliest {
  safety.earliest([@expected_slot(@reveal_of(item))])
}

// The soonest comes first, and those with no date last.
pub fn Plan.upcoming_news(self) -> List<News> { @news_by_date().filter(item => not @is_out(item)) }

// The latest comes first.
pub fn Plan.news_that_is_out(self) -> List<News> {
  @news_by_date().filter(item => @is_out(item)).reversed()
}

fn Plan.news_by_date(self) -> List<News> {
  @news.values().sorted_by(item => schedule.order(@reveal_of(item)?.slot()))
}

// ## Where a post stands

pub table Status | label: Str {
  spoiler        | "Spoiler"
  overdue        | "Overdue"
  recheck        | "Check again"
  undated        | "No date"
  draft          | "Draft"
  ready          | "Ready"
  published      | "Published"
}

pub fn Plan.status(self, post: Post) -> Status {
  // Nothing else about an unpublished post can hide that it's a spoiler.
  claim if post.stage is not :published { (result is :spoiler) == @is_spoiler_spec(post) }

  if post.stage is :published { return :published }
  if post.date is none { return :undated }
  if @is_spoiler(post) { return :spoiler }
  if @is_overdue(post) { return :overdue }
  match post.stage {
    :ready => :ready
    :withdrawn => :recheck
    else => :draft
  }
}

pub fn Plan.is_due(self, post: Post) -> Bool { schedule.is_due(post.slot(), @present.value) }

pub fn Plan.is_overdue(self, post: Post) -> Bool {
  claim result
    == (post.stage is not :published and schedule.is_overdue_spec(post.slot(), @present.value))

  post.stage is not :published and schedule.is_overdue(post.slot(), @present.value)
}

// Whether a post should have gone out, and hasn't. With a time, it's late from then, which is ten
// minutes before it's overdue. With none, it has all of its day.
pub fn Plan.is_late(self, post: Post) -> Bool {
  if post.time is none { @is_overdue(post) } else { post.stage is not :published and @is_due(post) }
}

// Why the dates that a post depends on can't be trusted. Each case has the reveal that's at fault.
pub type Caution = deadlock(Post) | overdue(Post) | must_move(Post)

pub fn Plan.cautions(self, post: Post) -> List<Caution> {
  if post.stage is :published { return [] }
  @ahead_of(post).filter_map(other => {
    if other.id == post.id { return none }
    if @waits(other).any(wait => wait.news.reveal_id == post.id) { return Caution.deadlock(other) }
    if @is_spoiler(other) { return Caution.must_move(other) }
    if @is_overdue(other) { Caution.overdue(other) } else { none }
  })
}

fn Plan.is_deadlocked(self, post: Post) -> Bool {
  @cautions(post).any(caution => caution is :deadlock(_))
}

// Whether a post has a caution that its status gives no hint of.
pub fn Plan.is_at_risk(self, post: Post) -> Bool {
  @status(post) is :draft | :ready and not @cautions(post).is_empty()
}

// The reveals that a post waits for, those that they wait for, and so on.
fn Plan.ahead_of(self, post: Post) -> List<Post> {
  var found = Map<Text, Post>(), to_visit = @waits(post)
  while to_visit.pop() is some(wait) {
    next = wait.announcement else continue
    if found.has(next.id) or next.stage is :published { continue }
    to_visit.extend(@waits(next))
    found[next.id] = next
  }

  found.values()
}

// ## What if

pub fn Plan.with_post(self, post: Post) -> Plan {
  var changed = copy self
  changed.posts[post.id] = post
  changed
}

// As on the server, the former reveal goes on mentioning the news.
pub fn Plan.with_reveal(self, item: News, reveal_id: Text?) -> Plan {
  var changed = copy self
  changed.news[item.id] = News { ..item, reveal_id }
  if @reveal_of(item) is some(former) and not former.mentions.has(item.id) {
    changed.posts[former.id] = Post { ..former, mentions: former.mentions + [item.id] }
  }

  changed
}

// Only a preview can have any, since the server refuses a change that would make one.
pub fn Plan.published_spoilers(self) -> List<Post> {
  @posts_where(post => post.stage is :published and @is_spoiler(post))
}

// The posts that aren't spoilers now, and would be in the changed plan.
pub fn Plan.new_spoilers(self, changed: Plan) -> List<Post> {
  claim every post: Post {
    result.has(post)
      == (changed.posts.values().has(post)
        and changed.is_spoiler_spec(post)
        and @posts.get(post.id) is some(was)
        and not @is_spoiler_spec(was))
  }

  changed.posts_where(post => {
    changed.is_spoiler(post) and @posts.get(post.id) is some(was) and not @is_spoiler(was)
  })
}
