// Where a post stands: its badge, and the warnings that go with it.
part of plan

// ## Its status

pub table Status | label: Str {
  spoiler        | "Spoiler"
  overdue        | "Overdue"
  recheck        | "Check again"
  undated        | "No date"
  draft          | "Draft"
  ready          | "Ready"
  published      | "Published"
}

pub fn Plan.status(self, post: Post) -> Status {
  // Nothing else about an unpublished post can hide that it's a spoiler.
  claim if post.stage is not :published { (result is :spoiler) == @is_spoiler_spec(post) }

  if post.stage is :published { return :published }
  if post.date is none { return :undated }
  if @is_spoiler(post) { return :spoiler }
  if @is_overdue(post) { return :overdue }
  match post.stage {
    :ready => :ready
    :withdrawn => :recheck
    else => :draft
  }
}

pub fn Plan.is_due(self, post: Post) -> Bool { schedule.is_due(post.slot(), @present.value) }

// Whether a post should have gone out, and hasn't. With a time, it's late from then, which is ten
// minutes before it's overdue. With none, it has all of its day.
pub fn Plan.is_late(self, post: Post) -> Bool {
  if post.time is none { @is_overdue(post) } else { post.stage is not :published and @is_due(post) }
}

pub fn Plan.is_overdue(self, post: Post) -> Bool {
  claim result
    == (post.stage is not :published and schedule.is_overdue_spec(post.slot(), @present.value))

  post.stage is not :published and schedule.is_overdue(post.slot(), @present.value)
}

// ## Its warnings

// Why the dates that a post depends on can't be trusted. Each case has the reveal that's at fault.
pub type Caution = deadlock(Post) | overdue(Post) | must_move(Post)

pub fn Plan.cautions(self, post: Post) -> List<Caution> {
  if post.stage is :published { return [] }
  @ahead_of(post).filter_map(other => {
    if other.id == post.id { return none }
    if @waits(other).any(wait => wait.news.reveal_id == post.id) { return Caution.deadlock(other) }
    if @is_spoiler(other) { return Caution.must_move(other) }
    if @is_overdue(other) { Caution.overdue(other) } else { none }
  })
}

fn Plan.is_deadlocked(self, post: Post) -> Bool {
  @cautions(post).any(caution => caution is :deadlock(_))
}

// Whether a post has a caution that its status gives no hint of.
pub fn Plan.is_at_risk(self, post: Post) -> Bool {
  @status(post) is :draft | :ready and not @cautions(post).is_empty()
}

// The reveals that a post waits for, those that they wait for, and so on.
fn Plan.ahead_of(self, post: Post) -> List<Post> {
  var found = Map<Text, Post>(), to_visit = @waits(post)
  while to_visit.pop() is some(wait) {
    next = wait.announcement else continue
    if found.has(next.id) or next.stage is :published { continue }
    to_visit.extend(@waits(next))
    found[next.id] = next
  }

  found.values()
}
