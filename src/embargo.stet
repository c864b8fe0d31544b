// Applies the safety rule to the saved posts, and withdraws the ready marks that break it.
import calls
import time { Date }
import server/backend { User }
import ../share/safety { comes_after_spec }
import ../share/schedule { Present, Slot, is_held_up_spec }
import ./access
import ./state { Post, State }

// The harm that this app is there to prevent. It's the opposite of `is_safe`, below, and the two
// share no code.
pub spec fn gives_news_away(db: State, id: Text, present: Present) -> Bool {
  would_give_news_away(db, id, db.posts.row(id)?.slot(), present)
}

pub spec fn would_give_news_away(db: State, id: Text, slot: Slot?, present: Present) -> Bool {
  is_early_by_calendar(db, id, slot) or awaits_news(db, id, slot, present)
}

// The opposite of `is_safe_by_calendar`.
spec fn is_early_by_calendar(db: State, id: Text, slot: Slot?) -> Bool {
  db.posts.row(id) is some(post) and any news_id in post.mentions {
    not (db.reveals.row(news_id) is some(reveal_id)
      and (reveal_id == id or comes_after_spec(slot, db.posts.row(reveal_id)?.slot())))
  }
}

// Whether a post and a reveal that it follows are both unpublished, when that should be out. The
// code finds such reveals with `reveal_holding_up`.
spec fn awaits_news(db: State, id: Text, slot: Slot?, present: Present) -> Bool {
  db.posts.row(id) is some(post) and post.stage is not :published and any news_id in post.mentions {
    db.reveals.row(news_id) is some(reveal_id)
      and reveal_id != id
      and db.posts.row(reveal_id)?.stage != :published
      and is_held_up_spec(slot, db.posts.row(reveal_id)?.slot(), present)
  }
}

pub fn is_safe(db: State, id: Text, present: Present) -> Bool {
  claim result == not gives_news_away(db, id, present)

  post = db.posts.get(id) else return true
  is_safe_by_calendar(db, id, post)
    and post.mentions.all(news_id => reveal_holding_up(db, id, post, news_id, present) is none)
}

// The reveals that are at fault if the clock has made this post unsafe.
pub fn reveals_holding_up(db: State, id: Text, post: Post, present: Present) -> List<Post> {
  post.mentions.filter_map(news_id => reveal_holding_up(db, id, post, news_id, present))
}

// Returns the reveal of this news, if the post can no longer count on it to go out first.
fn reveal_holding_up(db: State, id: Text, post: Post, news_id: Text, present: Present) -> Post? {
  is_at_stake = post.stage is not :published and post.date is some(day) and day <= present.today
  if not is_at_stake or db.is_out_for(news_id, id) { return none }
  first = try reveal_of(db, news_id)
  if schedule.is_held_up(post.slot(), first.slot(), present) { first } else { none }
}

fn is_safe_by_calendar(db: State, id: Text, post: Post) -> Bool {
  claim if db.posts.row(id) == post { result == not is_early_by_calendar(db, id, post.slot()) }

  post.mentions.all(news_id => {
    db.reveals.get(news_id) == id or safety.comes_after(post.slot(), reveal_of(db, news_id)?.slot())
  })
}

fn reveal_of(db: State, news_id: Text) -> Post? { db.posts.get(try db.reveals.get(news_id)) }

// This goes by the calendar alone, so it stays true of saved data however much time passes.
pub spec fn nothing_cleared_spoils(db: State) -> Bool {
  every id: Text {
    if db.posts.row(id) is some(post) and post.stage is :ready | :published {
      not is_early_by_calendar(db, id, post.slot())
    }
  }
}

pub proof fn nothing_spoils_at_first() { claim nothing_cleared_spoils(State {}) }

pub fn cleared_posts_are_safe(db: State) -> Bool {
  claim result == nothing_cleared_spoils(db)

  not db.posts.all().keys().any(id => {
    db.posts.get(id) is some(post)
      and post.stage.is_cleared()
      and not is_safe_by_calendar(db, id, post)
  })
}

// Only the clock can make this true, and clock_watch.stet then withdraws the mark.
pub spec fn is_wrongly_ready(db: State, id: Text, present: Present) -> Bool {
  db.posts.row(id)?.stage == :ready and gives_news_away(db, id, present)
}

spec fn a_published_post_spoils(db: State) -> Bool {
  any id: Text {
    db.posts.row(id) is some(post)
      and post.stage is :published
      and is_early_by_calendar(db, id, post.slot())
  }
}

// A slip is only refused if it's too late to stop the spoiler.
pub fn check_published_are_safe(db: State, user: User) {
  claim fails == a_published_post_spoils(db)

  if not db.posts.all().keys().any(id => went_out_too_early(db, id)) { return }
  title = access.open(user, first_to_go_out_too_early(db).wording).title
  fail calls.invalid(
    "“{title}” is already published with this news in it, so the reveal has to come before it."
  )
}

fn went_out_too_early(db: State, id: Text) -> Bool {
  db.posts.get(id) is some(post)
    and post.stage is :published
    and not is_safe_by_calendar(db, id, post)
}

fn first_to_go_out_too_early(db: State) -> Post {
  ids = db.posts.all().keys().filter(id => went_out_too_early(db, id))
  ids.filter_map(id => db.posts.get(id)).min_by(post => schedule.order(post.slot()))
    else panic("no post went out too early")
}

// Every change that can make a post unsafe ends with this.
pub fn withdraw_unsafe_marks(edit db: State, present: Present) {
  // Each unsafe ready post loses its mark, and nothing else changes.
  claim identical(db, State { ..old db, posts: db.posts })
  claim every id: Text { db.posts.row(id) == after_withdrawal(old db, id, present) }

  // That makes no post safer or less safe.
  claim every id: Text { db.posts.row(id)?.slot() == (old db).posts.row(id)?.slot() }
  claim every id: Text {
    gives_news_away(db, id, present) == gives_news_away(old db, id, present)
  }

  claim every id: Text {
    is_early_by_calendar(db, id, db.posts.row(id)?.slot())
      == is_early_by_calendar(old db, id, (old db).posts.row(id)?.slot())
  }

  claim every id: Text { not is_wrongly_ready(db, id, present) }
  claim if not a_published_post_spoils(old db) { nothing_cleared_spoils(db) }
  claim every id: Text { keeps_mark_unless_unsafe(old db, db, id, present) }

  overtaken = db.posts.all()
    .keys()
    .filter(id => db.posts.get(id)?.stage == :ready and not is_safe(db, id, present))
  prove every id: Text { overtaken.has(id) == is_wrongly_ready(db, id, present) }
  for done, id in overtaken {
    invariant every other: Text {
      db.posts.row(other)
        == if overtaken[..done].has(other) {
          after_withdrawal(old db, other, present)
        } else {
          (old db).posts.row(other)
        }
    }

    _ = db.posts.update(id, post => { post.stage = :withdrawn })
  }
}

pub spec fn keeps_mark_unless_unsafe(
  before: State,
  after: State,
  id: Text,
  present: Present,
) -> Bool {
  (was, became) = (before.posts.row(id)?.stage, after.posts.row(id)?.stage)
  became == was or (was == :ready and became == :withdrawn and gives_news_away(after, id, present))
}

spec fn after_withdrawal(db: State, id: Text, present: Present) -> Post? {
  withdrawn_if_unsafe(db, id, db.posts.row(id), present)
}

pub spec fn withdrawn_if_unsafe(db: State, id: Text, row: Post?, present: Present) -> Post? {
  post = try row
  if post.stage is :ready and gives_news_away(db, id, present) {
    Post { ..post, stage: :withdrawn }
  } else {
    post
  }
}

// ## What times mustn't undo

// A post on its reveal's day is only safe, ready or published if their times put it second.
pub proof fn a_shared_day_takes_two_times(db: State, id: Text, news_id: Text, present: Present) {
  claim if db.posts.row(id) is some(post)
      and post.mentions.has(news_id)
      and db.reveals.row(news_id) is some(reveal_id)
      and reveal_id != id
      and db.posts.row(reveal_id) is some(first)
      and first.date == post.date
      and (not gives_news_away(db, id, present)
        or (nothing_cleared_spoils(db) and post.stage is :ready | :published)) {
    first.time is some(earlier) and post.time is some(later) and earlier.minutes < later.minutes
  }
}

// An unpublished post that's due is only safe if every reveal that it follows is published.
pub proof fn a_due_post_waits_for_its_news(db: State, id: Text, news_id: Text, present: Present) {
  claim if db.posts.row(id) is some(post)
      and post.mentions.has(news_id)
      and post.stage is not :published
      and post.date is some(day)
      and (day, post.time?.minutes else 0) <= (present.today, present.time.minutes)
      and not gives_news_away(db, id, present) {
    db.reveals.row(news_id) is some(reveal_id)
      and (reveal_id == id or db.posts.row(reveal_id)?.stage == :published)
  }
}

// A calendar with no times is judged by the rule from before there were any, whatever time it is.
pub proof fn no_times_means_days_alone(db: State, id: Text, date: Date?, present: Present) {
  require every other: Text { db.posts.row(other)?.time is none }

  claim would_give_news_away(db, id, Slot.of(date, none), present)
    == is_early_by_days(db, id, date, present.today)
}

spec fn is_early_by_days(db: State, id: Text, date: Date?, today: Date) -> Bool {
  db.posts.row(id) is some(post) and any news_id in post.mentions {
    not (db.reveals.row(news_id) is some(reveal_id)
      and (reveal_id == id
        or (db.posts.row(reveal_id) is some(first)
          and first.date is some(first_day)
          and date is some(day)
          and first_day < day
          and (day > today or post.stage is :published or first.stage is :published))))
  }
}
