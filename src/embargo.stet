// Applies the safety rule to the saved posts, and withdraws the ready marks that break it.
import calls
import time { Date }
import ../share/safety
import ./state { Post, State }

// The harm that this app is there to prevent. It shares no code with what it judges.
pub spec fn gives_news_away(db: State, id: Text, today: Date) -> Bool {
  would_give_news_away(db, id, db.posts.row(id)?.date, today)
}

pub spec fn would_give_news_away(db: State, id: Text, date: Date?, today: Date) -> Bool {
  is_early_by_dates(db, id, date) or (date is some(day) and day <= today and awaits_news(db, id))
}

spec fn is_early_by_dates(db: State, id: Text, date: Date?) -> Bool {
  db.posts.row(id) is some(post) and any news_id in post.mentions {
    not (db.reveals.row(news_id) is some(reveal_id)
      and (reveal_id == id
        or (db.posts.row(reveal_id)?.date is some(first)
          and date is some(second)
          and first < second)))
  }
}

// Whether a post and a reveal that it follows are both unpublished.
spec fn awaits_news(db: State, id: Text) -> Bool {
  db.posts.row(id) is some(post) and post.stage is not :published and any news_id in post.mentions {
    db.reveals.row(news_id) is some(reveal_id)
      and reveal_id != id
      and db.posts.row(reveal_id)?.stage != :published
  }
}

pub fn is_safe(db: State, id: Text, today: Date) -> Bool {
  claim result == not gives_news_away(db, id, today)

  post = db.posts.get(id) else return true
  is_due = post.stage is not :published and post.date is some(day) and day <= today
  if is_due and not post.mentions.all(news_id => db.is_out_for(news_id, id)) { return false }
  is_safe_by_dates(db, id, post)
}

fn is_safe_by_dates(db: State, id: Text, post: Post) -> Bool {
  claim if db.posts.row(id) == post { result == not is_early_by_dates(db, id, post.date) }

  post.mentions.all(news_id => {
    db.reveals.get(news_id) == id or safety.comes_after(post.date, reveal_date(db, news_id))
  })
}

fn reveal_date(db: State, news_id: Text) -> Date? {
  db.posts.get(try db.reveals.get(news_id))?.date
}

// This goes by dates alone, so it stays true of saved data however many days pass.
pub spec fn nothing_cleared_spoils(db: State) -> Bool {
  every id: Text {
    if db.posts.row(id) is some(post) and post.stage is :ready | :published {
      not is_early_by_dates(db, id, post.date)
    }
  }
}

pub proof fn nothing_spoils_at_first() { claim nothing_cleared_spoils(State {}) }

pub fn cleared_posts_are_safe(db: State) -> Bool {
  claim result == nothing_cleared_spoils(db)

  not db.posts.all().keys().any(id => {
    db.posts.get(id) is some(post)
      and post.stage.is_cleared()
      and not is_safe_by_dates(db, id, post)
  })
}

// Only the clock can make this true, and midnight.stet then withdraws the mark.
pub spec fn is_wrongly_ready(db: State, id: Text, today: Date) -> Bool {
  db.posts.row(id)?.stage == :ready and gives_news_away(db, id, today)
}

// A slip is only refused if it's too late to stop the spoiler.
pub fn check_published_are_safe(db: State) {
  claim fails == any id: Text {
    db.posts.row(id) is some(post)
      and post.stage is :published
      and is_early_by_dates(db, id, post.date)
  }

  is_too_late = db.posts.all().keys().any(id => {
    db.posts.get(id) is some(post)
      and post.stage is :published
      and not is_safe_by_dates(db, id, post)
  })

  if is_too_late {
    fail calls.invalid(
      "A post with this news in it is already published, so the reveal can't be put off past that."
    )
  }
}

// Every change that can make a post unsafe ends with this.
pub fn withdraw_unsafe_marks(edit db: State, today: Date) {
  // Each unsafe ready post loses its mark, and nothing else changes.
  claim identical(db, State { ..old db, posts: db.posts })
  claim every id: Text { db.posts.row(id) == after_withdrawal(old db, id, today) }
  claim every id: Text { not is_wrongly_ready(db, id, today) }

  overtaken = db.posts.all()
    .keys()
    .filter(id => db.posts.get(id)?.stage == :ready and not is_safe(db, id, today))
  prove every id: Text { overtaken.has(id) == is_wrongly_ready(db, id, today) }
  for done, id in overtaken {
    invariant every other: Text {
      db.posts.row(other)
        == if overtaken[..done].has(other) {
          after_withdrawal(old db, other, today)
        } else {
          (old db).posts.row(other)
        }
    }

    _ = db.posts.update(id, post => { post.stage = :withdrawn })
  }
}

spec fn after_withdrawal(db: State, id: Text, today: Date) -> Post? {
  withdrawn_if_unsafe(db, id, db.posts.row(id), today)
}

pub spec fn withdrawn_if_unsafe(db: State, id: Text, row: Post?, today: Date) -> Post? {
  post = try row
  if post.stage is :ready and gives_news_away(db, id, today) {
    Post { ..post, stage: :withdrawn }
  } else {
    post
  }
}
