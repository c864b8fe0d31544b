// Applies the safety rule to the saved posts, and withdraws the ready marks that break it.
import calls
import time { Date }
import ../share/safety
import ./state { Post, State }

// The harm that this app is there to prevent. It shares no code with what it judges.
pub spec fn gives_news_away(db: State, id: Text) -> Bool {
  would_give_news_away(db, id, db.posts.row(id)?.date)
}

pub spec fn would_give_news_away(db: State, id: Text, date: Date?) -> Bool {
  db.posts.row(id) is some(post) and any news_id in post.mentions {
    not (db.reveals.row(news_id) is some(reveal_id)
      and (reveal_id == id
        or (db.posts.row(reveal_id)?.date is some(first)
          and date is some(second)
          and first < second)))
  }
}

pub fn is_safe(db: State, id: Text) -> Bool {
  claim result == not gives_news_away(db, id)

  post = db.posts.get(id) else return true
  post.mentions.all(news_id => {
    db.reveals.get(news_id) == id or safety.comes_after(post.date, reveal_date(db, news_id))
  })
}

fn reveal_date(db: State, news_id: Text) -> Date? {
  db.posts.get(try db.reveals.get(news_id))?.date
}

fn is_wrongly_cleared(db: State, id: Text) -> Bool {
  db.posts.get(id) is some(post) and post.stage.is_cleared() and not is_safe(db, id)
}

pub spec fn nothing_cleared_spoils(db: State) -> Bool {
  every id: Text {
    if db.posts.row(id)?.stage is some(:ready | :published) { not gives_news_away(db, id) }
  }
}

pub proof fn nothing_spoils_at_first() { claim nothing_cleared_spoils(State {}) }

pub fn cleared_posts_are_safe(db: State) -> Bool {
  claim result == nothing_cleared_spoils(db)

  not db.posts.all().keys().any(id => is_wrongly_cleared(db, id))
}

// Every change to a date, a tick or a reveal ends with this.
pub fn withdraw_unsafe_marks(edit db: State) {
  // Each unsafe ready post loses its mark, and nothing else changes.
  claim identical(db, State { ..old db, posts: db.posts })
  claim if succeeds {
    every id: Text { db.posts.row(id) == after_withdrawal(old db, id) }
  }

  claim if succeeds { nothing_cleared_spoils(db) }

  // A slip is only refused if it's too late to stop the spoiler.
  claim fails == any id: Text {
    (old db).posts.row(id)?.stage == :published and gives_news_away(old db, id)
  }

  overtaken = db.posts.all().keys().filter(id => is_wrongly_cleared(db, id))
  prove every id: Text { overtaken.has(id) == is_wrongly_cleared(db, id) }
  if overtaken.any(id => db.posts.get(id)?.stage == :published) {
    fail calls.invalid(
      "A post with this news in it is already published, so the reveal can't be put off past that."
    )
  }

  for done, id in overtaken {
    invariant every other: Text {
      db.posts.row(other)
        == if overtaken[..done].has(other) {
          after_withdrawal(old db, other)
        } else {
          (old db).posts.row(other)
        }
    }

    _ = db.posts.update(id, post => { post.stage = :withdrawn })
  }
}

spec fn after_withdrawal(db: State, id: Text) -> Post? {
  withdrawn_if_unsafe(db, id, db.posts.row(id))
}

pub spec fn withdrawn_if_unsafe(db: State, id: Text, row: Post?) -> Post? {
  post = try row
  if post.stage is :ready and gives_news_away(db, id) {
    Post { ..post, stage: :withdrawn }
  } else {
    post
  }
}
