// How an editor marks their post as ready, and then as published.
import calls { Seen }
import server/backend { Tx, User }
import ../share/plan
import ./access
import ./embargo
import ./posts { as_seen, check_unpublished }
import ./state { Post, State }

export mutation ready(user: User, edit db: State, seen: Seen<plan.Post>) {
  (id, post) = as_seen(db, user, seen)
  check_unpublished(post)
  if post.date is none { fail calls.invalid("Give this post a date first.") }
  if not embargo.is_safe(db, id) {
    fail calls.invalid("This post would give news away on its date, so it can't be marked ready.")
  }

  db.posts.put(id, Post { ..post, stage: :ready })
}

export mutation published(user: User, edit db: State, edit tx: Tx, seen: Seen<plan.Post>) {
  (id, post) = as_seen(db, user, seen)
  if post.stage is not :ready {
    fail calls.invalid("Only a post that's marked ready can be published.")
  }

  if not (post.date is some(day) and day <= db.today(tx.now)) {
    fail calls.invalid("This post's day hasn't come yet. If it's going out today, move it first.")
  }

  if post.mentions.first_where(news_id => not db.is_out_for(news_id, id)) is some(news_id) {
    title = access.news(db, user, news_id).title
    fail calls.invalid("“{title}” isn't out yet. Its reveal has to be marked published first.")
  }

  db.posts.put(id, Post { ..post, stage: :published })
}

// This also takes back a published mark that was a mistake.
export mutation back_to_draft(user: User, edit db: State, seen: Seen<plan.Post>) {
  (id, post) = as_seen(db, user, seen)
  db.posts.put(id, Post { ..post, stage: :draft })
}
