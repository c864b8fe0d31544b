// How an editor marks their post as ready.
import calls { Seen }
import server/backend { User }
import ../share/plan
import ./embargo
import ./posts { as_seen }
import ./state { Post, State }

export mutation ready(user: User, edit db: State, seen: Seen<plan.Post>) {
  (id, post) = as_seen(db, user, seen)
  if post.date is none { fail calls.invalid("Give this post a date first.") }
  if not embargo.is_safe(db, id) {
    fail calls.invalid("This post would give news away on its date, so it can't be marked ready.")
  }

  db.posts.put(id, Post { ..post, stage: :ready })
}

export mutation back_to_draft(user: User, edit db: State, seen: Seen<plan.Post>) {
  (id, post) = as_seen(db, user, seen)
  db.posts.put(id, Post { ..post, stage: :draft })
}
