// How an editor marks their post as ready, and then as published.
import calls { Seen }
import server/backend { Tx, User }
import ../share/plan { PostFacts, Stage }
import ../share/schedule { is_due_spec }
import ./access
import ./embargo
import ./planning { are_current }
import ./posts { as_seen, check_unpublished, others_stay_put }
import ./state { Post, State }

// Whether that post's mark is all that has changed.
spec fn is_marked(before: State, after: State, id: Text, stage: Stage) -> Bool {
  identical(after, State { ..before, posts: after.posts })
    and after.posts.differs_only_at(before.posts, id)
    and before.posts.row(id) is some(post)
    and after.posts.row(id) == Post { ..post, stage }
}

export mutation ready(user: User, edit db: State, edit tx: Tx, seen: Seen<PostFacts>) {
  spec asked = seen.value.post
  claim succeeds
    == (are_current(old db, user, seen.value)
      and asked.is_mine
      and asked.stage is not :published
      and asked.date is not none
      and not embargo.gives_news_away(old db, asked.id, (old db).present(tx.now)))
  claim if succeeds { is_marked(old db, db, asked.id, :ready) }

  (id, post) = as_seen(db, user, seen)
  check_unpublished(post)
  if post.date is none { fail calls.invalid("Give this post a date first.") }
  if not embargo.is_safe(db, id, db.present(tx.now)) {
    fail calls.invalid("This post would give news away on its date, so it can't be marked ready.")
  }

  db.posts.put(id, Post { ..post, stage: :ready })
}

export mutation published(user: User, edit db: State, edit tx: Tx, seen: Seen<PostFacts>) {
  spec asked = seen.value.post
  claim succeeds
    == (are_current(old db, user, seen.value)
      and asked.is_mine
      and asked.stage is :ready
      and is_due_spec(asked.slot(), (old db).present(tx.now))
      and every news_id in asked.mentions { (old db).is_out_for(news_id, asked.id) })
  claim if succeeds { is_marked(old db, db, asked.id, :published) }

  (id, post) = as_seen(db, user, seen)
  if post.stage is not :ready {
    fail calls.invalid("Only a post that's marked ready can be published.")
  }

  if not (post.date is some(day) and day <= db.today(tx.now)) {
    fail calls.invalid("This post's day hasn't come yet. If it's going out today, move it first.")
  }

  if not schedule.is_due(post.slot(), db.present(tx.now)) {
    fail calls.invalid(
      "This post's time hasn't come yet. If it's going out now, change its time first."
    )
  }

  if post.mentions.first_where(news_id => not db.is_out_for(news_id, id)) is some(news_id) {
    title = access.news(db, user, news_id).title
    fail calls.invalid("“{title}” isn't out yet. Its reveal has to be marked published first.")
  }

  db.posts.put(id, Post { ..post, stage: :published })
}

// This also takes back a published mark that was a mistake, which can hold up other posts.
export mutation back_to_draft(user: User, edit db: State, edit tx: Tx, seen: Seen<PostFacts>) {
  spec asked = seen.value.post
  claim succeeds == (are_current(old db, user, seen.value) and asked.is_mine)
  claim if succeeds and asked.stage is not :published { is_marked(old db, db, asked.id, :draft) }
  claim if succeeds and asked.stage is :published {
    (old db).posts.row(asked.id) is some(saved)
      and db.posts.row(asked.id) == Post { ..saved, stage: :draft }
      and others_stay_put(old db, db, asked.id, (old db).present(tx.now))
  }

  (id, post) = as_seen(db, user, seen)
  db.posts.put(id, Post { ..post, stage: :draft })
  if post.stage is :published { embargo.withdraw_unsafe_marks(edit db, db.present(tx.now)) }
}
