// What an editor does with their own posts, and how a lead hands one over.
import calls { Edit, Seen }
import time { Date }
import server/backend { Staff, Tx, User }
import ../share/plan { Channel }
import ./access
import ./embargo
import ./planning { shown_post }
import ./state { Notes, Post, State, Title, Wording }

// What an editor types. `mentions` has the ids of the news that they've ticked.
pub data Details { title: Title, notes: Notes = "", date: Date? = none, mentions: List<Text> = [] }

export query details(user: User, db: State, id: Text) -> Details {
  post = access.post(db, user, id)
  Wording { title, notes } = access.open(user, post.wording)
  Details { title, notes, date: post.date, mentions: post.mentions }
}

export mutation add(
  user: User,
  edit db: State,
  edit tx: Tx,
  channel: Channel,
  typed: Details,
) -> Text {
  access.check_channel(db, user, channel)
  check_not_past(typed.date, db.today(tx.now))
  post = Post {
    editor_id: user.id,
    channel,
    wording: access.seal(Wording { title: typed.title, notes: typed.notes }),
    date: typed.date,
    mentions: listed_news(db, typed.mentions),
  }

  id = tx.new_id()
  db.posts.insert(id, post)
  id
}

export mutation update(
  user: User,
  edit db: State,
  edit tx: Tx,
  id: Text,
  change: Edit<Details>,
) -> Details {
  var post = access.own_post(db, user, id)
  check_unpublished(post)
  typed = change.over(details(user, db, id))
  if typed.date != post.date { check_not_past(typed.date, db.today(tx.now)) }
  post.wording = access.seal(Wording { title: typed.title, notes: typed.notes })
  post.date = typed.date
  post.mentions = listed_news(db, typed.mentions)
  if post.date is none { post.stage = :draft }
  db.posts.put(id, post)
  embargo.withdraw_unsafe_marks(edit db)
  details(user, db, id)
}

export mutation move(user: User, edit db: State, edit tx: Tx, seen: Seen<plan.Post>, date: Date) {
  (id, post) = as_seen(db, user, seen)
  check_unpublished(post)
  check_not_past(date, db.today(tx.now))
  db.posts.put(id, Post { ..post, date })
  embargo.withdraw_unsafe_marks(edit db)
}

export mutation delete(user: User, edit db: State, seen: Seen<plan.Post>) {
  (id, post) = as_seen(db, user, seen)
  check_unpublished(post)
  if not db.revealed_by(id).is_empty() {
    fail calls.invalid(
      "This post reveals news, so a lead has to choose another reveal before it can be deleted. To put it on hold, clear its date."
    )
  }

  db.posts.remove(id)
  _ = db.history.remove_range(:under(id))
}

// For when an editor is away, or has left.
export mutation hand_over(lead: Staff, edit db: State, seen: Seen<plan.Post>, editor_id: Text) {
  (user, id) = (User.of_staff(lead), seen.value.id)
  post = access.post(db, user, id)
  seen.check_unchanged(shown_post(db, user, id))
  if not db.channels_of(editor_id).has(post.channel) {
    fail calls.invalid("{post.channel.label} isn't one of their channels.")
  }

  db.posts.put(id, Post { ..post, editor_id })
}

// Returns the user's own post and its id, unless it has changed since their screen showed it.
pub fn as_seen(db: State, user: User, seen: Seen<plan.Post>) -> (Text, Post) {
  id = seen.value.id
  post = access.own_post(db, user, id)
  seen.check_unchanged(shown_post(db, user, id))
  (id, post)
}

pub fn check_unpublished(post: Post) {
  if post.stage is :published {
    fail calls.invalid("This post is published, so it can't be changed.")
  }
}

fn check_not_past(date: Date?, today: Date) {
  if date is some(day) and day < today {
    fail calls.invalid("That day has passed. Choose today or a later day.", field: "date")
  }
}

// Returns each of the ids once, in the order that the news was listed.
fn listed_news(db: State, ids: [Text]) -> List<Text> {
  if not ids.all(id => db.news.has(id)) {
    fail calls.invalid(
      "Some news that you ticked has been deleted. Untick it, and check what your post says."
    )
  }

  db.news.all().keys().filter(id => ids.has(id))
}
