// What an editor does with their own posts, and how a lead hands one over.
import calls { Edit, Seen }
import time { Date }
import server/backend { Staff, Tx, User }
import ../share/plan { Channel, PostFacts }
import ../share/safety { comes_after_spec }
import ../share/schedule { Present, Slot, Time, day_has_passed, day_has_passed_spec }
import ./access
import ./embargo { keeps_mark_unless_unsafe, nothing_cleared_spoils, withdrawn_if_unsafe }
import ./planning { are_current, shown_facts }
import ./rules { no_link_is_broken }
import ./state { Notes, Post, State, Title, Wording }

// What an editor types. `mentions` has the ids of the news that they've ticked.
pub data Details {
  title: Title,
  notes: Notes = "",
  date: Date? = none,
  time: Time? = none,
  mentions: List<Text> = [],
}

fn Details.slot(self) -> Slot? { Slot.of(@date, @time) }

export query details(user: User, db: State, id: Text) -> Details {
  post = access.post(db, user, id)
  Wording { title, notes } = access.open(user, post.wording)
  Details { title, notes, date: post.date, time: post.time, mentions: post.mentions }
}

export mutation add(
  user: User,
  edit db: State,
  edit tx: Tx,
  channel: Channel,
  typed: Details,
) -> Text {
  claim succeeds
    == ((old db).channels_of(user.id).has(channel)
      and not day_has_passed_spec(typed.date, (old db).today(tx.now))
      and are_listed(old db, typed.mentions))
  claim if succeeds {
    is_as_typed(db, result, typed)
      and db.posts.row(result)?.channel == channel
      and db.posts.differs_only_at((old db).posts, result)
  }

  access.check_channel(db, user, channel)
  check_day_has_not_passed(typed.date, db.today(tx.now))
  post = Post {
    editor_id: user.id,
    channel,
    wording: access.seal(Wording { title: typed.title, notes: typed.notes }),
    date: none,
    mentions: listed_news(db, typed.mentions),
  }

  id = tx.new_id()
  db.posts.insert(id, post.with_slot(typed.slot()))
  id
}

// Adds a draft of the user's own from anyone's post, as that's saved now. Returns the copy's id.
export mutation copy_to(
  user: User,
  edit db: State,
  edit tx: Tx,
  id: Text,
  channel: Channel,
) -> Text {
  claim if no_link_is_broken(old db) {
    succeeds == ((old db).posts.row(id) is not none and (old db).channels_of(user.id).has(channel))
  }

  claim if succeeds {
    db.posts.row(result) is some(made)
      and made.stage is :draft
      and made.editor_id == user.id
      and made.channel == channel
      and (old db).channels_of(user.id).has(channel)
  }

  claim if succeeds { is_copy_of(old db, id, db.posts.row(result), tx.now) }

  // It changes no post that's already there, and no news.
  claim identical(db, State { ..old db, posts: db.posts })
  claim if succeeds {
    (old db).posts.row(result) is none and db.posts.differs_only_at((old db).posts, result)
  }

  // A copy of an announcement is never called safe to go out alongside it.
  claim if succeeds and any news_id: Text { (old db).reveals.row(news_id) == id } {
    every present: Present { embargo.gives_news_away(db, result, present) }
  }

  original = access.post(db, user, id)
  access.check_channel(db, user, channel)

  // Nobody schedules a post for a day that has passed, even by copying one.
  slot = if day_has_passed(original.date, db.today(tx.now)) { none } else { original.slot() }
  post = Post {
    editor_id: user.id,
    channel,
    wording: original.wording,
    date: none,
    // A reveal has its news in it without a tick, and its copy has to wait for it.
    mentions: listed_news(db, original.mentions + db.revealed_by(id)),
  }

  copy_id = tx.new_id()
  db.posts.insert(copy_id, post.with_slot(slot))
  copy_id
}

export mutation update(
  user: User,
  edit db: State,
  edit tx: Tx,
  id: Text,
  change: Edit<Details>,
) -> Details {
  spec present = (old db).present((old tx).now)
  claim if nothing_cleared_spoils(old db) {
    succeeds
      == ((old db).posts.row(id) is some(saved)
        and saved.editor_id == user.id
        and saved.stage is not :published
        and details(user, old db, id) returns shown
        and change.over(shown) returns asked
        and ((asked.date == saved.date and asked.time == saved.time)
          or not day_has_passed_spec(asked.date, (old db).today(tx.now)))
        and are_listed(old db, asked.mentions)
        and not overtakes_published(old db, id, Slot.of(asked.date, asked.time)))
  }

  claim if succeeds {
    is_as_typed(db, id, change.over(details(user, old db, id)))
      and others_stay_put(old db, db, id, present)
  }

  // Saving the form never gives a mark, and only takes one that the post can't keep.
  claim if succeeds and db.posts.row(id) is some(saved) {
    if saved.date is none {
      saved.stage is :draft
    } else {
      saved.stage == withdrawn_if_unsafe(db, id, (old db).posts.row(id), present)?.stage
    }
  }

  claim if succeeds {
    every other: Text {
      keeps_mark_unless_unsafe(old db, db, other, present)
        or (other == id
          and db.posts.row(id) is some(saved)
          and saved.date is none
          and saved.stage is :draft)
    }
  }

  var post = access.own_post(db, user, id)
  check_unpublished(post)
  typed = change.over(details(user, db, id))
  if typed.slot() != post.slot() { check_day_has_not_passed(typed.date, db.today(tx.now)) }

  post.wording = access.seal(Wording { title: typed.title, notes: typed.notes })
  post = post.with_slot(typed.slot())
  post.mentions = listed_news(db, typed.mentions)
  if post.date is none { post.stage = :draft }
  db.posts.put(id, post)
  embargo.check_published_are_safe(db, user)
  embargo.withdraw_unsafe_marks(edit db, db.present(tx.now))
  details(user, db, id)
}

// The post keeps its time, unless it's given a new one.
export mutation move(
  user: User,
  edit db: State,
  edit tx: Tx,
  seen: Seen<PostFacts>,
  date: Date,
  new_time: Time? = none,
) {
  spec asked = seen.value.post
  spec time = if new_time is none { asked.time } else { new_time }
  spec present = (old db).present((old tx).now)
  claim if nothing_cleared_spoils(old db) {
    succeeds
      == (are_current(old db, user, seen.value)
        and asked.is_mine
        and asked.stage is not :published
        and not day_has_passed_spec(date, (old db).today(tx.now))
        and not overtakes_published(old db, asked.id, Slot { date, time }))
  }

  claim if succeeds {
    (old db).posts.row(asked.id) is some(saved)
      and db.posts.row(asked.id)
        == withdrawn_if_unsafe(db, asked.id, Post { ..saved, date, time }, present)
      and others_stay_put(old db, db, asked.id, present)
  }

  claim if succeeds {
    every other: Text { keeps_mark_unless_unsafe(old db, db, other, present) }
  }

  (id, post) = as_seen(db, user, seen)
  check_unpublished(post)
  check_day_has_not_passed(date, db.today(tx.now))
  db.posts.put(id, post.with_slot(Slot { date, time: new_time else post.time }))
  embargo.check_published_are_safe(db, user)
  embargo.withdraw_unsafe_marks(edit db, db.present(tx.now))
}

export mutation delete(user: User, edit db: State, seen: Seen<PostFacts>) {
  spec asked = seen.value.post
  claim succeeds
    == (are_current(old db, user, seen.value)
      and asked.is_mine
      and asked.stage is not :published
      and every news_id: Text { (old db).reveals.row(news_id) != asked.id })
  claim if succeeds {
    db.posts.row(asked.id) is none and db.posts.differs_only_at((old db).posts, asked.id)
  }

  (id, post) = as_seen(db, user, seen)
  check_unpublished(post)
  if not db.revealed_by(id).is_empty() {
    fail calls.invalid(
      "This post reveals news, so a lead has to choose another reveal before it can be deleted. To put it on hold, clear its date."
    )
  }

  db.posts.remove(id)
  _ = db.history.remove_range(:under(id))
}

// For when an editor is away, or has left.
export mutation hand_over(lead: Staff, edit db: State, seen: Seen<PostFacts>, editor_id: Text) {
  spec asked = seen.value.post
  claim succeeds
    == (are_current(old db, User.of_staff(lead), seen.value)
      and (old db).channels_of(editor_id).has(asked.channel))
  claim if succeeds {
    (old db).posts.row(asked.id) is some(saved)
      and db.posts.row(asked.id) == Post { ..saved, editor_id }
      and db.posts.differs_only_at((old db).posts, asked.id)
  }

  (user, id) = (User.of_staff(lead), seen.value.post.id)
  post = access.post(db, user, id)
  seen.check_unchanged(shown_facts(db, user, id))
  if not db.channels_of(editor_id).has(post.channel) {
    fail calls.invalid("{post.channel.label} isn't one of their channels.")
  }

  db.posts.put(id, Post { ..post, editor_id })
}

// Returns the user's own post and its id, unless it has changed since their screen showed it.
pub fn as_seen(db: State, user: User, seen: Seen<PostFacts>) -> (Text, Post) {
  id = seen.value.post.id
  post = access.own_post(db, user, id)
  seen.check_unchanged(shown_facts(db, user, id))
  (id, post)
}

pub fn check_unpublished(post: Post) {
  if post.stage is :published {
    fail calls.invalid("This post is published, so it can't be changed.")
  }
}

fn check_day_has_not_passed(date: Date?, today: Date) {
  if day_has_passed(date, today) {
    fail calls.invalid("That day has passed. Choose today or a later day.", field: "date")
  }
}

// Returns each of the ids once, in the order that the news was listed.
fn listed_news(db: State, ids: [Text]) -> List<Text> {
  if not ids.all(id => db.news.has(id)) {
    fail calls.invalid(
      "Some news that you ticked has been deleted. Untick it, and check what your post says."
    )
  }

  db.news.all().keys().filter(id => ids.has(id))
}

// ## The terms of the claims above

spec fn are_listed(db: State, ids: [Text]) -> Bool {
  every id in ids { db.news.row(id) is not none }
}

// Whether a published post has news that this post would no longer reveal before it.
spec fn overtakes_published(db: State, id: Text, slot: Slot?) -> Bool {
  any other_id: Text {
    other_id != id
      and db.posts.row(other_id) is some(other)
      and other.stage is :published
      and (any news_id in other.mentions { db.reveals.row(news_id) == id })
      and not comes_after_spec(other.slot(), slot)
  }
}

// Safety goes by ticks, so none may be lost on its way from the form.
spec fn is_as_typed(db: State, id: Text, typed: Details) -> Bool {
  db.posts.row(id) is some(post)
    and post.date == typed.date
    and (if typed.date is none { post.time is none } else { post.time == typed.time })
    and every news_id: Text { post.mentions.has(news_id) == typed.mentions.has(news_id) }
}

// A copy has all the news that's in the original, whether that ticks it or reveals it.
spec fn is_copy_of(db: State, id: Text, made: Post?, now: Moment) -> Bool {
  db.posts.row(id) is some(original)
    and made is some(post)
    and post.wording == original.wording
    and (if original.date is none or day_has_passed_spec(original.date, db.today(now)) {
      post.date is none and post.time is none
    } else {
      post.date == original.date and post.time == original.time
    })
    and every news_id: Text {
      post.mentions.has(news_id)
        == (original.mentions.has(news_id) or db.reveals.row(news_id) == id)
    }
}

// Every other post is as it was, even the same editor's, but for a mark that has to be withdrawn.
pub spec fn others_stay_put(before: State, after: State, id: Text, present: Present) -> Bool {
  identical(after, State { ..before, posts: after.posts }) and every other: Text {
    other == id
      or after.posts.row(other)
        == withdrawn_if_unsafe(after, other, before.posts.row(other), present)
  }
}
