// What a lead does: listing news, and choosing the post that reveals each piece.
import calls { Edit, Seen }
import server/backend { Staff, Tx, User }
import ../share/plan { News, Post, why_it_cannot_reveal }
import ../share/safety { comes_after_spec }
import ./access
import ./embargo
import ./planning { is_current, shown_news, shown_post }
import ./state { Notes, State, Title, Wording }

// What a lead types.
pub data Details { title: Title, notes: Notes = "" }

export query details(user: User, db: State, id: Text) -> Details {
  Wording { title, notes } = access.news(db, user, id)
  Details { title, notes }
}

export mutation add(_: Staff, edit db: State, edit tx: Tx, typed: Details) -> Text {
  id = tx.new_id()
  db.news.insert(id, access.seal(Wording { title: typed.title, notes: typed.notes }))
  id
}

export mutation update(lead: Staff, edit db: State, id: Text, change: Edit<Details>) -> Details {
  typed = change.over(details(User.of_staff(lead), db, id))
  db.news.put(id, access.seal(Wording { title: typed.title, notes: typed.notes }))
  typed
}

// Dropping the ticks instead would make posts look safe while they still had the news in them.
export mutation delete(lead: Staff, edit db: State, seen: Seen<News>) {
  claim succeeds
    == (is_current_news(old db, lead, seen.value) and not (old db).is_in_a_post(seen.value.id))
  claim if succeeds { db.news.row(seen.value.id) is none }
  claim identical(db, State { ..old db, news: db.news })

  id = seen.value.id
  seen.check_unchanged(shown_news(db, User.of_staff(lead), id))
  if db.is_in_a_post(id) {
    fail calls.invalid(
      "This news is still in a post. Clear its reveal, and ask the editors to untick it."
    )
  }

  db.news.remove(id)
}

// A piece of news and the post that's to reveal it, as the lead saw them. With no post, the news
// goes on hold.
pub data Choice { news: News, post: Post? }

export mutation choose_reveal(lead: Staff, edit db: State, edit tx: Tx, seen: Seen<Choice>) {
  spec asked = seen.value
  spec present = (old db).present((old tx).now)
  claim if embargo.nothing_cleared_spoils(old db) {
    succeeds
      == (is_current_news(old db, lead, asked.news)
        and (if asked.post is some(shown) { is_current(old db, User.of_staff(lead), shown) })
        and not went_out_without_it(asked)
        and not overtakes_published(old db, asked))
  }

  claim if succeeds {
    db.reveals.row(asked.news.id) == asked.post?.id and every other: Text {
      other == asked.news.id or db.reveals.row(other) == (old db).reveals.row(other)
    }
  }

  // It moves no post and gives no mark, even to a post of the lead's own.
  claim if succeeds {
    every id: Text {
      (was, became) = ((old db).posts.row(id), db.posts.row(id))
      became?.date == was?.date
        and became?.time == was?.time
        and (became?.stage == was?.stage or became?.stage == :withdrawn)
    }
  }

  // It takes the mark from each ready post that's left unsafe, and from no other.
  claim if succeeds {
    every id: Text { embargo.keeps_mark_unless_unsafe(old db, db, id, present) }
  }

  claim if succeeds {
    identical(db, old db) or every id: Text { not embargo.is_wrongly_ready(db, id, present) }
  }

  // A stray tick would hold a post back, and could cost it its mark.
  claim if succeeds {
    every id: Text {
      if (old db).posts.row(id) is some(was) and db.posts.row(id) is some(became) {
        became.editor_id == was.editor_id and every news_id: Text {
          became.mentions.has(news_id)
            == (was.mentions.has(news_id)
              or ((old db).reveals.row(news_id) == id and db.reveals.row(news_id) != id))
        }
      }
    }
  }

  user = User.of_staff(lead)
  news = shown_news(db, user, seen.value.news.id)
  post = seen.value.post.map(chosen => shown_post(db, user, chosen.id))
  seen.check_unchanged(Choice { news, post })
  if news.reveal_id == post?.id { return }
  if post is some(chosen) and not chosen.can_reveal(news) {
    fail calls.invalid(why_it_cannot_reveal)
  }

  if news.reveal_id is some(former_id) { keep_as_mention(edit db, former_id, news.id) }
  if post is some(chosen) { db.reveals.put(news.id, chosen.id) } else { db.reveals.remove(news.id) }
  embargo.check_published_are_safe(db, user)
  embargo.withdraw_unsafe_marks(edit db, db.present(tx.now))
}

// A post that was written to reveal news still has it, and so could spoil the new reveal.
fn keep_as_mention(edit db: State, post_id: Str, news_id: Str) {
  var post = db.posts.get(post_id) else panic("a post can't be deleted while it reveals news")
  if not post.mentions.has(news_id) { post.mentions.push(news_id) }
  db.posts.put(post_id, post)
}

// ## The terms of the claims above

spec fn is_current_news(db: State, lead: Staff, seen: News) -> Bool {
  shown_news(db, User.of_staff(lead), seen.id) returns shown and shown == seen
}

// Whether the new reveal would be a published post that never ticked the news.
spec fn went_out_without_it(choice: Choice) -> Bool {
  choice.post is some(post)
    and choice.news.reveal_id != post.id
    and post.stage is :published
    and not post.mentions.has(choice.news.id)
}

// Whether the news is in a published post that wouldn't come after the chosen one.
spec fn overtakes_published(db: State, choice: Choice) -> Bool {
  any id: Text {
    choice.post?.id != id
      and db.posts.row(id) is some(other)
      and other.stage is :published
      and (other.mentions.has(choice.news.id) or choice.news.reveal_id == id)
      and not comes_after_spec(other.slot(), choice.post?.slot())
  }
}
