// Sends the page the whole plan, from which it draws every screen.
import format { Flat }
import server/backend { Now, User }
import ../share/plan { News, Plan, Post, PostFacts, Teammate }
import ../share/schedule { Slot }
import ./access
import ./account
import ./embargo { gives_news_away, would_give_news_away }
import ./roles
import ./rules
import ./state { State }

export query current(user: User, db: State, now: Now) -> Plan {
  claim succeeds
  claim if succeeds {
    shows_all(result, db, user.id) and result.present.value == db.present(now)
  }

  Plan {
    present: Flat(db.present(now)),
    is_lead: roles.is_lead(user.role),
    my_channels: db.channels_of(user.id),
    team: db.names.all()
      .to_list()
      .map(((id, name)) => Teammate { id, name, channels: db.channels_of(id) }),
    news: Map.of(db.news.all().keys(), id => (id, shown_news(db, user, id))),
    posts: Map.of(db.posts.all().keys(), id => (id, shown_post(db, user, id))),
  }
}

pub fn shown_news(db: State, user: User, id: Text) -> News {
  claim succeeds == (db.news.row(id) is not none)
  claim if succeeds { shows_news(result, db, id) }

  News { id, title: access.news(db, user, id).title, reveal_id: db.reveals.get(id) }
}

pub fn shown_post(db: State, user: User, id: Text) -> Post {
  claim succeeds == (db.posts.row(id) is not none)
  claim if succeeds { shows_post(result, db, user.id, id) }

  saved = access.post(db, user, id)
  Post {
    id,
    title: access.open(user, saved.wording).title,
    channel: saved.channel,
    editor_id: saved.editor_id,
    editor: account.name_of(db, saved.editor_id),
    is_mine: access.may_change(user, saved),
    date: saved.date,
    time: saved.time,
    mentions: saved.mentions,
    stage: saved.stage,
  }
}

pub fn shown_facts(db: State, user: User, id: Text) -> PostFacts {
  PostFacts { post: shown_post(db, user, id), reveals: db.revealed_by(id) }
}

// Whether this is the post as the user would be shown it now, and not from a stale screen.
pub spec fn is_current(db: State, user: User, seen: Post) -> Bool {
  shown_post(db, user, seen.id) returns shown and shown == seen
}

pub spec fn are_current(db: State, user: User, seen: PostFacts) -> Bool {
  is_current(db, user, seen.post) and seen.reveals == db.revealed_by(seen.post.id)
}

// ## The page and the server agree

// The plan has every saved post and piece of news, and nothing else.
pub spec fn shows_all(shown: Plan, db: State, user_id: Text) -> Bool {
  (every id: Text { shows_news(shown.news.get(id), db, id) })
    and every id: Text { shows_post(shown.posts.get(id), db, user_id, id) }
}

spec fn shows_news(shown: News?, db: State, id: Text) -> Bool {
  item = shown else return db.news.row(id) is none
  db.news.row(id) is not none and item.id == id and item.reveal_id == db.reveals.row(id)
}

spec fn shows_post(shown: Post?, db: State, user_id: Text, id: Text) -> Bool {
  post = shown else return db.posts.row(id) is none
  db.posts.row(id) is some(saved)
    and post.id == id
    and post.channel == saved.channel
    and post.editor_id == saved.editor_id
    and post.is_mine == (saved.editor_id == user_id)
    and post.date == saved.date
    and post.time == saved.time
    and post.mentions == saved.mentions
    and post.stage == saved.stage
}

// What an editor goes by is what the server will hold them to.
pub proof fn verdicts_agree(shown: Plan, db: State, user_id: Text, post: Post, slot: Slot) {
  require shows_all(shown, db, user_id) and rules.no_link_is_broken(db)
  require shown.posts.get(post.id) == post

  claim shown.earliest(post).allows(slot)
    == not would_give_news_away(db, post.id, slot, shown.present.value)
  claim shown.is_spoiler(post)
    == (post.date is not none and gives_news_away(db, post.id, shown.present.value))
}
