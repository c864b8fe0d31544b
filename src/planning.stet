// Sends the page the whole plan, from which it draws every screen.
import server/backend { Now, User }
import ../share/plan { News, Plan, Post, Teammate }
import ./access
import ./account
import ./roles
import ./state { State }

export query current(user: User, db: State, now: Now) -> Plan {
  Plan {
    today: db.today(now),
    is_lead: roles.is_lead(user.role),
    my_channels: db.channels_of(user.id),
    team: db.names.all()
      .to_list()
      .map(((id, name)) => Teammate { id, name, channels: db.channels_of(id) }),
    news: Map.of(db.news.all().keys(), id => (id, shown_news(db, user, id))),
    posts: Map.of(db.posts.all().keys(), id => (id, shown_post(db, user, id))),
  }
}

pub fn shown_news(db: State, user: User, id: Str) -> News {
  News { id, title: access.news(db, user, id).title, reveal_id: db.reveals.get(id) }
}

pub fn shown_post(db: State, user: User, id: Str) -> Post {
  saved = access.post(db, user, id)
  Post {
    id,
    title: access.open(user, saved.wording).title,
    channel: saved.channel,
    editor_id: saved.editor_id,
    editor: account.name_of(db, saved.editor_id),
    is_mine: access.may_change(user, saved),
    date: saved.date,
    mentions: saved.mentions,
    stage: saved.stage,
  }
}
