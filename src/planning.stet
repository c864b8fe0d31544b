// Sends the page the whole plan, from which it draws every screen.
import server/backend { User }
import ../share/plan { News, Plan }
import ./access
import ./state { State }

export query current(user: User, db: State) -> Plan {
  Plan { news: Map.of(db.news.all().keys(), id => (id, shown_news(db, user, id))) }
}

pub fn shown_news(db: State, user: User, id: Str) -> News {
  News { id, title: access.news(db, user, id).title }
}
