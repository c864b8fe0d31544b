// The news that a lead lists.
import server/backend { Staff, Tx, User }
import ./access
import ./state { Notes, State, Title, Wording }

// What a lead types.
pub data Details { title: Title, notes: Notes = "" }

export query details(user: User, db: State, id: Text) -> Details {
  Wording { title, notes } = access.news(db, user, id)
  Details { title, notes }
}

export mutation add(_: Staff, edit db: State, edit tx: Tx, typed: Details) -> Text {
  id = tx.new_id()
  db.news.insert(id, access.seal(Wording { title: typed.title, notes: typed.notes }))
  id
}
