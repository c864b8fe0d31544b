// The team's time zone, which decides what day it is for everyone.
import calls { Edit }
import tzdata
import server/backend { Staff, Tx }
import ./embargo
import ./state { State }

export query current(_: Staff, db: State) -> Text { db.time_zone }

export query choices(_: Staff) -> List<Text> { tzdata.names() }

// The zone is none if its field was left blank.
export mutation set(_: Staff, edit db: State, edit tx: Tx, change: Edit<Text?>) -> Text? {
  zone = change.over(db.time_zone) else fail calls.invalid("Choose a time zone.")
  if tzdata.load(zone) is none { fail calls.invalid("There's no such time zone.") }
  db.time_zone = zone
  embargo.withdraw_unsafe_marks(edit db, db.present(tx.now))
  zone
}
