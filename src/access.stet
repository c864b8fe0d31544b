// Who may see and do what. Queries and mutations get their rows from these functions, and don't
// test the user themselves. An export that's only for leads says so by taking `Staff`.
import calls
import server/backend { User }
import server/private_rows { Private }
import ./state { State, Wording }

// The whole team owns all the wording, and everyone who can sign in was invited to that team.
const team = "team"

pub fn seal(take wording: Wording) -> Private<Wording> { Private(team, wording) }

// This is the only way to read any wording (see main.stet), and it takes a signed-in user.
pub fn open(_user: User, sealed: Private<Wording>) -> Wording {
  sealed.read(private_rows.read_as(sealed.owner)) else never
}

pub fn news(db: State, user: User, id: Str) -> Wording {
  open(user, db.news.get(id) else fail calls.not_found("That news has been deleted."))
}
