// Who may see and do what. Queries and mutations get their rows from these functions, and don't
// test the user themselves. An export that's only for leads says so by taking `Staff`.
import calls
import server/backend { User }
import server/private_rows { Private }
import ../share/plan { Channel }
import ./state { Post, State, Wording }

// The whole team owns all the wording, and everyone who can sign in was invited to that team.
const team = "team"

pub fn seal(take wording: Wording) -> Private<Wording> { Private(team, wording) }

// This is the only way to read any wording (see main.stet), and it takes a signed-in user.
pub fn open(_user: User, sealed: Private<Wording>) -> Wording {
  sealed.read(private_rows.read_as(sealed.owner)) else never
}

pub fn news(db: State, user: User, id: Str) -> Wording {
  open(user, db.news.get(id) else fail calls.not_found("That news has been deleted."))
}

// Everyone on the team may see every post.
pub fn post(db: State, _user: User, id: Str) -> Post {
  db.posts.get(id) else fail calls.not_found("That post has been deleted.")
}

pub fn may_change(user: User, saved: Post) -> Bool { saved.editor_id == user.id }

pub fn own_post(db: State, user: User, id: Str) -> Post {
  saved = post(db, user, id)
  if not may_change(user, saved) {
    fail calls.forbidden("Only its editor can change this post.")
  }

  saved
}

pub fn check_channel(db: State, user: User, channel: Channel) {
  if not db.channels_of(user.id).has(channel) {
    fail calls.forbidden("{channel.label} isn't one of your channels. A lead can give it to you.")
  }
}
