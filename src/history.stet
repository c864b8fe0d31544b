// Each post's history. It's worked out from what a change did, so no mutation can forget it.
import time { Date }
import server/backend { Tx, User }
import server/store
import ../share/plan { Stage }
import ../share/schedule { Present, Slot }
import ./access
import ./account
import ./embargo
import ./state { Post, State }

pub type Change =
  | added
  | edited
  | moved(from: Date?, to: Date?)  // A move that was saved before posts had times.
  | marked(Stage)
  | handed_to(name: Text)
  | made_reveal
  | no_longer_reveal
  | lapsed  // Its ready mark was withdrawn by the clock, and not by anyone's change.
  | rescheduled(from: Slot?, to: Slot?)

// `user_id` is "" if nobody did it.
pub data Entry { at: Moment, user_id: Text, change: Change }

// The key is the post's id and then the entry's.
pub type History = store.Table<(Text, Text), Entry>

pub data ShownEntry { at: Moment, name: Text, change: Change }

// Gives the newest first.
export query of_post(user: User, db: State, id: Text) -> List<ShownEntry> {
  _ = access.post(db, user, id)
  db.history.all().under(id).reversed().values().map(entry => ShownEntry {
    at: entry.at,
    name: account.name_of(db, entry.user_id),
    change: entry.change,
  })
}

// Returns what has happened between two states, each with the id of its post.
pub fn changes(before: State, after: State, present: Present) -> List<(Text, Change)> {
  var found = List<(Text, Change)>()
  _ = after.reveals.all_changes(before.reveals, (_, was, became) => {
    if was is some(id) { found.push((id, :no_longer_reveal)) }
    if became is some(id) { found.push((id, :made_reveal)) }
    true
  })

  _ = after.posts.all_changes(before.posts, (id, was, became) => {
    post = became else return true
    for change in changes_to_post(after, was, post) {
      // A former reveal is given a tick, which isn't an edit that anyone made.
      if change is :edited and found.has((id, :no_longer_reveal)) { continue }

      // Someone's change can withdraw a mark that the clock has just made unsafe.
      has_lapsed = change is :marked(:withdrawn) and not embargo.is_safe(before, id, present)
      found.push((id, if has_lapsed { :lapsed } else { change }))
    }

    true
  })

  found
}

fn changes_to_post(db: State, was: Post?, post: Post) -> List<Change> {
  earlier = was else return [:added]
  var found = List<Change>()
  if post.wording != earlier.wording or post.mentions != earlier.mentions { found.push(:edited) }
  if post.slot() != earlier.slot() { found.push(:rescheduled(earlier.slot(), post.slot())) }
  if post.stage != earlier.stage { found.push(:marked(post.stage)) }
  if post.editor_id != earlier.editor_id {
    found.push(:handed_to(account.name_of(db, post.editor_id)))
  }

  found
}

pub fn record(edit entries: History, edit tx: Tx, happened: [(Text, Change)]) {
  for (post_id, change) in happened {
    user_id: Text = if change is :lapsed { "" } else { tx.user_id }
    entries.insert((post_id, tx.new_id()), Entry { at: tx.now, user_id, change })
  }
}
