// The conditions about posts that `State.rules` holds every change to. In each of them, `was` is
// none for a post that's being added, and `now` for one that's being deleted.
import time { Date }
import ../share/plan { Channel }
import ./state { Post }

pub fn is_added_properly(was: Post?, now: Post?, user_id: Str, channels: [Channel]) -> Bool {
  post = now else return true
  if was is some(earlier) { return post.channel == earlier.channel }
  post.editor_id == user_id and channels.has(post.channel)
}

pub fn is_left_to_its_editor(was: Post?, now: Post?, user_id: Str) -> Bool {
  earlier = was else return true
  earlier.editor_id == user_id
    or (now is some(post) and post.date == earlier.date and post.wording == earlier.wording)
}

pub fn is_not_backdated(was: Post?, now: Post?, today: Date) -> Bool {
  day = now?.date else return true
  was?.date == day or day >= today
}
