// The conditions about posts that `State.rules` holds every change to. In each of them, `was` is
// none for a post that's being added, and `now` for one that's being deleted.
import time { Date }
import ../share/plan { Channel }
import ./state { Post, State }

pub fn is_added_properly(was: Post?, now: Post?, user_id: Str, channels: [Channel]) -> Bool {
  post = now else return true
  if was is some(earlier) { return post.channel == earlier.channel }
  post.editor_id == user_id and channels.has(post.channel)
}

pub fn is_left_to_its_editor(was: Post?, now: Post?, user_id: Str) -> Bool {
  earlier = was else return true
  earlier.editor_id == user_id
    or (now is some(post) and post.date == earlier.date and post.wording == earlier.wording)
}

pub fn keeps_its_editor_and_ticks(was: Post?, now: Post?, user_id: Str, is_lead: Bool) -> Bool {
  (some(earlier), some(post)) = (was, now) else return true
  if post.editor_id != earlier.editor_id and not is_lead { return false }
  earlier.editor_id == user_id
    or post.mentions == earlier.mentions
    or (is_lead and earlier.mentions.all(id => post.mentions.has(id)))
}

pub fn is_marked_fairly(was: Post?, now: Post?, user_id: Str, is_safe: Bool) -> Bool {
  (some(earlier), some(post)) = (was, now) else return true
  earlier.editor_id == user_id
    or post.stage == earlier.stage
    or (earlier.stage is :ready and post.stage is :withdrawn and not is_safe)
}

pub fn is_not_backdated(was: Post?, now: Post?, today: Date) -> Bool {
  day = now?.date else return true
  was?.date == day or day >= today
}

pub fn is_published_in_turn(db: State, id: Str, was: Post?, now: Post?, today: Date) -> Bool {
  if was is some(earlier) and earlier.stage is :published {
    return now is some(post) and post.date == earlier.date and post.wording == earlier.wording
  }

  post = now else return true
  post.stage is not :published
    or (post.date is some(day) and day <= today and post.mentions.all(it => db.is_out_for(it, id)))
}

// A link can be broken by saving it, or by deleting what it refers to.
pub fn links_hold(before: State, after: State) -> Bool {
  State { news, posts, reveals, .. } = after
  posts.all_new_values(before.posts, post => post.mentions, ids => ids.all(id => news.has(id)))
    and reveals.all_changes(before.reveals, (news_id, _, chosen) => {
      post_id = chosen else return true
      news.has(news_id) and posts.has(post_id)
    })
    and news.all_changes(before.news, (id, _, _) => news.has(id) or not after.is_in_a_post(id))
    and posts.all_changes(
      before.posts,
      (id, _, _) => posts.has(id) or after.revealed_by(id).is_empty(),
    )
}
