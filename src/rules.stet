// The conditions that state.stet holds every change to, under the same headings and names. In each
// of them, `was` is none for a row that's being added, and `became` for one that's being deleted.
import time { Date }
import server/saved_state { Tx }
import ../share/schedule { Present }
import ./embargo
import ./roles
import ./state { Post, State }

// ## The team

pub fn leads_name_others(before: State, after: State, user_id: Str, is_lead: Bool) -> Bool {
  is_lead or after.names.all_changes(before.names, (id, _, _) => id == user_id)
}

pub fn leads_set_channels_and_zone(before: State, after: State, is_lead: Bool) -> Bool {
  is_lead
    or (after.time_zone == before.time_zone
      and after.channels.all_changes(before.channels, (_, _, _) => false))
}

// A slip is shown to a post's editor, so that has to be someone on the team.
pub fn editors_are_on_the_team(before: State, after: State) -> Bool {
  State { names, channels, posts, .. } = after
  handed_properly = posts.all_changes(before.posts, (_, was, became) => {
    post = became else return true
    was?.editor_id == post.editor_id or after.channels_of(post.editor_id).has(post.channel)
  })

  handed_properly
    and channels.all_changes(before.channels, (id, _, given) => given is none or names.has(id))
    and names.all_changes(before.names, (id, _, name) => {
      name is not none or not (channels.has(id) or after.has_posts(id))
    })
}

pub fn no_channel_for_the_disabled(before: State, after: State, tx: Tx) -> Bool {
  after.channels.all_changes(before.channels, (id, _, given) => {
    given is none or tx.members.get(id)?.disabled != true
  })
}

pub fn invitations_are_from_leads(after: State, tx: Tx) -> Bool {
  after.invitations.all().values().all(status => {
    :sent_by(id) = status else return true
    tx.members.get(id) is some(sender) and roles.is_lead(sender.role) and not sender.disabled
  })
}

// ## News and its reveals

pub fn leads_change_news(before: State, after: State, is_lead: Bool) -> Bool {
  is_lead
    or (after.news.all_changes(before.news, (_, _, _) => false)
      and after.reveals.all_changes(before.reveals, (_, _, _) => false))
}

// Safety goes by ticks, so without this a former reveal could go out ahead of the new one.
pub fn former_reveals_are_ticked(before: State, after: State) -> Bool {
  after.reveals.all_changes(before.reveals, (news_id, was, _) => {
    former_id = was else return true
    after.posts.get(former_id) is some(former) and former.mentions.has(news_id)
  })
}

// A published reveal makes its news count as out, so its editor has to have said that it has it.
pub fn published_reveals_had_the_news(before: State, after: State) -> Bool {
  after.reveals.all_changes(before.reveals, (news_id, was, became) => {
    id = became else return true
    was == id
      or after.posts.get(id)?.stage != :published
      or (before.posts.get(id) is some(post) and post.mentions.has(news_id))
  })
}

// ## Adding and changing posts

pub fn added_properly(before: State, after: State, user_id: Str) -> Bool {
  after.posts.all_changes(before.posts, (_, was, became) => {
    post = became else return true
    if was is some(earlier) { return post.channel == earlier.channel }
    post.editor_id == user_id and before.channels_of(user_id).has(post.channel)
  })
}

pub fn left_to_editors(before: State, after: State, user_id: Str) -> Bool {
  after.posts.all_changes(before.posts, (_, was, became) => {
    earlier = was else return true
    earlier.editor_id == user_id or stays_put(earlier, became)
  })
}

fn stays_put(earlier: Post, became: Post?) -> Bool {
  became is some(post)
    and post.date == earlier.date
    and post.time == earlier.time
    and post.wording == earlier.wording
}

pub fn editors_and_ticks_stay(before: State, after: State, user_id: Str, is_lead: Bool) -> Bool {
  after.posts.all_changes(before.posts, (_, was, became) => {
    (some(earlier), some(post)) = (was, became) else return true
    if post.editor_id != earlier.editor_id and not is_lead { return false }
    earlier.editor_id == user_id
      or post.mentions == earlier.mentions
      or (is_lead and earlier.mentions.all(id => post.mentions.has(id)))
  })
}

pub fn none_backdated(before: State, after: State, today: Date) -> Bool {
  after.posts.all_changes(before.posts, (_, was, became) => {
    day = became?.date else return true
    (was?.date == day and was?.time == became?.time) or day >= today
  })
}

// A published post can only go back to being a draft. It keeps its ticks, and only gains one for
// news that it stops revealing.
pub fn published_posts_stay(before: State, after: State) -> Bool {
  after.posts.all_changes(before.posts, (id, was, became) => {
    earlier = was else return true
    if earlier.stage is not :published { return true }
    post = became else return false
    stays_put(earlier, became)
      and post.stage is :published | :draft
      and earlier.mentions.all(news_id => post.mentions.has(news_id))
      and post.mentions.all(news_id => {
        earlier.mentions.has(news_id)
          or (before.reveals.get(news_id) == id and after.reveals.get(news_id) != id)
      })
  })
}

// ## Marks

pub fn marked_fairly(before: State, after: State, user_id: Str, present: Present) -> Bool {
  after.posts.all_changes(before.posts, (id, was, became) => {
    (some(earlier), some(post)) = (was, became) else return true
    earlier.editor_id == user_id
      or post.stage == earlier.stage
      or (earlier.stage is :ready
        and post.stage is :withdrawn
        and not embargo.is_safe(after, id, present))
  })
}

// This covers a user's own posts too. A mark is given or taken back by a change that does nothing
// else. Any other change can only take it from a post that's left unsafe, or with no date.
pub fn marked_on_purpose(before: State, after: State, present: Present) -> Bool {
  after.posts.all_changes(before.posts, (id, was, became) => {
    post = became else return true
    earlier = was else return post.stage is :draft
    if post.stage == earlier.stage { return true }
    match post.stage {
      :withdrawn => earlier.stage is :ready and not embargo.is_safe(after, id, present)
      :draft if post.date is none => true
      else => only_a_mark_changed(before, after, id)
    }
  })
}

// Taking back a published mark can hold up the posts that follow it, which lose their marks too.
fn only_a_mark_changed(before: State, after: State, marked_id: Str) -> Bool {
  was_published = before.posts.get(marked_id)?.stage == :published
  after.reveals.all_changes(before.reveals, (_, _, _) => false)
    and after.posts.all_changes(before.posts, (id, was, became) => {
      (some(earlier), some(post)) = (was, became) else return false
      (id == marked_id or (was_published and post.stage is :withdrawn))
        and post == Post { ..earlier, stage: post.stage }
    })
}

// A ready post may go out as soon as it's due, so by then its news has to be out.
pub fn ready_in_turn(before: State, after: State, present: Present) -> Bool {
  after.posts.all_changes(before.posts, (id, was, became) => {
    post = became else return true
    if post.stage is not :ready or was?.stage == :ready { return true }
    if not embargo.is_safe(after, id, present) { return false }
    not schedule.is_due(post.slot(), present) or post.mentions.all(it => after.is_out_for(it, id))
  })
}

pub fn published_in_turn(before: State, after: State, present: Present) -> Bool {
  after.posts.all_changes(before.posts, (id, was, became) => {
    post = became else return true
    if post.stage is not :published or was?.stage == :published { return true }
    schedule.is_due(post.slot(), present) and post.mentions.all(it => after.is_out_for(it, id))
  })
}

// ## What's true of all the rows

// A post with no ticks is safe even with no date, so the safety rule doesn't cover this.
pub fn cleared_posts_have_dates(before: State, after: State) -> Bool {
  after.posts.all_new_values(
    before.posts,
    post => (post.stage, post.date),
    ((stage, date)) => stage is :draft | :withdrawn or date is not none,
  )
}

pub fn timed_posts_have_dates(before: State, after: State) -> Bool {
  after.posts.all_new_values(
    before.posts,
    post => (post.date, post.time),
    ((date, time)) => time is none or date is not none,
  )
}

// Every tick and every reveal refers to something that exists.
pub spec fn no_link_is_broken(db: State) -> Bool {
  ticks_are_listed = every id: Text {
    if db.posts.row(id) is some(post) {
      every news_id in post.mentions { db.news.row(news_id) is not none }
    }
  }

  ticks_are_listed and every news_id: Text {
    if db.reveals.row(news_id) is some(id) {
      db.news.row(news_id) is not none and db.posts.row(id) is not none
    }
  }
}

pub proof fn no_link_is_broken_at_first() { claim no_link_is_broken(State {}) }

// A link can be broken by saving it, or by deleting what it refers to.
pub fn links_hold(before: State, after: State) -> Bool {
  claim if no_link_is_broken(after) { result }

  State { news, posts, reveals, .. } = after
  posts.all_new_values(before.posts, post => post.mentions, ids => ids.all(id => news.has(id)))
    and reveals.all_changes(before.reveals, (news_id, _, chosen) => {
      post_id = chosen else return true
      news.has(news_id) and posts.has(post_id)
    })
    and news.all_changes(before.news, (id, _, _) => news.has(id) or not after.is_in_a_post(id))
    and posts.all_changes(
      before.posts,
      (id, _, _) => posts.has(id) or after.revealed_by(id).is_empty(),
    )
}
