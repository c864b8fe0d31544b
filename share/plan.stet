// The whole publishing plan, as the server sends it to the page. Its parts work out what it means.
part lists, verdicts, statuses, offers, previews

import format { Flat }
import time { Date }
import ./safety { Earliest, comes_after_spec }
import ./schedule { Present, Slot, Time, is_due_spec, is_held_up_spec, minute_has_passed_spec }

pub table Channel | label: Str {
  newsletter      | "Newsletter"
  website         | "Website"
  social          | "Social"
}

pub data Teammate { key id: Text, name: Text, channels: List<Channel> }

// `reveal_id` is the id of the post that reveals it, once a lead has chosen one.
pub data News { key id: Text, title: Text, reveal_id: Text? }

// A withdrawn post is a draft that lost its ready mark by becoming unsafe.
pub type Stage = draft | withdrawn | ready | published

// Whether its editor has said that it may go out.
pub fn Stage.is_cleared(self) -> Bool { self is :ready | :published }

pub data Post {
  key id: Text,
  title: Text,
  channel: Channel,
  editor_id: Text,
  editor: Text,
  is_mine: Bool,
  date: Date?,
  time: Time? = none,
  mentions: List<Text>,  // the ids of the news
  stage: Stage,
}

pub fn Post.slot(self) -> Slot? { Slot.of(@date, @time) }

pub fn Post.with_slot(take self, slot: Slot?) -> Post {
  Post { ..self, date: slot?.date, time: slot?.time }
}

// Whether the viewer may reword, move or delete it. The server decides that for itself.
pub fn Post.is_mine_to_change(self) -> Bool { @is_mine and @stage is not :published }

// A published reveal makes its news count as out, so such a post has to have the tick.
pub fn Post.can_reveal(self, item: News) -> Bool {
  @stage is not :published or @mentions.has(item.id)
}

pub const why_it_cannot_reveal = "This post was published without this news ticked. Its editor has to take back its published mark first."

// What a decision about a post rests on. To move or publish a post is to move or publish the news
// that it `reveals`, so a decision is stopped if that has changed since it was shown.
pub data PostFacts { post: Post, reveals: List<Text> }

pub data Plan {
  // This is sent as `today` and `time`, which a page that's open from an earlier release expects.
  present: Flat<Present>,
  is_lead: Bool = false,
  my_channels: List<Channel> = [],
  team: List<Teammate> = [],
  news: Map<Text, News> = Map(),
  posts: Map<Text, Post> = Map(),
}

pub fn Plan.today(self) -> Date { @present.value.today }
