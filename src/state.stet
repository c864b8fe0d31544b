// What the server saves, and the rules that every change has to follow.
import time { Date }
import tzdata
import server/members
import server/private_rows { Private }
import server/saved_state
import server/store
import ../share/plan { Channel, Stage }
import ../share/schedule { Present, Slot, Time }
import ./alerts
import ./embargo
import ./history { History }
import ./roles { Role }
import ./rules

// A form shows the message that follows each `where`.
pub type UserName = Text
  where not it.is_blank() and it.char_count() <= 100, "Enter a name of up to 100 characters."

pub type Title = Text
  where not it.is_blank() and it.char_count() <= 120, "Enter a title of up to 120 characters."

pub type Notes = Text where it.char_count() <= 10_000, "Keep this to 10,000 characters."

// What a piece of news or a post says. That's what would hurt to leak, so it's always saved as a
// Private, which only access.stet can open.
pub data Wording { title: Title, notes: Notes = "" }

pub data Post {
  editor_id: Text,
  channel: Channel,
  wording: Private<Wording>,
  date: Date?,
  time: Time? = none,
  mentions: List<Text>,  // the ids of the news that it has ticked
  stage: Stage = :draft,
}

// The date and the time are saved apart, as they were before there were slots. Only these two
// functions go from one shape to the other.
pub fn Post.slot(self) -> Slot? { Slot.of(@date, @time) }

pub fn Post.with_slot(take self, slot: Slot?) -> Post {
  Post { ..self, date: slot?.date, time: slot?.time }
}

// An invitation that hasn't been accepted. It ends if its last sender is disabled or demoted.
pub type InvitationStatus = sent_by(lead_id: Text) | ended

pub type State {
  // By user id. Show these to others, and not email addresses.
  pub names: store.Table<Text, UserName> = store.Table(),
  pub channels: store.Table<Text, List<Channel>> = store.Table(),  // by the id of their editor
  pub news: store.Table<Text, Private<Wording>> = store.Table(),   // by id
  pub posts: store.Table<Text, Post> = store.Table(),              // by id
  // By the id of a piece of news, the id of the post that reveals it.
  pub reveals: store.Table<Text, Text> = store.Table(),
  pub history: History = store.Table(),
  pub invitations: store.Table<Text, InvitationStatus> = store.Table(),  // by the invitee's id
  pub time_zone: Text = "UTC",
}

pub State is store.Tables

// The rules and the mutations both call the helpers below, so the rules' proofs wouldn't notice a
// mistake in one. That's what their own claims are for.

pub fn State.channels_of(self, user_id: Str) -> List<Channel> {
  claim if @channels.get(user_id) is some(given) { result == given } else { result.is_empty() }

  @channels.get(user_id) else []
}

pub fn State.has_posts(self, user_id: Str) -> Bool {
  claim result == any id: Text { @posts.row(id) is some(post) and post.editor_id == user_id }

  @posts.all().values().any(post => post.editor_id == user_id)
}

pub fn State.has_ended_invitation(self, user_id: Str) -> Bool {
  @invitations.get(user_id) == :ended
}

pub fn State.present(self, now: Moment) -> Present { present_in(@time_zone, now) }

fn present_in(zone: Str, now: Moment) -> Present {
  local = tzdata.load(zone)?.to_local(now)
  Present {
    today: local?.date else time.date(now),
    time: Time.of(local?.time else time.time_of_day(now)),
  }
}

pub fn State.today(self, now: Moment) -> Date { @present(now).today }

// Returns the ids of the news that a post reveals.
pub fn State.revealed_by(self, post_id: Str) -> List<Text> {
  claim every news_id: Text { result.has(news_id) == (@reveals.row(news_id) == post_id) }

  @reveals.all().keys().filter(news_id => @reveals.get(news_id) == post_id)
}

pub fn State.is_in_a_post(self, news_id: Str) -> Bool {
  claim result
    == (@reveals.row(news_id) is not none
      or any id: Text { @posts.row(id) is some(post) and post.mentions.has(news_id) })

  @reveals.has(news_id) or @posts.all().values().any(post => post.mentions.has(news_id))
}

// Whether the news has really been revealed, or is this post's to reveal.
pub fn State.is_out_for(self, news_id: Str, post_id: Str) -> Bool {
  claim result
    == (@reveals.row(news_id) is some(id)
      and (id == post_id or @posts.row(id)?.stage == :published))

  reveal_id = @reveals.get(news_id) else return false
  reveal_id == post_id or @posts.get(reveal_id)?.stage == :published
}

pub const database = saved_state.Database<State>.new()

// Users sign in with an email address that they've shown is theirs. Their session is in a cookie.
pub const store_options: saved_state.Options = saved_state.Options {
  members: members.Options {
    token_transport: :cookie,
    names: :confirmed_emails,
    top_role: Role.lead.rank(),  // so that a lead who leaves can be removed by another
  },
}

pub State is saved_state.Stored {
  keeps_members = true
  keeps_jobs = true
  staff_role = Role.lead.rank()

  fn add_to_change(before: State, edit after: State, edit tx: saved_state.Tx) {
    changes = history.changes(before, after, before.present(tx.now))
    history.record(edit after.history, edit tx, changes)
    alerts.queue(before, after, edit tx, changes)
  }

  // This runs after every change, and nothing is saved if a rule is broken. `stet prove` also shows
  // that no mutation can break one that has a `proved require`.
  fn rules(before: State, after: State, edit tx: saved_state.Tx) {
    // A new table won't compile until it's listed here, so that its rules aren't forgotten.
    State {
      names: _,
      channels: _,
      news: _,
      posts: _,
      reveals: _,
      history: _,
      invitations: _,
      time_zone: _,
    } = after

    (is_lead, present) = (roles.is_lead(tx.role), after.present(tx.now))

    // ## The team

    leads_name_others = tx.keeps_rule(
      "only a lead names someone else",
      rules.leads_name_others(before, after, tx.user_id, is_lead),
    )
    proved require leads_name_others

    leads_set_channels_and_zone = tx.keeps_rule(
      "only a lead sets channels and the time zone",
      rules.leads_set_channels_and_zone(before, after, is_lead),
    )
    proved require leads_set_channels_and_zone

    editors_are_on_the_team =
      tx.keeps_rule("a post's editor is on the team", rules.editors_are_on_the_team(before, after))
    proved require editors_are_on_the_team

    // Stet's library keeps who's disabled, so these two are only checked.
    tx.guard_rule(
      "nobody who's disabled is given a channel",
      rules.no_channel_for_the_disabled(before, after, tx),
    )

    tx.guard_rule(
      "an invitation only lasts while its sender is a lead",
      rules.invitations_are_from_leads(after, tx),
    )

    // ## News and its reveals

    leads_change_news = tx.keeps_rule(
      "only a lead changes news and chooses reveals",
      rules.leads_change_news(before, after, is_lead),
    )
    proved require leads_change_news

    former_reveals_are_ticked = tx.keeps_rule(
      "a post that stops being the reveal mentions the news",
      rules.former_reveals_are_ticked(before, after),
    )
    proved require former_reveals_are_ticked

    published_reveals_had_the_news = tx.keeps_rule(
      "a published post only becomes the reveal of news that it has ticked",
      rules.published_reveals_had_the_news(before, after),
    )
    proved require published_reveals_had_the_news

    // ## Adding and changing posts

    added_properly = tx.keeps_rule(
      "editors add their own posts to their channels",
      rules.added_properly(before, after, tx.user_id),
    )
    proved require added_properly

    left_to_editors = tx.keeps_rule(
      "only its editor moves, rewords or deletes a post",
      rules.left_to_editors(before, after, tx.user_id),
    )
    proved require left_to_editors

    editors_and_ticks_stay = tx.keeps_rule(
      "only a lead hands over, and only its editor unticks",
      rules.editors_and_ticks_stay(before, after, tx.user_id, is_lead),
    )
    proved require editors_and_ticks_stay

    none_backdated = tx.keeps_rule(
      "no post is scheduled for a past day",
      rules.none_backdated(before, after, present.today),
    )
    proved require none_backdated

    published_posts_stay =
      tx.keeps_rule("a published post stays as it is", rules.published_posts_stay(before, after))
    proved require published_posts_stay

    // ## Marks

    marked_fairly = tx.keeps_rule(
      "others only take the mark from an unsafe post",
      rules.marked_fairly(before, after, tx.user_id, present),
    )
    proved require marked_fairly

    marked_on_purpose = tx.keeps_rule(
      "a mark is never given as a side effect",
      rules.marked_on_purpose(before, after, present),
    )
    proved require marked_on_purpose

    ready_in_turn = tx.keeps_rule(
      "a post that's due is only ready if its news is out",
      rules.ready_in_turn(before, after, present),
    )
    proved require ready_in_turn

    published_in_turn = tx.keeps_rule(
      "a post is published in its turn",
      rules.published_in_turn(before, after, present),
    )
    proved require published_in_turn

    // ## What's true of all the rows

    // Every change keeps the links whole and the cleared posts safe, so the two guards in
    // `invariants` never have to refuse one.
    if not tx.skips_proof {
      proved require if rules.no_link_is_broken(before) { rules.no_link_is_broken(after) }
      proved require if embargo.nothing_cleared_spoils(before) {
        embargo.nothing_cleared_spoils(after)
      }

      // A change that makes a ready post unsafe can't leave its mark for clock_watch.stet to take.
      proved require every id: Text {
        if embargo.is_wrongly_ready(after, id, present) {
          embargo.is_wrongly_ready(before, id, before.present(tx.now))
        }
      }
    }
  }

  // These hold of all the rows, so a new release also tests them on the rows that it starts with.
  fn invariants(before: State, after: State, edit checks: saved_state.Checks) {
    cleared_posts_have_dates = checks.keeps_rule(
      "a post with no date isn't cleared to go out",
      rules.cleared_posts_have_dates(before, after),
    )
    proved require cleared_posts_have_dates

    timed_posts_have_dates = checks.keeps_rule(
      "a post with no date has no time",
      rules.timed_posts_have_dates(before, after),
    )
    proved require timed_posts_have_dates

    checks.guard_rule("ticks and reveals refer to what exists", rules.links_hold(before, after))
    checks.guard_rule("no unsafe post is cleared to go out", embargo.cleared_posts_are_safe(after))
  }
}
