// How the page puts dates and verdicts into words.
import locale
import time { Date }
import ../../share/plan { Caution, Plan, Post, Status, Wait }
import ../../share/safety { Earliest }
import ../../share/schedule { Slot, Time }

// Gives "Wed, Mar 10", with the year too if that isn't this one.
pub fn day(date: Date?, today: Date) -> Text {
  known = date else return "No date"
  rest = locale.date(known, if known.year == today.year { :month_and_day } else { :medium })
  "{locale.date(known, :short_weekday)}, {rest}"
}

// Gives "Wed, Mar 10, 09:15", or just the day if there's no time.
pub fn slot(planned: Slot?, today: Date) -> Text {
  with_time(day(planned?.date, today), planned?.time)
}

pub fn with_time(date: Str, time: Time?) -> Text {
  if time is some(known) { "{date}, {known}" } else { date }
}

pub fn earliest(safe: Earliest, today: Date) -> Text {
  match safe {
    :any_day => "Any day"
    :from(first) => slot(first, today)
    :no_day_yet => "None yet"
  }
}

pub fn byline(post: Post, today: Date) -> Text {
  "{slot(post.slot(), today)} · {post.channel.label} · {post.editor}"
}

pub fn reveal_plan(announcement: Post?, today: Date) -> Text {
  post = announcement else return "No reveal chosen yet"
  (date, channel) = (slot(post.slot(), today), post.channel.label)
  if post.stage is :published { return "Out since {date} · {channel}" }
  if post.date is none {
    return "{post.editor} reveals it, with no date yet · {channel}"
  }

  "{post.editor} reveals it on {date} · {channel}"
}

pub fn why_too_early(plan: Plan, wait: Wait) -> Text {
  title = "“{wait.news.title}”"
  post = wait.announcement else return "No post has been chosen to reveal {title} yet."
  if post.date is none { return "{post.editor} hasn't set a date to reveal {title}." }
  date = slot(post.slot(), plan.today())
  if post.stage is :published {
    return "{title} has been out since {date}, but this post isn't scheduled after that."
  }

  if plan.is_late(post) {
    return "{post.editor} was due to reveal {title} on {date}, and hasn't marked that published."
  }

  "{post.editor} reveals {title} on {date}."
}

pub fn standing(status: Status, is_at_risk: Bool) -> Text {
  if is_at_risk { "{status.label}, but at risk" } else { status.label }
}

pub fn my_spoilers(count: Int) -> Text {
  how_many: Text = if count == 0 { "None" } else { "{count}" }
  "{how_many} of your posts would give news away."
}

pub fn caution(warning: Caution, today: Date) -> Text {
  match warning {
    :deadlock(post) => "This post and “{post.title}” each have to follow the other, so no dates can work. One of them has to drop a mention."
    :overdue(post) => "This has to follow “{post.title}”, which was due on {slot(post.slot(), today)} and isn't marked published. Check with {post.editor}."
    :must_move(post) =>
      "This has to follow “{post.title}”, which is too early itself, so the safe date may slip."
  }
}
