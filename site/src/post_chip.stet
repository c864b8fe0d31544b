// A post as the calendar shows it.
import icons { Icon }
import locale
import ../../share/plan { Plan, Post }
import ./parts { channel_icon, status_icon }
import ./words

pub view PostChip(plan: Plan, post: Post, ...a) {
  live status = plan.status(post)
  live revealed = plan.revealed_by(post.id).map(item => item.title)

  <a
    class="post-chip {post.channel.name} {@status.name}"
    class.reveals={not @revealed.is_empty()}
    href="/posts/{post.id}"
    data-tip={tip(post, @revealed)}
    ...
  >
    if post.time is some(time) { <span class="time">"{time}"</span> }
    <span class="name">
      if not @revealed.is_empty() { <Icon name={icons.megaphone}/> }
      {post.title}
    </span>
    <span class="facts">
      <Icon name={status_icon(@status)}/>
      <span class="state">{standing(plan, post)}</span>
      <Icon name={channel_icon(post.channel)}/>
    </span>
  </a>
}

fn tip(post: Post, revealed: [Text]) -> Text {
  byline = "{post.channel.label} · {post.editor}"
  if revealed.is_empty() { byline } else { "{byline} · Reveals {locale.list(revealed)}" }
}

fn standing(plan: Plan, post: Post) -> Text {
  status = plan.status(post)
  if status is not :spoiler { return words.standing(status, plan.is_at_risk(post)) }
  :from(first) = plan.earliest(post) else return "No safe date yet"
  "Not before {words.with_time(locale.date(first.date, :month_and_day), first.time)}"
}
