// Draws the coming weeks for one piece of news, with a lane for each channel.
import icons { Icon }
import locale
import time
import time { Date }
import ../../share/plan { News, Plan, Post }
import ./parts { channel_icon }
import ./words

const days_shown = 35

fn percent(days: F64) -> F64 { (days * 1000.0 / F64(days_shown)).round() / 10.0 }

pub view TimelineScale(today: Date) {
  <div class="scale" aria-hidden="true">
    <span>"Today"</span>
    for week in 1..days_shown / 7 {
      <span>{locale.date(today.plus_days(week * 7) else today, :month_and_day)}</span>
    }
  </div>
}

pub view Timeline(plan: Plan, item: News) {
  live announcement = plan.reveal_of(item)

  // These are the days that are too early for other posts at any time.
  live days_under_wraps = match plan.first_mention(item) {
    :from(first) => time.days_between(plan.today(), first.date).clamp(0, days_shown)
    else => days_shown
  }

  <div class="track">
    <div class="under-wraps" style.width="{percent(F64(@days_under_wraps))}%"></div>
    for post in plan.mentions_of(item) {
      <Marker
        plan={plan}
        post={post}
        kind={if plan.gives_away(post, item) { :spoiler } else { :mention }}
      />
    }
    if @announcement is some(post) { <Marker plan={plan} post={post} kind={:announcement}/> }
  </div>
}

type MarkerKind = announcement | mention | spoiler

view Marker(plan: Plan, post: Post, kind: MarkerKind) {
  date = post.date else return
  days = time.days_between(plan.today(), date)
  label = "{post.title} · {words.byline(post, plan.today())}"

  if 0 <= days < days_shown {
    <a
      class="marker {kind.name} {post.channel.name}"
      href="/posts/{post.id}"
      aria-label={label}
      data-tip={label}
      style.left="{percent(F64(days) + 0.5)}%"
      style.top="{20 + Int(post.channel) * 30}%"
    >
      match kind {
        :announcement => <Icon name={icons.megaphone}/>
        :mention => <Icon name={channel_icon(post.channel)}/>
        :spoiler => <Icon name={icons.triangle_alert}/>
      }
    </a>
  }
}

pub view TimelineKey() {
  <p class="key">
    <span><i class="swatch under-wraps"></i>"Under wraps"</span>
    <span><Icon name={icons.megaphone}/>"The reveal"</span>
    <span class="danger"><Icon name={icons.triangle_alert}/>"Too early"</span>
    <span>"Each strip shows five weeks from today."</span>
  </p>
}
