// The small pieces that several screens draw posts and news with.
import icons { Icon }
import ../../share/plan { Channel, News, Plan, Post, Status }
import ./words

pub table channel_icon(channel: Channel) -> icons.Drawing {
  :newsletter => icons.mail
  :website    => icons.globe
  :social     => icons.at_sign
}

pub table status_icon(status: Status) -> icons.Drawing {
  :spoiler   => icons.triangle_alert
  :overdue   => icons.clock_alert
  :recheck   => icons.rotate_ccw
  :undated   => icons.calendar_off
  :draft     => icons.pencil
  :ready     => icons.check
  :published => icons.check_check
}

pub table tone(status: Status) -> Literal {
  :spoiler             => "danger"
  :overdue or :recheck => "warning"
  :ready               => "success"
  else                 => "muted"
}

pub view StatusBadge(status: Status, is_at_risk: Bool = false) {
  live color: Literal = if is_at_risk { "warning" } else { tone(status) }

  <span class="badge {@color}">
    <Icon name={status_icon(status)}/>{words.standing(status, is_at_risk)}
  </span>
}

pub view ChannelMark(channel: Channel) {
  <span class="channel-mark {channel.name}"><Icon name={channel_icon(channel)}/></span>
}

// A row in a `list`. The children come last, and are for a badge or buttons.
pub view PostRow(plan: Plan, post: Post, children: view()) {
  <li class="post-row">
    <ChannelMark channel={post.channel}/>
    <div>
      <a class="title" href="/posts/{post.id}">{post.title}</a>
      <small>{words.byline(post, plan.today())}</small>
    </div>
    children()
  </li>
}

pub view PostList(plan: Plan, posts: [Post], ...ul) {
  <ul class="list" ...>
    for post in posts {
      <PostRow plan={plan} post={post}><StatusBadge status={plan.status(post)}/></PostRow>
    }
  </ul>
}

pub view NewsRow(plan: Plan, item: News) {
  <li>
    <div>
      <a class="title" href="/news/{item.id}">{item.title}</a>
      <small>{words.reveal_plan(plan.reveal_of(item), plan.today())}</small>
    </div>
  </li>
}
