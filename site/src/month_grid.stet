// The days of a month with their posts, and then the posts that have no date.
import icons { Icon }
import locale
import page
import time { Date, YearMonth }
import ../../share/plan { News, Plan, Post }
import ../../share/schedule { Slot, last_minute }
import ./post_chip { PostChip }
import ./post_drag { day_id, post_drag }
import ./words

// An editor can drag their own posts to other days. The days that are too early for the post that
// they hold are shaded, or else those on which the `followed` news can't be mentioned at all.
pub view MonthGrid(plan: Plan, month: YearMonth, posts: [Post], followed: News?) {
  live days = whole_weeks(month)
  live undated = posts.filter(post => post.date is none)
  live drag = post_drag(plan, @days)

  fn is_too_early(day: Date) -> Bool {
    if @drag.held is some(post) {
      return not plan.earliest(post).allows(Slot { date: day, time: post.time })
    }

    followed is some(item)
      and not plan.first_mention(item).allows(Slot { date: day, time: last_minute })
  }

  <div class="stack" on.touchmove={if @drag.held is not none { event.prevent_default() }}>
    <div class="month">
      for weekday in 1..=7 {
        <div class="weekday" aria-hidden="true">{locale.weekday_name(weekday, short: true)}</div>
      }
      for day in @days key "{day}" {
        <Day
          plan={plan}
          day={day}
          is_dragging={@drag.held is not none}
          class.outside={day.year_month() != month}
          class.under-wraps={is_too_early(day)}
          class.target={@drag.target == day}
        >
          for post in posts if post.date == day { <MovableChip drag={@drag} post={post}/> }
        </Day>
      }
    </div>
    if not posts.any(post => post.date?.year_month() == month) {
      <p class="empty narrow-only">"There are no posts this month."</p>
    }
    if not @undated.is_empty() {
      <div class="tray">
        <strong>"No date yet"</strong>
        for post in @undated { <MovableChip drag={@drag} post={post}/> }
      </div>
    }
    if @drag.held is some(post) {
      <div class="in-hand" style.left="{@drag.pointer.x}px" style.top="{@drag.pointer.y}px">
        <PostChip plan={@drag.preview} post={Post { ..post, date: @drag.target else post.date }}/>
      </div>
    }
  </div>
}

view MovableChip(drag: post_drag, post: Post) {
  <PostChip
    plan={drag.preview}
    post={post}
    class.movable={post.is_mine_to_change()}
    class.lifted={drag.held?.id == post.id}
    class.given-up={drag.is_given_up}
    draggable="false"
    on.pointerdown={if post.is_mine_to_change() { drag.begin(post, event.handle) }}
  />
}

fn whole_weeks(month: YearMonth) -> List<Date> {
  last = month.last_day()
  month.first_day().monday().through(last.monday().plus_days(6) else last)
}

view Day(plan: Plan, day: Date, is_dragging: Bool, children: view(), ...div) {
  live name = words.day(day, plan.today())
  var least_height: F64? = none

  // A preview can make a day taller, and so push another day under the pointer. If it then shrank
  // again, the outline would flicker between the two.
  task keep_height_while_dragging {
    restart on is_dragging

    @least_height = none
    if is_dragging {
      await page.watch_rect("#{day_id(day)}", box => @least_height = box?.height)
    }
  }

  <div
    id={day_id(day)}
    class="day"
    class.past={day < plan.today()}
    style.min-height={if @least_height is some(height) { "{height}px" }}
    role="group"
    aria-label={@name}
    aria-current={if day == plan.today() { "date" }}
    ...
  >
    <div class="day-top">
      <span class="day-number">{day.day}</span>
      <span class="day-name">{locale.date(day, :short_weekday)}</span>
      if day >= plan.today() and not plan.my_channels.is_empty() {
        <a class="add" href="/new-post?date={day}" aria-label="New post on {@name}">
          <Icon name={icons.plus}/>
        </a>
      }
    </div>
    <div class="chips">children()</div>
  </div>
}
