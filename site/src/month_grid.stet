// The days of a month with their posts, and then the posts that have no date.
import icons { Icon }
import locale
import time { Date, YearMonth }
import ../../share/plan { News, Plan, Post }
import ../../share/safety
import ./post_chip { PostChip }
import ./words

// The days on which the `followed` news can't be mentioned are shaded.
pub view MonthGrid(plan: Plan, month: YearMonth, posts: [Post], followed: News?) {
  live days = whole_weeks(month)
  live undated = posts.filter(post => post.date is none)

  fn is_too_early(day: Date) -> Bool {
    followed is some(item) and not safety.comes_after(day, plan.reveal_of(item)?.date)
  }

  <div class="stack">
    <div class="month">
      for weekday in 1..=7 {
        <div class="weekday" aria-hidden="true">{locale.weekday_name(weekday, short: true)}</div>
      }
      for day in @days key "{day}" {
        <Day
          plan={plan}
          day={day}
          class.outside={day.year_month() != month}
          class.under-wraps={is_too_early(day)}
        >
          for post in posts if post.date == day { <PostChip plan={plan} post={post}/> }
        </Day>
      }
    </div>
    if not posts.any(post => post.date?.year_month() == month) {
      <p class="empty narrow-only">"There are no posts this month."</p>
    }
    if not @undated.is_empty() {
      <div class="tray">
        <strong>"No date yet"</strong>
        for post in @undated { <PostChip plan={plan} post={post}/> }
      </div>
    }
  </div>
}

fn whole_weeks(month: YearMonth) -> List<Date> {
  last = month.last_day()
  month.first_day().monday().through(last.monday().plus_days(6) else last)
}

view Day(plan: Plan, day: Date, children: view(), ...div) {
  live name = words.day(day, plan.today)

  <div
    id="day-{day.year}-{day.month}-{day.day}"
    class="day"
    class.past={day < plan.today}
    role="group"
    aria-label={@name}
    aria-current={if day == plan.today { "date" }}
    ...
  >
    <div class="day-top">
      <span class="day-number">{day.day}</span>
      <span class="day-name">{locale.date(day, :short_weekday)}</span>
      if day >= plan.today and not plan.my_channels.is_empty() {
        <a class="add" href="/new-post?date={day}" aria-label="New post on {@name}">
          <Icon name={icons.plus}/>
        </a>
      }
    </div>
    <div class="chips">children()</div>
  </div>
}
