import format { Flat }
import messages
import ../../share/plan { News, Stage }
import ../../share/schedule { Present }

type DayInMarch = Int where 1 <= it <= 3

test "news is said to be out exactly when its reveal is published" (
  stage: Stage,
  reveal_day: DayInMarch,
  time: Time?,
  clock: Time,
) with Intl = messages.English {} {
  (some(today), date) = (Date.of(2027, 3, 2), Date.of(2027, 3, reveal_day)) else never
  story = Post {
    id: "story",
    title: "Story",
    channel: :website,
    editor_id: "wes",
    editor: "Wes",
    is_mine: false,
    date,
    time,
    mentions: [],
    stage,
  }

  wait = Wait {
    news: News { id: "grant", title: "Grant", reveal_id: "story" },
    announcement: story,
  }

  plan = Plan { present: Flat(Present { today, time: clock }) }
  for sentence in [why_too_early(plan, wait), reveal_plan(story, today)] {
    says_it_is_out =
      sentence.lower_ascii().contains("out since {slot(story.slot(), today).lower_ascii()}")
    expect says_it_is_out == (stage is :published)
    expect sentence.contains("reveal") == (stage is not :published)
  }
}
