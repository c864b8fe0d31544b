import calls { Edit }
import format { Flat }
import tasks
import server/scenarios { kill, send_sigterm, start, wait }
import ../share/plan { Plan }
import ../share/schedule { Present }
import ./history
import ./marks
import ./office {
  Office, add_ready_post, at, at_the_office, edit_post, jump_to_midnight, mailed, march,
  mark_published, mark_ready, move_post, plan_grant, plan_launch, plan_of, post_of, seen, set_time,
  take_mark_back, wait_until,
}
import ./time_zone

with scenarios

// A post's date, its mark, and what the page makes of it.
fn standing(team: Office, id: Str) -> Text {
  (shown, post) = (plan_of(team.lead), post_of(team.lead, id))
  (some(date), :from(earliest)) = (post.date, shown.earliest(post)) else panic("it has no dates")
  expect earliest.time is none
  verdict = if shown.is_spoiler(post) { "spoiler" } else { "safe" }
  "March {date.day}, {post.stage.name}, {verdict}, from March {earliest.date.day}"
}

test "each post that follows an overdue reveal loses its mark as its own day begins" {
  at_the_office(team => {
    grant = plan_grant(team)
    wait_until(3, "00:05")
    expect standing(team, grant.thanks) == "March 3, withdrawn, spoiler, from March 4"
    expect standing(team, grant.roundup) == "March 5, ready, safe, from March 4"
    expect mark_ready(team.sam, grant.thanks) fails e and e.message.contains("would give news away")
    expect mailed(grant.since) == ["sam", "wes"]

    wait_until(4, "23:59")
    expect standing(team, grant.roundup) == "March 5, ready, safe, from March 5"
    wait_until(5, "00:05")
    expect standing(team, grant.thanks) == "March 3, withdrawn, spoiler, from March 6"
    expect standing(team, grant.roundup) == "March 5, withdrawn, spoiler, from March 6"
    expect mailed(grant.since) == ["nia", "sam", "wes", "wes"]
    story = post_of(team.wes, grant.story)
    expect story.stage is :ready and story.date == march(2)
  })
}

test "a server that was down at midnight catches up, and a late reveal gives no mark back" {
  at_the_office(team => {
    grant = plan_grant(team)
    wait_until(2, "12:00")
    send_sigterm()
    wait_until(3, "08:00")
    start([])
    wait_until(3, "08:05")
    expect mailed(grant.since) == ["sam", "wes"]
    expect standing(team, grant.thanks) == "March 3, withdrawn, spoiler, from March 4"

    mark_published(team.wes, grant.story)
    expect standing(team, grant.thanks) == "March 3, withdrawn, safe, from March 3"
    mark_ready(team.sam, grant.thanks)
    mark_published(team.sam, grant.thanks)
  })
}

test "the marks go at midnight in the team's time zone" {
  at_the_office(team => {
    grant = plan_grant(team)
    _ = team.lead.send(Server.time_zone.set(Edit<Text?>.of("UTC", "America/New_York")))
    wait_until(3, "04:30")
    expect standing(team, grant.thanks) == "March 3, ready, safe, from March 3"
    wait_until(3, "05:05")
    expect standing(team, grant.thanks) == "March 3, withdrawn, spoiler, from March 4"
  })
}

test "a time zone that makes a reveal overdue withdraws the marks at once, and for good" {
  at_the_office(team => {
    grant = plan_grant(team)
    wait_until(2, "20:00")
    _ = team.lead.send(Server.time_zone.set(Edit<Text?>.of("UTC", "Asia/Tokyo")))
    expect standing(team, grant.thanks) == "March 3, withdrawn, spoiler, from March 4"
    _ = team.lead.send(Server.time_zone.set(Edit<Text?>.of("Asia/Tokyo", "UTC")))
    expect standing(team, grant.thanks) == "March 3, withdrawn, safe, from March 3"
    expect mailed(grant.since) == ["sam"]
  })
}

test "taking back a reveal's published mark withdraws marks at once, but no published one" {
  at_the_office(team => {
    grant = plan_grant(team)
    wait_until(2, "12:00")
    mark_published(team.wes, grant.story)
    wait_until(3, "12:00")
    mark_published(team.sam, grant.thanks)
    wait_until(5, "12:00")
    take_mark_back(team.wes, grant.story)
    expect standing(team, grant.thanks) == "March 3, published, safe, from March 3"
    expect standing(team, grant.roundup) == "March 5, withdrawn, spoiler, from March 6"
    expect mailed(grant.since) == ["nia"] and plan_of(team.sam).my_spoiler_count() == 0

    saved = plan_of(team.lead)
    kill()
    start([])
    wait(5m)
    expect plan_of(team.lead)
      == Plan { ..saved, present: Flat(Present { today: march(5), time: at("12:05") }) }
  })
}

test "each mail is sent once and nobody is blamed, even if a change comes just after midnight" {
  at_the_office(team => {
    grant = plan_grant(team)
    own = ["Figures", "Photos"].map(title => add_ready_post(team.wes, title, march(3), [grant.id]))
    jump_to_midnight(3)
    expect standing(team, grant.thanks) == "March 3, ready, spoiler, from March 4"
    match each(0..3) {
      0 => {}
      1 => take_mark_back(team.wes, grant.story)
      else => {
        edit_post(team.wes, grant.story, typed => { typed.title = "Good news" })
        expect post_of(team.sam, grant.thanks).stage is :withdrawn
      }
    }

    wait_until(3, "00:05")
    expect mailed(grant.since) == ["sam", "wes", "wes"]  // Wes has the late reveal too.
    for id in own + [grant.thanks] {
      latest = team.nia.send(Server.history.of_post(id))[0]
      expect latest.change is :lapsed and latest.name == ""
    }
  })
}

test "a post that's marked ready just as its reveal's mark is taken back doesn't end up ready" {
  at_the_office(team => {
    grant = plan_grant(team)
    take_mark_back(team.sam, grant.thanks)
    wait_until(3, "09:00", jumps: 1)
    mark_published(team.wes, grant.story)
    racers = [
      (copy team.wes, Server.marks.back_to_draft(seen(team.wes, grant.story))),
      (copy team.sam, Server.marks.ready(seen(team.sam, grant.thanks))),
    ]

    simulate(only: [], () => {
      replies = tasks.map_index(2, i => racers[i].0.post_call(racers[i].1))
      expect replies[0].status() == 200
      expect post_of(team.sam, grant.thanks).stage
        == if replies[1].status() == 200 { :withdrawn } else { :draft }
    })
  })
}

test "whatever fails at midnight, the mark goes and both editors are told" {
  set_time_limit(5m)
  at_the_office(team => {
    grant = plan_grant(team)
    wait_until(2, "23:59:59", jumps: 1)
    simulate(() => wait(3s))
    wait(4m)
    expect post_of(team.sam, grant.thanks).stage is :withdrawn

    // A mail can come twice, if the server stops just after the relay has taken it.
    wait(30m, jumps: 10)
    expect Set.of(mailed(grant.since)) == Set<Text>.of(["sam", "wes"])
  })
}

test "a time that daylight saving skips is kept, and passes as the clocks go forward" {
  at_the_office(team => {
    (grant, _) = plan_launch(team)
    _ = team.lead.send(Server.time_zone.set(Edit<Text?>.of("UTC", "America/New_York")))
    move_post(team.sam, grant.thanks, march(14))
    move_post(team.wes, grant.story, march(14))
    set_time(team.wes, grant.story, at("02:30"))
    wait_until(14, "06:59:50")
    expect plan_of(team.sam).present.value.time == at("01:59")
      and post_of(team.sam, grant.thanks).stage is :ready
    wait(15s)
    expect plan_of(team.sam).present.value.time == at("03:00")
      and post_of(team.sam, grant.thanks).stage is :withdrawn
    expect post_of(team.wes, grant.story).time == at("02:30")
  })
}
