// The owner's cases, in which a launch fits in one morning.
import calls { Edit }
import test_tabs { css }
import server/scenarios { kill, start, wait }
import ../office {
  Office, add_news, add_post, at, at_the_office, choosing, edit_post, mailed, march, mark_published,
  mark_ready, plan_launch, plan_of, post_of, set_time, slot, wait_until,
}
import ../time_zone

with scenarios, test_tabs

// Each post's mark in the order of the calendar, and whether it's a spoiler.
fn standings(team: Office) -> List<Text> {
  shown = plan_of(team.lead)
  shown.posts_where(_ => true).map(post => {
    "{post.title} {post.stage.name}{if shown.is_spoiler(post) { " spoiler" } else { "" }}"
  })
}

const all_ready: List<Text> = ["Grant story ready", "Thanks ready", "Roundup ready", "Recap ready"]

// The earliest safe dates that the Posts table gives to the three followers.
fn earliest_dates(team: Office) -> List<Text> {
  tab = team.lead.open_tab("/posts")
  shown = tab.texts(css("tbody tr > :nth-child(3)")).filter(text => text != "Any day")
  tab.close()
  shown
}

fn thrice(text: Text) -> List<Text> { List.filled(3, text) }

test "a launch goes out in one morning, with no mark withdrawn and no mail" {
  at_the_office(team => {
    Office { lead, nia, wes, sam } = team
    (grant, _) = plan_launch(team)
    expect earliest_dates(team) == thrice("Tue, Mar 2, 09:01")
    _ = add_post(sam, "Tip", march(2))
    tab = sam.open_tab("/")
    expect tab.texts(css("#day-2027-3-2 .name")) == ["Grant story", "Thanks", "Roundup", "Tip"]
    tab.close()  // The simulator takes an idle tab's polls in a jump of hours for a loop.
    expect set_time(lead, grant.story, at("08:00")) fails e and e.kind is :forbidden

    wait_until(2, "08:59")
    expect mark_published(wes, grant.story) fails e and e.message.contains("time hasn't come yet")
    wait_until(2, "09:08")
    mark_published(wes, grant.story)
    wait_until(2, "09:15")
    mark_published(sam, grant.thanks)
    wait_until(2, "12:00")
    mark_published(nia, grant.roundup)
    expect standings(team) == [
      "Grant story published",
      "Thanks published",
      "Roundup published",
      "Tip draft",
      "Recap ready",
    ]
    expect mailed(grant.since).is_empty()
    expect set_time(wes, grant.story, at("08:00")) fails e and e.message.contains("is published")
  })
}

test "changing or clearing a reveal's time is previewed, and withdraws the marks that it overtakes" {
  at_the_office(team => {
    (grant, _) = plan_launch(team)
    tab = team.wes.open_tab("/posts/{grant.story}/edit")
    tab.type("Time", "09:15")
    expect tab.texts(css(".impact li"))
      == ["Thanks Tue, Mar 2, 09:15 · Social · Sam Loses its ready mark"]
    tab.click("Save post")
    expect standings(team)
      == ["Grant story ready", "Thanks withdrawn spoiler", "Roundup ready", "Recap ready"]
    expect earliest_dates(team) == thrice("Tue, Mar 2, 09:16") and mailed(grant.since) == ["sam"]
    tab.visit("/")
    expect tab.texts(css(".post-chip.spoiler")) == ["09:15 Thanks Not before Mar 2, 09:16"]

    for time in [none, some(at("23:59"))] {
      set_time(team.wes, grant.story, time)
      expect standings(team) == [
        "Thanks withdrawn spoiler",
        "Roundup withdrawn spoiler",
        "Grant story ready",
        "Recap ready",
      ]
      expect earliest_dates(team) == thrice("Wed, Mar 3")
    }
  })
}

test "a dragged reveal keeps its time, and its followers keep theirs where that's safe" {
  set_time_limit(120s)
  at_the_office(team => {
    (grant, recap) = plan_launch(team)
    tab = team.wes.open_tab("/")
    tab.drag(css(".name", text: "Grant story"), css("#day-2027-3-4"))
    expect tab.is_visible("Move “Grant story” to Thu, Mar 4, 09:00?")
    tab.click("Move it")
    ids = [grant.story, grant.thanks, grant.roundup, recap]
    expect ids.map(id => post_of(team.wes, id).slot())
      == [slot(4, "09:00"), slot(2, "09:15"), slot(2, "12:00"), slot(3)]
    expect standings(team) == [
      "Thanks withdrawn spoiler",
      "Roundup withdrawn spoiler",
      "Recap withdrawn spoiler",
      "Grant story ready",
    ]
    expect mailed(grant.since) == ["nia", "sam"]

    team.sam.open_tab("/desk").click("Move to Thu, Mar 4, 09:15")
    desk = team.nia.open_tab("/desk")
    desk.click("Move to Thu, Mar 4, 12:00")
    desk.click("Move to Thu, Mar 4, 09:01")
    expect ids.map(id => post_of(team.wes, id).slot())
      == [slot(4, "09:00"), slot(4, "09:15"), slot(4, "12:00"), slot(4, "09:01")]
    expect standings(team)
      == ["Grant story ready", "Recap withdrawn", "Thanks withdrawn", "Roundup withdrawn"]
  })
}

test "when a reveal is ten minutes late, all of that day's followers lose their marks" {
  at_the_office(team => {
    (grant, recap) = plan_launch(team)
    wait_until(2, "09:09")
    tab = team.nia.open_tab("/")
    expect standings(team) == all_ready
      and tab.texts(css(".state")) == List<Text>.filled(4, "Ready")

    wait_until(2, "09:11")
    expect tab.texts(css(".state"))
      == ["Overdue", "Not before Mar 3", "Not before Mar 3", "Ready, but at risk"]
    expect standings(team) == [
      "Grant story ready",
      "Thanks withdrawn spoiler",
      "Roundup withdrawn spoiler",
      "Recap ready",
    ]
    tab.visit("/posts/{recap}")
    expect tab.has_text(css(".caution"), "was due on Tue, Mar 2, 09:00 and isn't marked published")

    expect mailed(grant.since) == ["nia", "sam", "wes"]
    for secret in ["Grant", "Thanks", "Roundup", "Mar 2,", "09:15", "12:00"] {
      expect grant.since.outgoing_calls("MAIL").all(mail => not mail.contains(secret))
    }

    expect grant.since.outgoing_calls("MAIL")
      .all(mail => not mail.body.bytes.any(byte => byte.is_digit()))

    wait_until(2, "09:13")
    mark_published(team.wes, grant.story)
    expect standings(team)
      == ["Grant story published", "Thanks withdrawn", "Roundup withdrawn", "Recap ready"]
  })
}

test "within those ten minutes, only a follower that's due loses its mark" {
  at_the_office(team => {
    (grant, _) = plan_launch(team)
    set_time(team.sam, grant.thanks, at("09:03"))
    wait_until(2, "09:02")
    expect standings(team) == all_ready
    wait_until(2, "09:04")
    expect standings(team)
      == ["Grant story ready", "Thanks withdrawn spoiler", "Roundup ready", "Recap ready"]
    expect mailed(grant.since) == ["sam", "wes"]
    expect mark_ready(team.sam, grant.thanks) fails e and e.message.contains("would give news away")

    wait_until(2, "09:06")
    expect team.sam.open_tab("/posts/{grant.thanks}").texts(css(".verdict p")) == [
      "Wes was due to reveal “Grant” on Tue, Mar 2, 09:00, and hasn't marked that published.",
      "Earliest safe date: Tue, Mar 2, 09:07",
    ]

    wait_until(2, "09:07")
    mark_published(team.wes, grant.story)
    wait_until(2, "11:00")
    expect post_of(team.nia, grant.roundup).stage is :ready
      and mailed(grant.since) == ["sam", "wes"]
  })
}

// news.tests has the refusal, had it gone out at 09:00.
test "a post that really went out earlier that morning becomes the reveal" {
  at_the_office(team => {
    (grant, _) = plan_launch(team)
    wait_until(2, "09:00")
    mark_published(team.wes, grant.story)
    wait_until(2, "10:00")
    set_time(team.sam, grant.thanks, at("08:30"))
    expect standings(team)
      == ["Thanks withdrawn spoiler", "Grant story published", "Roundup ready", "Recap ready"]

    team.lead.send(choosing(team.lead, grant.id, grant.thanks))
    expect standings(team)
      == ["Thanks withdrawn", "Grant story published", "Roundup withdrawn spoiler", "Recap ready"]

    mark_ready(team.sam, grant.thanks)
    mark_published(team.sam, grant.thanks)
    expect standings(team)
      == ["Thanks published", "Grant story published", "Roundup withdrawn", "Recap ready"]
  })
}

test "times stay as they were written through a change of time zone and a restart" {
  at_the_office(team => {
    (grant, _) = plan_launch(team)
    _ = team.lead.send(Server.time_zone.set(Edit<Text?>.of("UTC", "America/New_York")))
    tab = team.lead.open_tab("/")
    expect tab.texts(css(".post-chip .time")) == ["09:00", "09:15", "12:00"]
    tab.close()
    wait_until(2, "14:09")
    expect standings(team) == all_ready
    wait_until(2, "14:11")
    expect standings(team) == [
      "Grant story ready",
      "Thanks withdrawn spoiler",
      "Roundup withdrawn spoiler",
      "Recap ready",
    ]

    edit_post(team.nia, grant.roundup, typed => { typed.date = none })
    kill()
    start([])
    roundup = post_of(team.nia, grant.roundup)
    expect roundup.stage is :draft and roundup.time is none
    expect team.lead.open_tab("/").texts(css(".post-chip .time")) == ["09:00", "09:15"]
  })
}

test "posts that wait for each other aren't offered a move, and put their followers at risk" {
  at_the_office(team => {
    ((grant, _), gala) = (plan_launch(team), add_news(team.lead, "Gala"))
    team.lead.send(choosing(team.lead, gala, grant.roundup))
    edit_post(team.wes, grant.story, typed => typed.mentions.push(gala))
    tab = team.wes.open_tab("/")
    for path in [Text("/desk"), "/posts/{grant.story}", "/posts/{grant.story}/edit"] {
      tab.visit(path)
      expect tab.count(css(".spoilers, .verdict.unsafe")) == 1
      expect tab.has_text(css(".caution"), "This post and “Roundup” each have to follow the other")
      expect tab.count(css(".spoilers button, .verdict button")) == 0
    }

    tab.visit("/")
    expect tab.texts(css(".post-chip"))[1] == "09:15 Thanks Ready, but at risk"
    tab.visit("/posts")
    expect tab.texts(css("tbody tr"))[1]
      == "Thanks Tue, Mar 2, 09:15 Tue, Mar 2, 09:01 Ready, but at risk Social Sam"
  })
}
