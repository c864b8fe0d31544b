// What the screens show when a reveal hasn't gone out on time.
import test_tabs { css }
import server/scenarios
import ../office {
  add_news, add_post, add_ready_post, all_ready, announce, at, at_the_office, choosing, edit_post,
  mailed, march, mark_published, mark_ready, plan_grant, plan_launch, post_of, set_time, standings,
  take_mark_back, wait_until,
}

with scenarios, test_tabs

const why = "Wes was due to reveal “Grant” on Tue, Mar 2, and hasn't marked that published."

test "every screen counts an overdue reveal as going out today" {
  at_the_office(team => {
    grant = plan_grant(team)
    wait_until(3, "00:05")
    tab = team.sam.open_tab("/posts/{grant.thanks}")
    expect tab.texts(css(".verdict p")) == [why, "Earliest safe date: Thu, Mar 4"]
    expect tab.texts(css(".verdict button")) == ["Move to Thu, Mar 4"]
    expect tab.texts(css(".history .withdrawn p"))
      == ["A reveal that it follows was late, so its ready mark was withdrawn."]

    tab.visit("/posts/{grant.roundup}")
    expect tab.texts(css(".verdict")) == ["Safe on Fri, Mar 5 Earliest safe date: Thu, Mar 4"]
    expect tab.has_text(css(".caution"), "was due on Tue, Mar 2 and isn't marked published")

    tab.visit("/desk")
    expect tab.texts(css(".spoilers p.danger")) == [why] and tab.texts(css("nav .badge")) == ["1"]

    tab.visit("/?only={grant.id}")
    expect tab.texts(css(".post-chip"))
      == ["Grant story Overdue", "Thanks Not before Mar 4", "Roundup Ready, but at risk"]
    expect tab.count(css(".day.under-wraps")) == 3

    tab.visit("/posts")
    expect tab.texts(css("tbody tr"))[1] == "Thanks Wed, Mar 3 Thu, Mar 4 Spoiler Social Sam"

    // It's under wraps for the first of the 35 days.
    tab.visit("/news")
    expect tab.is_visible("1 too early")
    expect tab.attribute(css("article .under-wraps"), "style") == "width: 2.9%;"

    tab.visit("/news/{grant.id}")
    expect tab.texts(css(".too-early a")) == ["Thanks"]
      and tab.texts(css(".afterward a")) == ["Roundup"]
  })
}

test "so does every preview" {
  at_the_office(team => {
    grant = plan_grant(team)
    _ = add_post(team.nia, "Forgotten", march(1))
    wait_until(3, "00:05")
    form = team.sam.open_tab("/new-post?date=2027-03-03")
    form.click("Grant")
    expect form.texts(css(".verdict p")) == [why, "Earliest safe date: Thu, Mar 4"]
    form.click("Use Thu, Mar 4")
    expect form.texts(css(".verdict h2")) == ["Safe on Thu, Mar 4"]

    mark_published(team.wes, grant.story)
    chooser = team.lead.open_tab("/news/{grant.id}")
    chooser.type("Find a post", "forgotten")
    chooser.click(css("[role=option]"))
    expect chooser.texts(css(".impact a")) == ["Thanks"]
  })
}

test "a page that's left open stops calling a post safe at midnight, even if no mark goes" {
  at_the_office(team => {
    grant = plan_grant(team)
    if each(false, true) { take_mark_back(team.sam, grant.thanks) }
    wait_until(2, "23:59:30")
    tab = team.sam.open_tab("/posts/{grant.thanks}")
    expect tab.texts(css(".verdict h2")) == ["Safe on Wed, Mar 3"]
    wait_until(3, "00:00")
    expect tab.texts(css(".verdict h2")) == ["This would give news away"]
  })
}

test "a spoiler is told once that its reveal is late, and a later post still has its warning" {
  at_the_office(team => {
    (grant, recap) = plan_launch(team)
    wait_until(2, "09:12")
    red = "Wes was due to reveal “Grant” on Tue, Mar 2, 09:00, and hasn't marked that published."
    box = "This has to follow “Grant story”, which was due on Tue, Mar 2, 09:00 and isn't marked published. Check with Wes."
    tab = team.nia.open_tab("/desk")
    expect tab.texts(css(".spoilers .title")) == ["Roundup"]
    expect tab.texts(css(".spoilers p.danger, .spoilers .caution")) == [red]
    expect tab.texts(css(".upcoming .row, .upcoming .caution")) == ["Recap Ready", box]

    for path in [Text("/posts/{grant.roundup}"), "/posts/{grant.roundup}/edit"] {
      tab.visit(path)
      expect tab.has_text(css(".verdict.unsafe"), red) and tab.count(css(".caution")) == 0
    }

    tab.visit("/posts/{recap}")
    expect tab.texts(css(".caution")) == [box]
  })
}

test "a spoiler keeps each warning that its red lines don't give" {
  at_the_office(team => {
    ((grant, recap), gala) = (plan_launch(team), add_news(team.lead, "Gala"))
    team.lead.send(choosing(team.lead, gala, recap))

    // Both are too early for the gala alone. Only the second follows the grant directly.
    ids = [
      add_post(team.sam, "Hint", march(3), [gala]),
      add_post(team.sam, "Tip", march(3), [gala, grant.id]),
    ]

    wait_until(2, "09:12")
    tab = team.sam.open_tab("/desk")
    for id in ids {
      tab.visit("/posts/{id}")
      expect tab.texts(css(".verdict.unsafe p"))[0] == "Nia reveals “Gala” on Wed, Mar 3."
      expect tab.has_text(css(".caution"), "“Grant story”, which was due on Tue, Mar 2, 09:00")
    }

    // The late reveal is now a spoiler as well, so marking it published won't be enough.
    (roof, _) = announce(team, "Roof", march(9))
    edit_post(team.wes, grant.story, typed => typed.mentions.push(roof))
    tab.visit("/posts/{grant.thanks}")
    expect tab.has_text(css(".verdict.unsafe"), "Wes was due to reveal “Grant”")
    expect tab.has_text(css(".caution"), "“Grant story”, which is too early itself")
  })
}

test "when a reveal is ten minutes late, all of that day's followers lose their marks" {
  at_the_office(team => {
    (grant, recap) = plan_launch(team)
    wait_until(2, "09:09")
    tab = team.nia.open_tab("/")
    expect standings(team) == all_ready
      and tab.texts(css(".state")) == List<Text>.filled(4, "Ready")

    wait_until(2, "09:11")
    expect tab.texts(css(".state"))
      == ["Overdue", "Not before Mar 3", "Not before Mar 3", "Ready, but at risk"]
    expect standings(team) == [
      "Grant story ready",
      "Thanks withdrawn spoiler",
      "Roundup withdrawn spoiler",
      "Recap ready",
    ]
    tab.visit("/posts/{recap}")
    expect tab.has_text(css(".caution"), "was due on Tue, Mar 2, 09:00 and isn't marked published")

    expect mailed(grant.since) == ["nia", "sam", "wes"]
    for secret in ["Grant", "Thanks", "Roundup", "Mar 2,", "09:15", "12:00"] {
      expect grant.since.outgoing_calls("MAIL").all(mail => not mail.contains(secret))
    }

    expect grant.since.outgoing_calls("MAIL")
      .all(mail => not mail.body.bytes.any(byte => byte.is_digit()))

    wait_until(2, "09:13")
    mark_published(team.wes, grant.story)
    expect standings(team)
      == ["Grant story published", "Thanks withdrawn", "Roundup withdrawn", "Recap ready"]
  })
}

test "within those ten minutes, only a follower that's due loses its mark" {
  at_the_office(team => {
    (grant, _) = plan_launch(team)
    set_time(team.sam, grant.thanks, at("09:03"))
    wait_until(2, "09:02")
    expect standings(team) == all_ready
    wait_until(2, "09:04")
    expect standings(team)
      == ["Grant story ready", "Thanks withdrawn spoiler", "Roundup ready", "Recap ready"]
    expect mailed(grant.since) == ["sam", "wes"]
    expect mark_ready(team.sam, grant.thanks) fails e and e.message.contains("would give news away")

    wait_until(2, "09:06")
    expect team.sam.open_tab("/posts/{grant.thanks}").texts(css(".verdict p")) == [
      "Wes was due to reveal “Grant” on Tue, Mar 2, 09:00, and hasn't marked that published.",
      "Earliest safe date: Tue, Mar 2, 09:07",
    ]

    wait_until(2, "09:07")
    mark_published(team.wes, grant.story)
    wait_until(2, "11:00")
    expect post_of(team.nia, grant.roundup).stage is :ready
      and mailed(grant.since) == ["sam", "wes"]
  })
}

test "a post behind an overdue reveal gets a red line, with no warning box or Mark published" {
  set_time_limit(120s)
  at_the_office(team => {
    (gala, _) = announce(team, "Gala", march(1))
    teaser = add_ready_post(team.sam, "Teaser", march(2), [gala])
    wait_until(1, "23:59")
    tab = team.sam.open_tab("/posts/{teaser}")
    expect not tab.is_visible("Mark published")
    wait_until(2, "00:04")
    expect tab.count(css(".caution")) == 0
    expect tab.has_text(css(".verdict.unsafe"), "Wes was due to reveal “Gala” on Mon, Mar 1")
    expect not tab.is_visible("Mark published")
  })
}
