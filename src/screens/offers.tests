// What "Move to" and the form's "Use" offer.
import test_tabs { css }
import server/scenarios { wait }
import ../office {
  add_news, add_post, announce, at_the_office, choosing, copy_post, edit_post, march,
  mark_published, mark_ready, move_post, plan_launch, post_of, set_time, slot, wait_until,
}

with scenarios, test_tabs

test "a copy of a reveal that went out this morning is offered the current minute" {
  at_the_office(team => {
    (grant, _) = plan_launch(team)
    wait_until(2, "09:00")
    mark_published(team.wes, grant.story)
    wait_until(2, "15:00")
    id = copy_post(team.sam, grant.story)
    tab = team.sam.open_tab("/posts/{id}")
    expect tab.texts(css(".verdict button")) == ["Move to Tue, Mar 2, 15:00"]
    expect tab.texts(css(".verdict.unsafe p")) == [
      "“Grant” has been out since Tue, Mar 2, 09:00, but this post isn't scheduled after that.",
      "Earliest safe date: Tue, Mar 2, 09:01",
    ]

    tab.click("Edit")
    tab.click("Use Tue, Mar 2, 15:00")
    expect tab.value("Time") == "15:00"
    for label in ["Cancel", "Move to Tue, Mar 2, 15:00"] { tab.click(label) }
    expect post_of(team.sam, id).slot() == slot(2, "15:00")
    expect tab.texts(css("hgroup .badge, .verdict h2")) == ["Draft", "Safe on Tue, Mar 2, 15:00"]

    for label in ["Mark ready", "Mark published", "Yes, it's out"] { tab.click(label) }
    expect post_of(team.sam, id).stage is :published
  })
}

test "an open page's offer keeps up with the clock, and what's saved is what it shows" {
  at_the_office(team => {
    (grant, _) = plan_launch(team)
    wait_until(2, "09:00")
    mark_published(team.wes, grant.story)
    id = copy_post(team.sam, grant.story)
    tab = team.sam.open_tab("/desk")
    expect tab.is_visible("Move to Tue, Mar 2, 09:01")
    wait_until(2, "09:03")
    tab.click("Move to Tue, Mar 2, 09:03")
    expect post_of(team.sam, id).slot() == slot(2, "09:03")
  })
}

test "an open page offers the day's last minute, and then the post's own time the next day" {
  at_the_office(team => {
    (grant, _) = plan_launch(team)
    wait_until(2, "09:00")
    mark_published(team.wes, grant.story)
    id = copy_post(team.sam, grant.story)
    wait_until(2, "23:59")
    tab = team.sam.open_tab("/posts/{id}")
    expect tab.texts(css(".verdict button")) == ["Move to Tue, Mar 2, 23:59"]
    wait_until(3, "00:00")
    expect tab.texts(css(".verdict button")) == ["Move to Wed, Mar 3, 09:00"]
  })
}

test "after a reveal that went out with no time, the offer is for the next day" {
  at_the_office(team => {
    (grant, _) = plan_launch(team)
    set_time(team.wes, grant.story, none)
    wait_until(2, "10:00")
    mark_published(team.wes, grant.story)
    tab = team.sam.open_tab("/posts/{grant.thanks}")
    expect tab.texts(css(".verdict.unsafe p")) == [
      "“Grant” has been out since Tue, Mar 2, but this post isn't scheduled after that.",
      "Earliest safe date: Wed, Mar 3",
    ]
    expect tab.texts(css(".verdict button")) == ["Move to Wed, Mar 3, 09:15"]
  })
}

test "a draft from a day that has passed keeps its time, unless that has passed too" {
  at_the_office(team => {
    (grant, _) = plan_launch(team)
    for time in ["10:00", "18:00", ""] {
      _ = add_post(team.sam, "Tip", march(1), [grant.id], time: time)
    }

    wait_until(2, "09:00")
    mark_published(team.wes, grant.story)
    wait_until(2, "15:00")
    tab = team.sam.open_tab("/desk")
    expect tab.texts(css(".spoilers button"))
      == ["Move to Tue, Mar 2, 15:00", "Move to Tue, Mar 2, 18:00", "Move to Tue, Mar 2, 15:00"]

    tab.close()
    wait_until(3, "08:00")
    expect team.sam.open_tab("/desk").texts(css(".spoilers button"))
      == ["Move to Wed, Mar 3, 10:00", "Move to Wed, Mar 3, 18:00", "Move to Wed, Mar 3"]
  })
}

test "an offer for a later day can be for any time of that day" {
  at_the_office(team => {
    (grant, recap) = plan_launch(team)
    wait_until(1, "15:00")
    move_post(team.wes, grant.story, march(4))
    for (client, id, time) in [(team.sam, grant.thanks, "09:15"), (team.nia, recap, "09:01")] {
      tab = client.open_tab("/posts/{id}")
      expect tab.texts(css(".verdict button")) == ["Move to Thu, Mar 4, {time}"]
      expect tab.texts(css(".verdict p"))[0] == "Wes reveals “Grant” on Thu, Mar 4, 09:00."
    }
  })
}

test "the form offers the first safe minute, unless the time that's typed is safe that day" {
  at_the_office(team => {
    _ = plan_launch(team)
    (typed, offered) = each(("", "09:01"), ("09:00", "09:01"), ("17:30", "17:30"))
    tab = team.sam.open_tab("/new-post?date=2027-03-01")
    tab.click("Grant")
    tab.type("Time", typed)
    wait(2m)  // The page hears of each new minute, which mustn't disturb the form.
    tab.click("Use Tue, Mar 2, {offered}")
    expect tab.value("Time") == offered and tab.is_visible("Safe on Tue, Mar 2, {offered}")
  })
}

test "if the earliest safe date has passed, today is offered instead" {
  at_the_office(team => {
    (gala, story) = announce(team, "Gala", march(1))
    mark_ready(team.wes, story)
    mark_published(team.wes, story)
    teaser = add_post(team.sam, "Teaser", march(1), [gala])
    wait(72h)
    tab = team.sam.open_tab("/posts/{teaser}")
    expect tab.is_visible("Move to Thu, Mar 4")
    tab.click("Edit")
    expect tab.is_visible("Use Thu, Mar 4")
  })
}

test "posts that wait for each other aren't offered a move, and put their followers at risk" {
  at_the_office(team => {
    ((grant, _), gala) = (plan_launch(team), add_news(team.lead, "Gala"))
    team.lead.send(choosing(team.lead, gala, grant.roundup))
    edit_post(team.wes, grant.story, typed => typed.mentions.push(gala))
    tab = team.wes.open_tab("/")
    for path in [Text("/desk"), "/posts/{grant.story}", "/posts/{grant.story}/edit"] {
      tab.visit(path)
      expect tab.count(css(".spoilers, .verdict.unsafe")) == 1
      expect tab.has_text(css(".caution"), "This post and “Roundup” each have to follow the other")
      expect tab.count(css(".spoilers button, .verdict button")) == 0
    }

    tab.visit("/")
    expect tab.texts(css(".post-chip"))[1] == "09:15 Thanks Ready, but at risk"
    tab.visit("/posts")
    expect tab.texts(css("tbody tr"))[1]
      == "Thanks Tue, Mar 2, 09:15 Tue, Mar 2, 09:01 Ready, but at risk Social Sam"
  })
}
