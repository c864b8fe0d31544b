// What "Move to" and the form's "Use" offer once a reveal is out.
import test_tabs { css }
import server/scenarios { wait }
import ../office {
  add_post, at_the_office, copy_post, march, mark_published, move_post, plan_launch, post_of, slot,
  wait_until,
}

with scenarios, test_tabs

test "a copy of a reveal that went out this morning is offered the current minute" {
  at_the_office(team => {
    (grant, _) = plan_launch(team)
    wait_until(2, "09:00")
    mark_published(team.wes, grant.story)
    wait_until(2, "15:00")
    id = copy_post(team.sam, grant.story)
    tab = team.sam.open_tab("/posts/{id}")
    expect tab.texts(css(".verdict button")) == ["Move to Tue, Mar 2, 15:00"]
    expect tab.texts(css(".verdict.unsafe p")) == [
      "“Grant” has been out since Tue, Mar 2, 09:00, but this post isn't scheduled after that.",
      "Earliest safe date: Tue, Mar 2, 09:01",
    ]

    tab.click("Edit")
    tab.click("Use Tue, Mar 2, 15:00")
    expect tab.value("Time") == "15:00"
    for label in ["Cancel", "Move to Tue, Mar 2, 15:00"] { tab.click(label) }
    expect post_of(team.sam, id).slot() == slot(2, "15:00")
    expect tab.texts(css("hgroup .badge, .verdict h2")) == ["Draft", "Safe on Tue, Mar 2, 15:00"]

    for label in ["Mark ready", "Mark published", "Yes, it's out"] { tab.click(label) }
    expect post_of(team.sam, id).stage is :published
  })
}

test "an open page's offer keeps up with the clock, and what's saved is what it shows" {
  at_the_office(team => {
    (grant, _) = plan_launch(team)
    wait_until(2, "09:00")
    mark_published(team.wes, grant.story)
    id = copy_post(team.sam, grant.story)
    tab = team.sam.open_tab("/desk")
    expect tab.is_visible("Move to Tue, Mar 2, 09:01")
    wait_until(2, "09:03")
    tab.click("Move to Tue, Mar 2, 09:03")
    expect post_of(team.sam, id).slot() == slot(2, "09:03")
  })
}

test "a draft from a day that has passed keeps its time, unless that has passed too" {
  at_the_office(team => {
    (grant, _) = plan_launch(team)
    for time in ["10:00", "18:00", ""] {
      _ = add_post(team.sam, "Tip", march(1), [grant.id], time: time)
    }

    wait_until(2, "09:00")
    mark_published(team.wes, grant.story)
    wait_until(2, "15:00")
    tab = team.sam.open_tab("/desk")
    expect tab.texts(css(".spoilers button"))
      == ["Move to Tue, Mar 2, 15:00", "Move to Tue, Mar 2, 18:00", "Move to Tue, Mar 2, 15:00"]

    tab.close()
    wait_until(3, "08:00")
    expect team.sam.open_tab("/desk").texts(css(".spoilers button"))
      == ["Move to Wed, Mar 3, 10:00", "Move to Wed, Mar 3, 18:00", "Move to Wed, Mar 3"]
  })
}

test "an offer for a later day can be for any time of that day" {
  at_the_office(team => {
    (grant, recap) = plan_launch(team)
    wait_until(1, "15:00")
    move_post(team.wes, grant.story, march(4))
    for (client, id, time) in [(team.sam, grant.thanks, "09:15"), (team.nia, recap, "09:01")] {
      tab = client.open_tab("/posts/{id}")
      expect tab.texts(css(".verdict button")) == ["Move to Thu, Mar 4, {time}"]
      expect tab.texts(css(".verdict p"))[0] == "Wes reveals “Grant” on Thu, Mar 4, 09:00."
    }
  })
}
