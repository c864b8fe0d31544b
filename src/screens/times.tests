// Posts that have a time of day, as when a launch fits in one morning.
import test_tabs { css }
import server/scenarios
import ../office {
  Office, add_post, add_ready_post, at, at_the_office, mailed, march, mark_published, plan_launch,
  plan_of, post_of, set_time, slot, standings, wait_until,
}

with scenarios, test_tabs

test "a time shows wherever its post's date does, and puts the day in order" {
  at_the_office(team => {
    _ = add_post(team.sam, "Tip", march(2))
    (grant, _) = plan_launch(team)
    tab = team.wes.open_tab("/")
    expect tab.texts(css("#day-2027-3-2 .name")) == ["Grant story", "Thanks", "Roundup", "Tip"]
    expect tab.texts(css(".post-chip .time")) == ["09:00", "09:15", "12:00"]

    tab.visit("/posts")
    expect tab.texts(css("tbody tr > :nth-child(2)"))
      == ["Tue, Mar 2, 09:00", "Tue, Mar 2, 09:15", "Tue, Mar 2, 12:00", "Tue, Mar 2", "Wed, Mar 3"]

    for (path, text) in [
      (Text("/desk"), "Tue, Mar 2, 09:00 · Earliest safe date"),
      ("/news", "Wes reveals it on Tue, Mar 2, 09:00 · Website"),
      ("/news/{grant.id}", "Tue, Mar 2, 09:15 · Social · Sam"),
      ("/posts/{grant.story}", "Safe on Tue, Mar 2, 09:00"),
    ] {
      tab.visit(path)
      expect tab.has_text(css("main"), text)
    }
  })
}

test "an editor types a time, changes it and clears it" {
  at_the_office(team => {
    tab = team.sam.open_tab("/new-post?date=2027-03-02")
    tab.type("Title", "Tip")
    tab.type("Time", "00:00")
    tab.click("Save post")
    expect plan_of(team.sam).posts.values().map(post => post.slot()) == [slot(2, "00:00")]

    tab.click("Edit")
    expect tab.value("Time") == "00:00"
    tab.type("Time", "23:59")
    for label in ["Save post", "Edit", "Clear the time", "Save post"] { tab.click(label) }
    expect tab.texts(css(".history p")) == [
      "Sam moved it from Tue, Mar 2, 23:59 to Tue, Mar 2.",
      "Sam moved it from Tue, Mar 2, 00:00 to Tue, Mar 2, 23:59.",
      "Sam added it.",
    ]
  })
}

test "clearing the date in the form clears the time" {
  at_the_office(team => {
    (grant, _) = plan_launch(team)
    tab = team.nia.open_tab("/posts/{grant.roundup}/edit")
    tab.type("Date", "")
    expect tab.is_disabled("Time")
    tab.click("Save post")
    post = post_of(team.nia, grant.roundup)
    expect post.date is none and post.time is none and post.stage is :draft
  })
}

test "an open desk shows a post falling due at its time, and overdue ten minutes later" {
  at_the_office(team => {
    id = add_ready_post(team.sam, "Tip", march(1), time: "09:02")
    tab = team.sam.open_tab("/desk")
    wait_until(1, "09:01:55")
    expect tab.texts(css(".upcoming .row")) == ["Tip Ready"]
      and not tab.is_visible("Mark published")
    expect mark_published(team.sam, id) fails e and e.message.contains("time hasn't come yet")

    wait_until(1, "09:02")
    expect tab.texts(css(".due .row")) == ["Tip Ready"] and tab.is_visible("Mark published")
    wait_until(1, "09:12")
    expect tab.texts(css(".due .row")) == ["Tip Overdue"]
    tab.click("Mark published")
    expect tab.is_visible("Did “Tip” go out on Mon, Mar 1, 09:02?")
    tab.click("Yes, it's out")
    expect post_of(team.sam, id).stage is :published
  })
}

// The earliest safe dates that the Posts table gives to the three followers.
fn earliest_dates(team: Office) -> List<Text> {
  tab = team.lead.open_tab("/posts")
  shown = tab.texts(css("tbody tr > :nth-child(3)")).filter(text => text != "Any day")
  tab.close()
  shown
}

fn thrice(text: Text) -> List<Text> { List.filled(3, text) }

test "a launch goes out in one morning, with no mark withdrawn and no mail" {
  at_the_office(team => {
    Office { lead, nia, wes, sam } = team
    (grant, _) = plan_launch(team)
    expect earliest_dates(team) == thrice("Tue, Mar 2, 09:01")
    _ = add_post(sam, "Tip", march(2))
    tab = sam.open_tab("/")
    expect tab.texts(css("#day-2027-3-2 .name")) == ["Grant story", "Thanks", "Roundup", "Tip"]
    tab.close()  // The simulator takes an idle tab's polls in a jump of hours for a loop.
    expect set_time(lead, grant.story, at("08:00")) fails e and e.kind is :forbidden

    wait_until(2, "08:59")
    expect mark_published(wes, grant.story) fails e and e.message.contains("time hasn't come yet")
    wait_until(2, "09:08")
    mark_published(wes, grant.story)
    wait_until(2, "09:15")
    mark_published(sam, grant.thanks)
    wait_until(2, "12:00")
    mark_published(nia, grant.roundup)
    expect standings(team) == [
      "Grant story published",
      "Thanks published",
      "Roundup published",
      "Tip draft",
      "Recap ready",
    ]
    expect mailed(grant.since).is_empty()
    expect set_time(wes, grant.story, at("08:00")) fails e and e.message.contains("is published")
  })
}

test "changing or clearing a reveal's time is previewed, and withdraws the marks that it overtakes" {
  at_the_office(team => {
    (grant, _) = plan_launch(team)
    tab = team.wes.open_tab("/posts/{grant.story}/edit")
    tab.type("Time", "09:15")
    expect tab.texts(css(".impact li"))
      == ["Thanks Tue, Mar 2, 09:15 · Social · Sam Loses its ready mark"]
    tab.click("Save post")
    expect standings(team)
      == ["Grant story ready", "Thanks withdrawn spoiler", "Roundup ready", "Recap ready"]
    expect earliest_dates(team) == thrice("Tue, Mar 2, 09:16") and mailed(grant.since) == ["sam"]
    tab.visit("/")
    expect tab.texts(css(".post-chip.spoiler")) == ["09:15 Thanks Not before Mar 2, 09:16"]

    for time in [none, some(at("23:59"))] {
      set_time(team.wes, grant.story, time)
      expect standings(team) == [
        "Thanks withdrawn spoiler",
        "Roundup withdrawn spoiler",
        "Grant story ready",
        "Recap ready",
      ]
      expect earliest_dates(team) == thrice("Wed, Mar 3")
    }
  })
}
