import test_tabs { css }
import server/scenarios { wait }
import ../office {
  add_post, add_ready_post, at_the_office, march, mark_published, move_post, plan_launch, plan_of,
  post_of, slot, wait_until,
}

with scenarios, test_tabs

test "a time shows wherever its post's date does, and puts the day in order" {
  at_the_office(team => {
    _ = add_post(team.sam, "Tip", march(2))
    (grant, _) = plan_launch(team)
    tab = team.wes.open_tab("/")
    expect tab.texts(css("#day-2027-3-2 .name")) == ["Grant story", "Thanks", "Roundup", "Tip"]
    expect tab.texts(css(".post-chip .time")) == ["09:00", "09:15", "12:00"]

    tab.visit("/posts")
    expect tab.texts(css("tbody tr > :nth-child(2)"))
      == ["Tue, Mar 2, 09:00", "Tue, Mar 2, 09:15", "Tue, Mar 2, 12:00", "Tue, Mar 2", "Wed, Mar 3"]

    for (path, text) in [
      (Text("/desk"), "Tue, Mar 2, 09:00 · Earliest safe date"),
      ("/news", "Wes reveals it on Tue, Mar 2, 09:00 · Website"),
      ("/news/{grant.id}", "Tue, Mar 2, 09:15 · Social · Sam"),
      ("/posts/{grant.story}", "Safe on Tue, Mar 2, 09:00"),
    ] {
      tab.visit(path)
      expect tab.has_text(css("main"), text)
    }
  })
}

test "an editor types a time, changes it and clears it" {
  at_the_office(team => {
    tab = team.sam.open_tab("/new-post?date=2027-03-02")
    tab.type("Title", "Tip")
    tab.type("Time", "00:00")
    tab.click("Save post")
    expect plan_of(team.sam).posts.values().map(post => post.slot()) == [slot(2, "00:00")]

    tab.click("Edit")
    expect tab.value("Time") == "00:00"
    tab.type("Time", "23:59")
    for label in ["Save post", "Edit", "Clear the time", "Save post"] { tab.click(label) }
    expect tab.texts(css(".history p")) == [
      "Sam moved it from Tue, Mar 2, 23:59 to Tue, Mar 2.",
      "Sam moved it from Tue, Mar 2, 00:00 to Tue, Mar 2, 23:59.",
      "Sam added it.",
    ]
  })
}

test "clearing the date in the form clears the time" {
  at_the_office(team => {
    (grant, _) = plan_launch(team)
    tab = team.nia.open_tab("/posts/{grant.roundup}/edit")
    tab.type("Date", "")
    expect tab.is_disabled("Time")
    tab.click("Save post")
    post = post_of(team.nia, grant.roundup)
    expect post.date is none and post.time is none and post.stage is :draft
  })
}

test "an open desk shows a post falling due at its time, and overdue ten minutes later" {
  at_the_office(team => {
    id = add_ready_post(team.sam, "Tip", march(1), time: "09:02")
    tab = team.sam.open_tab("/desk")
    wait_until(1, "09:01:55")
    expect tab.texts(css(".upcoming .row")) == ["Tip Ready"]
      and not tab.is_visible("Mark published")
    expect mark_published(team.sam, id) fails e and e.message.contains("time hasn't come yet")

    wait_until(1, "09:02")
    expect tab.texts(css(".due .row")) == ["Tip Ready"] and tab.is_visible("Mark published")
    wait_until(1, "09:12")
    expect tab.texts(css(".due .row")) == ["Tip Overdue"]
    tab.click("Mark published")
    expect tab.is_visible("Did “Tip” go out on Mon, Mar 1, 09:02?")
    tab.click("Yes, it's out")
    expect post_of(team.sam, id).stage is :published
  })
}

test "the form offers the first safe minute, unless the time that's typed is safe that day" {
  at_the_office(team => {
    _ = plan_launch(team)
    (typed, offered) = each(("", "09:01"), ("09:00", "09:01"), ("17:30", "17:30"))
    tab = team.sam.open_tab("/new-post?date=2027-03-01")
    tab.click("Grant")
    tab.type("Time", typed)
    wait(2m)  // The page hears of each new minute, which mustn't disturb the form.
    tab.click("Use Tue, Mar 2, {offered}")
    expect tab.value("Time") == offered and tab.is_visible("Safe on Tue, Mar 2, {offered}")
  })
}

test "a reveal's day isn't shaded if it has a time, except for a post that's too early on it" {
  set_time_limit(120s)
  at_the_office(team => {
    (grant, _) = plan_launch(team)
    move_post(team.wes, grant.story, march(8))
    tab = team.nia.open_tab("/news")
    expect tab.attribute(css("article .under-wraps"), "style") == "width: 20%;"
    tab.visit("/?only={grant.id}")
    expect tab.count(css(".day.under-wraps")) == 7

    (title, shaded) = each(("Roundup", 7), ("Recap", 8))
    tab.hover(css(".name", text: title))
    tab.pointer_down()
    tab.point_at(css("#day-2027-3-9"), 60.0, 60.0)
    expect tab.count(css(".in-hand")) == 1 and tab.count(css(".day.under-wraps")) == shaded
  })
}
