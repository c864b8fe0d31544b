import test_tabs { css }
import server/scenarios { wait }
import ../office {
  add_news, add_post, add_ready_post, announce, at_the_office, march, mark_published, mark_ready,
  plan_grant, plan_launch, plan_of, take_mark_back,
}

with scenarios, test_tabs

test "a lead adds and edits news, which editors can only read" {
  at_the_office(team => {
    tab = team.lead.open_tab("/news")
    expect tab.has_text(css(".empty"), "There's no upcoming news.")
    tab.click("Add news")
    tab.type("Headline", "Grant")
    tab.click("Save news")
    tab.visit("/news/{add_news(team.lead, "Gala")}/edit")
    tab.type("Headline", "Ball")
    tab.click("Save news")

    editors_tab = team.nia.open_tab("/news")
    expect editors_tab.texts(css("article h2")) == ["Grant", "Ball"]
    expect not editors_tab.is_visible("Add news")
  })
}

test "news is listed by its date, with how many of its mentions are too early for it" {
  at_the_office(team => {
    merger = add_news(team.lead, "Merger")
    ((grant, _), (gala, _)) = (announce(team, "Grant", march(14)), announce(team, "Gala", march(7)))
    (_, story) = announce(team, "Prize", march(1))
    mark_ready(team.wes, story)
    mark_published(team.wes, story)
    _ = add_post(team.sam, "Teaser", march(11), [gala, grant])
    _ = add_post(team.nia, "Issue", none, [grant, merger])

    tab = team.nia.open_tab("/news")
    expect tab.texts(css(".summary")) == [
      "Gala Wes reveals it on Sun, Mar 7 · Website 1 mention",
      "Grant Wes reveals it on Sun, Mar 14 · Website 2 mentions 1 too early",
      "Merger No reveal chosen yet 1 mention",
    ]
    expect tab.texts(css("section li")) == ["Prize Out since Mon, Mar 1 · Website"]

    // Grant is under wraps for 14 of the 35 days, and the teaser is in the middle of the 11th.
    expect tab.attribute(css("article:nth-of-type(2) .under-wraps"), "style") == "width: 40%;"
    expect tab.attribute(css("article:nth-of-type(3) .under-wraps"), "style") == "width: 100%;"
    expect tab.attribute(css(".marker.spoiler"), "style") == "left: 30%; top: 80%;"
  })
}

test "a lead sees what another reveal would spoil, chooses it, and then clears it" {
  at_the_office(team => {
    (gala, _) = announce(team, "Gala", march(10))
    _ = add_ready_post(team.sam, "Teaser", march(11), [gala])
    _ = add_ready_post(team.sam, "Reminder", march(20), [gala])
    _ = add_post(team.nia, "Spring issue", march(15))
    tab = team.lead.open_tab("/news/{gala}")
    tab.click("Find a post")
    expect tab.texts(css(".two-lines > span")) == ["Teaser", "Reminder", "Spring issue"]
    tab.type("Find a post", "spring")
    tab.click(css("[role=option]"))
    expect tab.texts(css(".impact a")) == ["Gala story", "Teaser"]
    expect not tab.screen().contains("You had typed")

    tab.click("Make it the reveal")
    expect tab.texts(css(".too-early a")) == ["Gala story", "Teaser"]
    expect tab.texts(css(".the-reveal a")) == ["Spring issue"]
    expect tab.texts(css(".afterward li")) == ["Reminder Sat, Mar 20 · Social · Sam Ready"]

    for label in ["Clear the reveal", "Clear it"] { tab.click(label) }
    expect tab.texts(css(".too-early a")) == ["Gala story", "Teaser", "Spring issue", "Reminder"]
    expect team.sam.open_tab("/news/{gala}").count(css("main button, main input")) == 0
  })
}

test "a lead can find next week's newsletter after a year of them" {
  set_time_limit(120s)
  at_the_office(team => {
    (gala, story) = announce(team, "Gala", march(1))
    mark_ready(team.wes, story)
    mark_published(team.wes, story)
    wait(24h)
    for _ in 0..52 {
      mark_published(team.nia, add_ready_post(team.nia, "Weekly newsletter", march(2), [gala]))
    }

    _ = add_post(team.nia, "Weekly newsletter", march(8))
    tab = team.lead.open_tab("/news/{gala}")
    tab.type("Find a post", "weekly")
    expect tab.texts(css("[role=option]"))[0] == "Weekly newsletter Mon, Mar 8 · Newsletter · Nia"
  })
}

test "a lead is told beforehand that news which is out can't be given a later reveal" {
  at_the_office(team => {
    (gala, story) = announce(team, "Gala", march(1))
    mark_ready(team.wes, story)
    mark_published(team.wes, story)
    _ = add_post(team.nia, "Spring issue", march(15))
    tab = team.lead.open_tab("/news/{gala}")
    tab.type("Find a post", "spring")
    tab.click(css("[role=option]"))
    expect tab.texts(css(".impact strong")) == ["This can't be saved"]
    expect tab.texts(css(".impact a")) == ["Gala story"]
    tab.click("Make it the reveal")
    expect tab.has_text(css("body"), "“Gala story” is already published")
    expect not tab.screen().contains("put off")
  })
}

test "a lead is warned that choosing a published post makes the news count as out" {
  at_the_office(team => {
    (gala, story) = announce(team, "Gala", march(1))
    (tip, is_published) = (add_ready_post(team.sam, "Tip", march(2), [gala]), each(true, false))
    mark_ready(team.wes, story)
    mark_published(team.wes, story)
    wait(24h)
    if is_published { mark_published(team.sam, tip) }
    take_mark_back(team.wes, story)
    tab = team.lead.open_tab("/news/{gala}")
    tab.type("Find a post", "tip")
    tab.click(css("[role=option]"))
    expect tab.has_text(css("aside"), "the news will count as out") == is_published
  })
}

test "a lead is told if the post that they've picked is published meanwhile, without the tick" {
  at_the_office(team => {
    tip = add_ready_post(team.sam, "Tip", march(1))
    tab = team.lead.open_tab("/news/{add_news(team.lead, "Gala")}")
    tab.type("Find a post", "tip")
    tab.click(css("[role=option]"))
    mark_published(team.sam, tip)
    wait(15s)
    expect tab.has_text(css("aside"), "Its editor has to take back its published mark first.")
    expect not tab.is_visible("Make it the reveal")
  })
}

test "the chooser only offers a published post if it has the tick" {
  at_the_office(team => {
    grant = plan_grant(team)
    mark_published(team.sam, add_ready_post(team.sam, "Hello", march(1)))
    wait(24h)
    mark_published(team.wes, grant.story)
    wait(24h)
    mark_published(team.sam, grant.thanks)
    tab = team.lead.open_tab("/news/{grant.id}")
    tab.type("Find a post", "h")
    expect tab.texts(css(".two-lines > span")) == ["Thanks"]
  })
}

test "a lead deletes news, unless it's in a post" {
  at_the_office(team => {
    tab = team.lead.open_tab("/news/{announce(team, "Gala", march(10)).0}")
    for label in ["Delete news", "Delete"] { tab.click(label) }
    expect tab.has_text(css("body"), "This news is still in a post.")
    tab.visit("/news/{add_news(team.lead, "Grant")}")
    for label in ["Delete news", "Delete"] { tab.click(label) }
    expect tab.texts(css("article h2")) == ["Gala"] and plan_of(team.lead).news.size == 1
  })
}

test "a spoiler's marker is on top of any other of its day and channel, even the reveal's" {
  set_time_limit(120s)
  at_the_office(team => {
    (grant, _) = plan_launch(team)
    for client in [copy team.sam, copy team.wes] {
      _ = add_post(client, "Teaser", march(2), [grant.id], time: "08:00")
    }

    tab = team.nia.open_tab("/news")
    for (channel, editor) in [("social", "Social · Sam"), ("website", "Website · Wes")] {
      marker = css(".marker.spoiler.{channel}")
      expect tab.bounding_box(marker)
        .overlaps(tab.bounding_box(css(".marker.{channel}:not(.spoiler)")))
      tab.point_at(marker, 11.0, 11.0)  // This fails if something else is on top.
      tab.pointer_down()
      tab.pointer_up()
      expect tab.texts(css("main hgroup")) == ["Teaser Tue, Mar 2, 08:00 · {editor} Spoiler"]
      tab.back()
    }
  })
}
