import test_tabs { css }
import server/scenarios { wait }
import ../office {
  add_post, at_the_office, march, mark_published, plan_grant, take_mark_back, until,
}

with scenarios, test_tabs

const why = "Wes was due to reveal “Grant” on Tue, Mar 2, and hasn't marked that published."

test "every screen counts an overdue reveal as going out today" {
  at_the_office(team => {
    grant = plan_grant(team)
    wait(until(3, 5m))
    tab = team.sam.open_tab("/posts/{grant.thanks}")
    expect tab.texts(css(".verdict p")) == [why, "Earliest safe date: Thu, Mar 4"]
    expect tab.texts(css(".verdict button")) == ["Move to Thu, Mar 4"]
    expect tab.texts(css(".history .withdrawn p"))
      == ["A reveal that it follows was late, so its ready mark was withdrawn."]

    tab.visit("/posts/{grant.roundup}")
    expect tab.texts(css(".verdict")) == ["Safe on Fri, Mar 5 Earliest safe date: Thu, Mar 4"]
    expect tab.has_text(css(".caution"), "was due on Tue, Mar 2 and isn't marked published")

    tab.visit("/desk")
    expect tab.texts(css(".spoilers p.danger")) == [why] and tab.texts(css("nav .badge")) == ["1"]

    tab.visit("/?only={grant.id}")
    expect tab.texts(css(".post-chip"))
      == ["Grant story Overdue", "Thanks Not before Mar 4", "Roundup Ready, but at risk"]
    expect tab.count(css(".day.under-wraps")) == 3

    tab.visit("/posts")
    expect tab.texts(css("tbody tr"))[1] == "Thanks Wed, Mar 3 Thu, Mar 4 Spoiler Social Sam"

    // It's under wraps for the first of the 35 days.
    tab.visit("/news")
    expect tab.is_visible("1 too early")
    expect tab.attribute(css("article .under-wraps"), "style") == "width: 2.9%;"

    tab.visit("/news/{grant.id}")
    expect tab.texts(css(".too-early a")) == ["Thanks"]
      and tab.texts(css(".afterward a")) == ["Roundup"]
  })
}

test "so does every preview" {
  at_the_office(team => {
    grant = plan_grant(team)
    _ = add_post(team.nia, "Forgotten", march(1))
    wait(until(3, 5m))
    form = team.sam.open_tab("/new-post?date=2027-03-03")
    form.click("Grant")
    expect form.texts(css(".verdict p")) == [why, "Earliest safe date: Thu, Mar 4"]
    form.click("Use Thu, Mar 4")
    expect form.texts(css(".verdict h2")) == ["Safe on Thu, Mar 4"]

    mark_published(team.wes, grant.story)
    chooser = team.lead.open_tab("/news/{grant.id}")
    chooser.type("Find a post", "forgotten")
    chooser.click(css("[role=option]"))
    expect chooser.texts(css(".impact a")) == ["Thanks"]
  })
}

test "a page that's left open stops calling a post safe at midnight, even if no mark goes" {
  at_the_office(team => {
    grant = plan_grant(team)
    if each(false, true) { take_mark_back(team.sam, grant.thanks) }
    wait(until(2, 23h + 59m + 30s))
    tab = team.sam.open_tab("/posts/{grant.thanks}")
    expect tab.texts(css(".verdict h2")) == ["Safe on Wed, Mar 3"]
    wait(until(3, 5s))
    expect tab.texts(css(".verdict h2")) == ["This would give news away"]
  })
}
