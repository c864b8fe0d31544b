import test_tabs { css }
import server/scenarios { becomes_true, wait }
import ../office {
  Office, add_post, add_ready_post, announce, at_the_office, choosing, editor, mailed, march,
  move_post, plan_launch, plan_of, post_of, slot,
}
import ../people { id_of }

with scenarios, test_tabs

test "an editor watches a reveal slip past their post, moves it and marks it ready again" {
  at_the_office(team => {
    (gala, story) = announce(team, "Gala", march(10))
    tab = team.sam.open_tab("/posts/{add_ready_post(team.sam, "Teaser", march(12), [gala])}")
    expect tab.texts(css(".verdict")) == ["Safe on Fri, Mar 12 Earliest safe date: Thu, Mar 11"]
    expect tab.texts(css(".mentioned li")) == ["Gala Wes reveals it on Wed, Mar 10 · Website"]

    move_post(team.wes, story, march(15))
    expect becomes_true(15s, () => tab.is_visible("This would give news away"))
    expect tab.texts(css(".verdict p"))
      == ["Wes reveals “Gala” on Mon, Mar 15.", "Earliest safe date: Tue, Mar 16"]
    tab.click("Move to Tue, Mar 16")
    tab.click("Mark ready")
    expect tab.texts(css(".history p")) == [
      "Sam marked it ready.",
      "Sam moved it from Fri, Mar 12 to Tue, Mar 16.",
      "A change by Wes made it unsafe, so its ready mark was withdrawn.",
      "Sam marked it ready.",
      "Sam added it.",
    ]
  })
}

test "a reveal lists the posts that follow it, and other editors can only copy it" {
  at_the_office(team => {
    (gala, story) = announce(team, "Gala", march(10))
    _ = add_ready_post(team.nia, "Issue", march(18), [gala])
    _ = add_post(team.sam, "Teaser", march(10), [gala])
    tab = team.sam.open_tab("/posts/{story}")
    expect tab.texts(css(".post-row"))
      == ["Teaser Wed, Mar 10 · Social · Sam Spoiler", "Issue Thu, Mar 18 · Newsletter · Nia Ready"]
    expect tab.count(css("main button, main .button")) == 1
    tab.click("More")
    expect tab.texts(css("[role=menuitem]")) == ["Copy to Social"]
  })
}

test "a lead hands a post over, and its new editor takes its mark off and deletes it" {
  at_the_office(team => {
    (id, sol) = (add_ready_post(team.sam, "Teaser", march(2)), editor("Sol", :social))
    leads_tab = team.lead.open_tab("/posts/{id}")
    for label in ["More", "Hand over to Sol"] { leads_tab.click(label) }
    tab = sol.open_tab("/posts/{id}")
    for label in ["More", "Back to draft"] { tab.click(label) }
    expect post_of(sol, id).stage is :draft
    for label in ["More", "Delete post", "Delete"] { tab.click(label) }
    expect tab.address() == "/" and plan_of(sol).posts.is_empty()
  })
}

test "a post that a lead takes, moves and hands back is still ready, and its editor hears twice" {
  at_the_office(team => {
    Office { lead, sam, .. } = team
    (grant, _) = plan_launch(team)
    lead.send(Server.people.set_channel(id_of(lead, "Lead"), :social, true))
    tab = lead.open_tab("/posts/{grant.thanks}")
    for label in ["More", "Hand over to Lead", "Edit"] { tab.click(label) }
    tab.type("Date", "2027-03-04")
    for label in ["Save post", "More", "Hand over to Sam"] { tab.click(label) }

    post = post_of(sam, grant.thanks)
    expect post.is_mine and post.stage is :ready and post.slot() == slot(4, "09:15")
    expect tab.texts(css(".history p")) == [
      "Lead handed it over to Sam.",
      "Lead moved it from Tue, Mar 2, 09:15 to Thu, Mar 4, 09:15.",
      "Lead handed it over to Lead.",
      "Sam marked it ready.",
      "Sam added it.",
    ]
    expect mailed(grant.since) == ["sam", "sam"]
  })
}

test "an editor whose Mark ready is overtaken by a slip is told why" {
  at_the_office(team => {
    (gala, story) = announce(team, "Gala", march(10))
    teaser = add_post(team.sam, "Teaser", march(12), [gala])
    tab = team.sam.open_tab("/posts/{teaser}")
    tab.set_network(:late_request(2s))
    tab.click("Mark ready")
    move_post(team.wes, story, march(15))
    wait(5s)
    expect tab.has_text(
      css("body"),
      "would give news away on its date, so it can't be marked ready",
    )
    expect post_of(team.sam, teaser).stage is :draft
  })
}

test "an editor isn't taken to have published news that was given to their post as they confirmed" {
  at_the_office(team => {
    ((gala, _), tip) =
      (announce(team, "Gala", march(10)), add_ready_post(team.sam, "Tip", march(1)))
    tab = team.sam.open_tab("/posts/{tip}")
    tab.click("Mark published")
    team.lead.send(choosing(team.lead, gala, tip))
    wait(each(0s, 15s))
    tab.click("Yes, it's out")
    expect post_of(team.sam, tip).stage is :ready
    expect tab.has_text(css("body"), "has changed")
  })
}
