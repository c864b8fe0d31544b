// Copying a post from its "More" menu. ../posts.tests has the server's side of that.
import test_tabs { BrowserTab, css }
import server/scenarios { TestClient, wait }
import ../history
import ../office {
  Grant, Office, add_news, at, at_the_office, choosing, edit_post, mailed, march, mark_published,
  mark_ready, plan_launch, plan_of, post_of, seen, set_time, slot, wait_until,
}
import ../people { id_of }
import ../posts

with scenarios, test_tabs

fn launch_with_notes(team: Office) -> Grant {
  (grant, _) = plan_launch(team)
  edit_post(team.sam, grant.thanks, typed => { typed.notes = "Tag the donors" })
  grant
}

fn open_menu(client: TestClient, id: Str) -> BrowserTab {
  tab = client.open_tab("/posts/{id}")
  tab.click("More")
  tab
}

fn choices(tab: BrowserTab) -> List<Text> { tab.texts(css("[role=menuitem]")) }

// Returns the id of the post whose page opens.
fn choose(tab: BrowserTab, label: Str) -> Text {
  tab.click(label)
  tab.address().strip_prefix("/posts/") else panic("not a post's page")
}

fn heading(tab: BrowserTab) -> Text { tab.texts(css("main hgroup")).join("") }

test "an editor copies another's post, and is on the page of a safe draft of their own" {
  at_the_office(team => {
    grant = launch_with_notes(team)
    sams_history = team.sam.send(Server.history.of_post(grant.thanks))
    tab = open_menu(team.nia, grant.thanks)
    expect choices(tab) == ["Copy to Newsletter"]
    _ = choose(tab, "Copy to Newsletter")
    expect heading(tab) == "Thanks Tue, Mar 2, 09:15 · Newsletter · Nia Draft"
    expect tab.texts(css(".notes")) == ["Tag the donors"]
    expect tab.texts(css(".mentioned a")) == ["Grant"]
    expect tab.texts(css(".verdict h2")) == ["Safe on Tue, Mar 2, 09:15"]
    expect tab.texts(css(".history p")) == ["Nia added it."]

    tab.back()
    expect heading(tab) == "Thanks Tue, Mar 2, 09:15 · Social · Sam Ready"
    expect team.sam.send(Server.history.of_post(grant.thanks)) == sams_history
    expect mailed(grant.since).is_empty()
  })
}

test "a copy has no tie to its original, and loses its mark as any post would" {
  at_the_office(team => {
    Office { nia, wes, sam, .. } = team
    grant = launch_with_notes(team)
    id = choose(open_menu(nia, grant.thanks), "Copy to Newsletter")
    mark_ready(nia, id)
    hers = post_of(nia, id)
    edit_post(sam, grant.thanks, typed => { (typed.title, typed.date) = ("Cheers", march(5)) })
    expect post_of(nia, id) == hers
    sam.send(Server.posts.delete(seen(sam, grant.thanks)))
    expect post_of(nia, id) == hers and nia.send(Server.posts.details(id)).notes == "Tag the donors"

    form = wes.open_tab("/posts/{grant.story}/edit")
    form.type("Time", "09:30")
    expect form.texts(css(".impact li"))
      == ["Thanks Tue, Mar 2, 09:15 · Newsletter · Nia Loses its ready mark"]
    form.click("Save post")
    expect post_of(nia, id).stage is :withdrawn and post_of(nia, id).slot() == slot(2, "09:15")
    expect mailed(grant.since) == ["nia"]
  })
}

test "a copy of a spoiler is a spoiler, but has lost no mark" {
  at_the_office(team => {
    grant = launch_with_notes(team)
    set_time(team.wes, grant.story, at("09:30"))
    tab = open_menu(team.nia, grant.thanks)
    id = choose(tab, "Copy to Newsletter")
    expect heading(tab) == "Thanks Tue, Mar 2, 09:15 · Newsletter · Nia Spoiler"
    expect tab.texts(css(".verdict strong")) == ["Tue, Mar 2, 09:31"]
    expect not tab.is_visible("Mark ready")
    expect mark_ready(team.nia, id) fails e and e.message.contains("would give news away")

    tab.visit("/desk")
    expect tab.texts(css(".spoilers .row")) == ["Thanks Spoiler"]
    expect not tab.screen().contains("withdrawn") and mailed(grant.since) == ["sam"]
  })
}

test "a copy of a post that reveals two pieces of news has to wait for both" {
  at_the_office(team => {
    ((grant, _), gala) = (plan_launch(team), add_news(team.lead, "Gala"))
    team.lead.send(choosing(team.lead, gala, grant.story))
    tab = open_menu(team.sam, grant.story)
    _ = choose(tab, "Copy to Social")
    expect tab.texts(css(".mentioned a")) == ["Grant", "Gala"]
    expect tab.texts(css(".verdict.unsafe p")) == [
      "Wes reveals “Grant” on Tue, Mar 2, 09:00.",
      "Wes reveals “Gala” on Tue, Mar 2, 09:00.",
      "Earliest safe date: Tue, Mar 2, 09:01",
    ]
    expect tab.texts(css(".verdict button")) == ["Move to Tue, Mar 2, 09:01"]
  })
}

test "a copy is offered for each of the viewer's channels, and each choice makes another" {
  at_the_office(team => {
    Office { lead, nia, sam, .. } = team
    grant = launch_with_notes(team)
    expect not lead.open_tab("/posts/{grant.thanks}").is_visible("More")
    lead.send(Server.people.set_channel(id_of(lead, "Sam"), :website, true))
    for _ in 0..2 {
      tab = open_menu(sam, grant.thanks)
      expect choices(tab) == ["Copy to Website", "Copy to Social", "Back to draft", "Delete post"]
      _ = choose(tab, "Copy to Social")
      expect heading(tab) == "Thanks Tue, Mar 2, 09:15 · Social · Sam Draft"
    }

    before = plan_of(sam)
    expect before.posts_where(post => post.is_mine).map(post => post.stage)
      == [:ready, :draft, :draft]
    expect nia.send(Server.posts.copy_to(grant.thanks, :social)) fails e and e.kind is :forbidden
    expect plan_of(sam) == before
  })
}

test "a copy of a post with no date has none, and has its earliest safe date" {
  at_the_office(team => {
    (grant, recap) = plan_launch(team)
    edit_post(team.nia, recap, typed => { typed.date = none })
    tab = open_menu(team.sam, recap)
    made = post_of(team.sam, choose(tab, "Copy to Social"))
    expect made.is_mine and made.date is none and made.time is none and made.mentions == [grant.id]
    expect tab.texts(css(".verdict")) == ["Not scheduled yet Earliest safe date: Tue, Mar 2, 09:01"]
  })
}

test "a copy of a post that went out this morning is a draft for that time" {
  at_the_office(team => {
    Office { nia, wes, sam, .. } = team
    grant = launch_with_notes(team)
    wait_until(2, "09:00")
    mark_published(wes, grant.story)
    wait_until(2, "09:15")
    mark_published(sam, grant.thanks)
    wait_until(2, "09:20")
    tab = open_menu(nia, grant.thanks)
    id = choose(tab, "Copy to Newsletter")
    expect post_of(nia, id).stage is :draft and post_of(nia, id).slot() == slot(2, "09:15")

    tab.click("Edit")
    tab.type("Time", "14:00")
    for label in ["Save post", "Mark ready"] { tab.click(label) }
    expect heading(tab) == "Thanks Tue, Mar 2, 14:00 · Newsletter · Nia Ready"
    tab.visit("/posts/{grant.thanks}")
    expect heading(tab) == "Thanks Tue, Mar 2, 09:15 · Social · Sam Published"
  })
}

test "a copy has what's saved when the request arrives, and not what the page showed" {
  at_the_office(team => {
    grant = launch_with_notes(team)
    tab = open_menu(team.nia, grant.thanks)
    tab.set_network(:late_request(2s))
    tab.click("Copy to Newsletter")
    edit_post(team.sam, grant.thanks, typed => {
      (typed.time, typed.notes) = (at("10:00"), "Use the roof photo")
    })

    wait(15s)
    expect heading(tab) == "Thanks Tue, Mar 2, 10:00 · Newsletter · Nia Draft"
    expect tab.texts(css(".notes")) == ["Use the roof photo"]
  })
}

test "an editor is told if the original or their channel went before the request arrived" {
  at_the_office(team => {
    Office { lead, nia, sam, .. } = team
    grant = launch_with_notes(team)
    tab = open_menu(nia, grant.thanks)
    tab.set_network(:late_request(2s))
    tab.click("Copy to Newsletter")
    is_deleted = each(true, false)
    if is_deleted {
      sam.send(Server.posts.delete(seen(sam, grant.thanks)))
    } else {
      lead.send(Server.people.set_channel(id_of(lead, "Nia"), :newsletter, false))
    }

    before = plan_of(nia)
    wait(15s)
    why: Str = if is_deleted { "That post has been deleted." } else { "isn't one of your channels" }
    expect tab.texts(css("[role=alert]")).any(alert => alert.contains(why))
    expect plan_of(nia) == before
  })
}

test "on a bad network, each choice still makes exactly one copy" {
  at_the_office(team => {
    grant = launch_with_notes(team)
    tab = open_menu(team.nia, grant.thanks)
    tab.set_network(each(:late_request(5s), :lost_reply(1)))
    tab.click("Copy to Newsletter")
    for label in ["More", "Copy to Newsletter"] { tab.click(label) }
    wait(1m)
    expect plan_of(team.nia).posts.count((_, post) => post.is_mine and post.title == "Thanks") == 2
    expect heading(tab) == "Thanks Tue, Mar 2, 09:15 · Newsletter · Nia Draft"
  })
}
