import server/scenarios { anonymous }
import ./account { signed_in }
import ./main { play }
import ./office {
  Office, add_news, add_post, add_ready_post, announce, at, at_the_office, choosing, edit_post,
  mailed, march, mark_published, move_post, news_of, plan_grant, plan_launch, plan_of, post_of,
  seen, set_time, take_mark_back, wait_until,
}
import ./people { invited }
import ./planning
import ./posts

test "a lead lists news, which editors see and visitors don't" with scenarios {
  play(() => {
    gala = add_news(signed_in("lead"), "Gala")
    (nia, _) = invited("Nia")
    expect news_of(nia, gala).title == "Gala"
    expect nia.send(Server.news.add(Details { title: "Gala" })) fails e and e.kind is :forbidden
    expect anonymous().send(Server.planning.current()) fails e and e.kind is :signed_out
  })
}

test "only a lead chooses a reveal, or edits or deletes news" with scenarios {
  at_the_office((Office { lead, sam, .. }) => {
    (gala, teaser) = (add_news(lead, "Gala"), add_post(sam, "Teaser", march(9)))
    renaming =
      Server.news.update(gala, Edit.of(Details { title: "Gala" }, Details { title: "Ball" }))
    expect sam.send(choosing(sam, gala, teaser)) fails e and e.kind is :forbidden
    expect sam.send(renaming) fails e and e.kind is :forbidden
    expect sam.send(Server.news.delete(Seen.of(news_of(sam, gala)))) fails e
      and e.kind is :forbidden

    lead.send(choosing(lead, gala, teaser))
    _ = lead.send(renaming)
    expect news_of(sam, gala).title == "Ball" and news_of(sam, gala).reveal_id == teaser
  })
}

test "a post that stops being the reveal counts as mentioning the news" with scenarios {
  at_the_office(team => {
    (gala, story) = announce(team, "Gala", march(10))
    team.lead.send(choosing(team.lead, gala, story))
    expect post_of(team.wes, story).mentions.is_empty()
    team.lead.send(choosing(team.lead, gala, add_post(team.nia, "Issue", march(15))))
    expect post_of(team.wes, story).mentions == [gala]
  })
}

test "a lead can't choose a post that has moved since they saw it" with scenarios {
  at_the_office((Office { lead, sam, .. }) => {
    (gala, teaser) = (add_news(lead, "Gala"), add_post(sam, "Teaser", march(9)))
    stale = choosing(lead, gala, teaser)
    move_post(sam, teaser, march(2))
    expect lead.send(stale) fails e and e.code == "changed_elsewhere"
  })
}

test "a published post that never ticked the news can't be its reveal until its mark is taken back"
    with scenarios {
  at_the_office(team => {
    Office { lead, sam, .. } = team
    (grant, hello) = (plan_grant(team), add_ready_post(sam, "Hello", march(1)))
    mark_published(sam, hello)
    expect lead.send(choosing(lead, grant.id, hello)) fails e
      and e.message.contains("Its editor has to take back its published mark first.")
    expect news_of(lead, grant.id).reveal_id == grant.story and mailed(grant.since).is_empty()

    take_mark_back(sam, hello)
    lead.send(choosing(lead, grant.id, hello))
    expect news_of(lead, grant.id).reveal_id == hello and mailed(grant.since) == ["sam"]
    expect grant.since.places_reached(each("Hello", "Grant")).is_empty()
  })
}

test "a refused reveal names the earliest published post that wouldn't come after it"
    with scenarios {
  at_the_office(team => {
    Office { lead, nia, wes, sam } = team
    (grant, _) = plan_launch(team)
    wait_until(2, "09:00")
    mark_published(wes, grant.story)
    wait_until(2, "12:00")
    mark_published(nia, grant.roundup)
    set_time(sam, grant.thanks, each(at("09:00"), at("12:00"), none))
    expect lead.send(choosing(lead, grant.id, grant.thanks)) fails e
      and e.message
        == "“Grant story” is already published with this news in it, so the reveal has to come before it."
    expect news_of(lead, grant.id).reveal_id == grant.story
    expect grant.since.places_reached("Grant").is_empty()
  })
}

test "neither a reveal nor its news can be deleted while the news is in a post" with scenarios {
  at_the_office(team => {
    Office { lead, wes, .. } = team
    (gala, story) = announce(team, "Gala", march(10))
    expect wes.send(Server.posts.delete(seen(wes, story))) fails e
      and e.message.contains("reveals news")
    expect lead.send(Server.news.delete(Seen.of(news_of(lead, gala)))) fails e
      and e.message.contains("still in a post")

    lead.send(choosing(lead, gala, none))
    deleting = Server.news.delete(Seen.of(news_of(lead, gala)))
    expect lead.send(deleting) fails e and e.message.contains("still in a post")
    edit_post(wes, story, typed => typed.mentions.clear())
    lead.send(deleting)
    expect plan_of(lead).news.is_empty()
  })
}
