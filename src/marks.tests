import server/scenarios { wait }
import ./office {
  Office, add_post, add_ready_post, announce, at, at_the_office, choosing, edit_post,
  jump_to_midnight, march, mark_published, mark_ready, move_post, plan_launch, post_of, seen,
  set_time, standings, wait_until,
}

with scenarios

test "only its editor publishes a post, once it's ready and its day has come" {
  at_the_office((Office { lead, sam, .. }) => {
    id = add_post(sam, "Teaser", march(2))
    expect mark_published(sam, id) fails e and e.message.contains("marked ready")
    mark_ready(sam, id)
    expect mark_published(sam, id) fails e and e.message.contains("hasn't come yet")
    wait(24h)
    expect mark_published(lead, id) fails e and e.kind is :forbidden
    mark_published(sam, id)
    expect post_of(lead, id).stage is :published
  })
}

test "a post isn't published while its reveal is overdue" {
  at_the_office(team => {
    (gala, story) = announce(team, "Gala", march(1))
    teaser = add_ready_post(team.sam, "Teaser", march(2), [gala])
    edit_post(team.wes, story, typed => typed.mentions.push(gala))
    mark_ready(team.wes, story)
    jump_to_midnight(2)  // The teaser keeps its mark for a moment.
    expect mark_published(team.sam, teaser) fails e and e.message.contains("“Gala” isn't out yet")
    wait(5m)
    expect mark_published(team.sam, teaser) fails e and e.message.contains("marked ready")
    mark_published(team.wes, story)
    mark_ready(team.sam, teaser)
    mark_published(team.sam, teaser)
  })
}

test "a published post is fixed, until its editor takes the mark back" {
  at_the_office((Office { sam, .. }) => {
    id = add_ready_post(sam, "Teaser", march(1))
    mark_published(sam, id)
    expect move_post(sam, id, march(5)) fails e and e.message.contains("is published")
    expect edit_post(sam, id, typed => { typed.title = "Reel" }) fails e and e.kind is :invalid
    expect sam.send(Server.posts.delete(seen(sam, id))) fails e and e.kind is :invalid
    expect mark_ready(sam, id) fails e and e.message.contains("is published")
    sam.send(Server.marks.back_to_draft(seen(sam, id)))
    expect post_of(sam, id).stage is :draft
    move_post(sam, id, march(5))
  })
}

test "a post that went out too early can become the reveal, unless that was published the same day" {
  at_the_office(team => {
    reveal_day = each(1, 2)
    (gala, story) = announce(team, "Gala", march(reveal_day))
    teaser = add_post(team.sam, "Teaser", march(1), [gala])
    wait(24h)
    mark_ready(team.wes, story)
    mark_published(team.wes, story)

    if reveal_day == 1 {
      expect team.lead.send(choosing(team.lead, gala, teaser)) fails e
        and e.message.contains("already published")
      edit_post(team.sam, teaser, typed => typed.mentions.clear())
    } else {
      team.lead.send(choosing(team.lead, gala, teaser))
      expect post_of(team.wes, story).mentions == [gala]
    }

    mark_ready(team.sam, teaser)
    mark_published(team.sam, teaser)
    expect post_of(team.wes, story).stage is :published
  })
}

// news.tests has the refusal, had it gone out at 09:00.
test "a post that really went out earlier that morning becomes the reveal" {
  at_the_office(team => {
    (grant, _) = plan_launch(team)
    wait_until(2, "09:00")
    mark_published(team.wes, grant.story)
    wait_until(2, "10:00")
    set_time(team.sam, grant.thanks, at("08:30"))
    expect standings(team)
      == ["Thanks withdrawn spoiler", "Grant story published", "Roundup ready", "Recap ready"]

    team.lead.send(choosing(team.lead, grant.id, grant.thanks))
    expect standings(team)
      == ["Thanks withdrawn", "Grant story published", "Roundup withdrawn spoiler", "Recap ready"]

    mark_ready(team.sam, grant.thanks)
    mark_published(team.sam, grant.thanks)
    expect standings(team)
      == ["Thanks published", "Grant story published", "Roundup withdrawn", "Recap ready"]
  })
}

test "news that's out can't be given a later reveal, or put on hold" {
  at_the_office(team => {
    (gala, story) = announce(team, "Gala", march(1))
    mark_ready(team.wes, story)
    mark_published(team.wes, story)
    for post_id in [some(add_post(team.nia, "Issue", march(9))), none] {
      expect team.lead.send(choosing(team.lead, gala, post_id)) fails e
        and e.message.contains("already published")
    }

    expect post_of(team.wes, story).mentions.is_empty()
  })
}
