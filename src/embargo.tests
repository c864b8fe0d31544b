import tasks
import server/scenarios
import ./marks
import ./office {
  Office, add_news, add_post, add_ready_post, announce, at_the_office, choosing, edit_post, march,
  mark_ready, move_post, post_of, seen,
}
import ./posts

with scenarios

test "a slip withdraws the marks of just the posts that it overtakes, and moves none" {
  at_the_office(team => {
    (gala, story) = announce(team, "Gala", march(10))
    ids = [11, 15, 16].map(day => add_ready_post(team.sam, "Teaser", march(day), [gala]))
    unrelated = add_ready_post(team.nia, "Issue", march(11))
    mark_ready(team.wes, story)
    move_post(team.wes, story, march(15))

    teasers = ids.map(id => post_of(team.sam, id))
    expect teasers.map(post => post.stage) == [:withdrawn, :withdrawn, :ready]
    expect teasers.filter_map(post => post.date?.day) == [11, 15, 16]
    expect [unrelated, copy story].all(id => post_of(team.nia, id).stage is :ready)

    move_post(team.wes, story, march(10))
    expect post_of(team.sam, ids[0]).stage is :withdrawn
    mark_ready(team.sam, ids[0])
  })
}

test "an editor's own mention stays put and withdrawn as they move their reveal past it and back" {
  at_the_office(team => {
    (gala, story) = announce(team, "Gala", march(10))
    tickets = add_ready_post(team.wes, "Tickets", march(11), [gala])
    is_dragged = each(true, false)
    for day in [15, 10] {
      if is_dragged {
        move_post(team.wes, story, march(day))
      } else {
        edit_post(team.wes, story, typed => { typed.date = march(day) })
      }

      post = post_of(team.wes, tickets)
      expect post.stage is :withdrawn and post.date == march(11)
    }
  })
}

test "any other change that makes a post unsafe withdraws its mark too" {
  at_the_office(team => {
    Office { lead, nia, wes, sam } = team
    (gala, story) = announce(team, "Gala", march(10))
    teaser = add_ready_post(sam, "Teaser", march(11), [gala])
    match each(0..6) {
      0 => edit_post(wes, story, typed => { typed.date = none })
      1 => lead.send(choosing(lead, gala, none))
      2 => lead.send(choosing(lead, gala, add_post(nia, "Issue", march(20))))
      3 => move_post(sam, teaser, march(10))
      4 => edit_post(sam, teaser, typed => typed.mentions.push(add_news(lead, "Grant")))
      else => edit_post(wes, story, typed => { typed.date = march(11) })
    }

    expect post_of(sam, teaser).stage is :withdrawn
    expect mark_ready(sam, teaser) fails e and e.message.contains("would give news away")
  })
}

test "a post's own news only holds it back once another post reveals that" {
  at_the_office(team => {
    (gala, story) = announce(team, "Gala", march(10))
    if each(true, false) {
      edit_post(team.wes, story, typed => typed.mentions.push(gala))
    }

    mark_ready(team.wes, story)
    team.lead.send(choosing(team.lead, gala, add_post(team.nia, "Issue", march(20))))
    expect post_of(team.wes, story).stage is :withdrawn
  })
}

test "a post with no date isn't ready" {
  at_the_office((Office { sam, .. }) => {
    id = add_ready_post(sam, "Teaser", march(11))
    edit_post(sam, id, typed => { typed.date = none })
    expect post_of(sam, id).stage is :draft
    expect mark_ready(sam, id) fails e and e.message == "Give this post a date first."
  })
}

test "only its editor gives or takes a safe post's mark" {
  at_the_office((Office { lead, sam, .. }) => {
    id = add_post(sam, "Teaser", march(11))
    expect mark_ready(lead, id) fails e and e.kind is :forbidden
    mark_ready(sam, id)
    expect lead.send(Server.marks.back_to_draft(seen(lead, id))) fails e and e.kind is :forbidden
    sam.send(Server.marks.back_to_draft(seen(sam, id)))
    expect post_of(sam, id).stage is :draft
  })
}

test "if a reveal slips just as a post is marked ready, the post doesn't end up ready" {
  at_the_office(team => {
    (gala, story) = announce(team, "Gala", march(10))
    teaser = add_post(team.sam, "Teaser", march(11), [gala])
    racers = [
      (copy team.wes, Server.posts.move(seen(team.wes, story), march(12))),
      (copy team.sam, Server.marks.ready(seen(team.sam, teaser))),
    ]

    simulate(only: [], () => {
      replies = tasks.map_index(2, i => racers[i].0.post_call(racers[i].1))
      expect replies[0].status() == 200
      post = post_of(team.sam, teaser)
      expect post.stage == if replies[1].status() == 200 { :withdrawn } else { :draft }
      expect post.date == march(11)
    })
  })
}
