import tasks
import server/scenarios { checkpoint, kill, start, wait }
import ../share/plan { Stage }
import ./marks
import ./office {
  Office, add_news, add_post, add_ready_post, announce, at, at_the_office, choosing, copy_post,
  edit_post, editor, jump_to_midnight, mailed, march, mark_published, mark_ready, plan_grant,
  plan_launch, slot, move_post, news_of, plan_of, post_of, seen, set_time, take_mark_back,
}
import ./people { id_of }
import ./time_zone

with scenarios

test "an editor adds, edits, moves and deletes a post" {
  at_the_office((Office { lead, sam, .. }) => {
    gala = add_news(lead, "Gala")
    id = add_post(sam, "Teaser", none)
    edit_post(sam, id, typed => { typed = Details { title: "Reel", mentions: [gala, gala] } })
    move_post(sam, id, march(9))

    post = post_of(lead, id)
    expect post.title == "Reel" and post.date == march(9) and post.mentions == [gala]
    expect post.editor == "Sam" and not post.is_mine and post_of(sam, id).is_mine
    sam.send(Server.posts.delete(seen(sam, id)))
    expect plan_of(lead).posts.is_empty()
  })
}

test "nobody else can change a post, even a lead" {
  at_the_office((Office { lead, nia, sam, .. }) => {
    id = add_post(sam, "Teaser", march(9))
    for other in [copy lead, copy nia] {
      expect move_post(other, id, march(2)) fails e
        and e.message == "Only its editor can change this post."
      expect edit_post(other, id, typed => { typed.title = "Mine" }) fails e
        and e.kind is :forbidden
      expect other.send(Server.posts.delete(seen(other, id))) fails e and e.kind is :forbidden
    }
  })
}

test "an editor can't post to another channel, or tick news that isn't listed" {
  at_the_office((Office { sam, .. }) => {
    expect sam.send(Server.posts.add(:website, Details { title: "Page" })) fails e
      and e.kind is :forbidden
    expect add_post(sam, "Teaser", none, ["gone"]) fails e
      and e.message.contains("has been deleted")
  })
}

test "an editor who loses a channel keeps their posts in it, and can't add more" {
  at_the_office((Office { lead, sam, .. }) => {
    id = add_post(sam, "Teaser", march(9))
    lead.send(Server.people.set_channel(id_of(lead, "Sam"), :social, false))
    move_post(sam, id, march(10))
    expect sam.send(Server.posts.add(:social, Details { title: "Reel" })) fails e
      and e.kind is :forbidden
  })
}

// The proofs take `State.today` as given.
test "a day passes at midnight in the team's time zone" {
  at_the_office((Office { lead, sam, .. }) => {
    _ = lead.send(Server.time_zone.set(Edit<Text?>.of("UTC", "Asia/Tokyo")))
    id = add_ready_post(sam, "Teaser", march(2))
    wait(5h + 58m)  // It's now 23:58 in Tokyo.
    _ = add_post(sam, "Just in time", march(1))
    expect mark_published(sam, id) fails e and e.message.contains("hasn't come yet")

    wait(2m)
    expect add_post(sam, "Late", march(1)) fails e and e.message.contains("has passed")
    mark_published(sam, id)
  })
}

test "a post can't be given a day that has passed, but can keep one" {
  at_the_office((Office { sam, .. }) => {
    id = add_post(sam, "Teaser", march(1))
    wait(48h)
    expect add_post(sam, "Late", march(2)) fails e and e.message.contains("has passed")
    expect move_post(sam, id, march(2)) fails e and e.message.contains("has passed")
    expect edit_post(sam, id, typed => { typed.date = march(2) }) fails e and e.field == "date"
    edit_post(sam, id, typed => { typed.title = "Reel" })
    move_post(sam, id, march(3))
  })
}

test "a post keeps its time when it's dragged, and loses it with its date" {
  at_the_office((Office { sam, .. }) => {
    typed = Details { title: "Teaser", date: march(2), time: at("09:15") }
    id = sam.send(Server.posts.add(:social, typed))
    move_post(sam, id, march(4))
    expect sam.send(Server.posts.details(id)) == Details { ..typed, date: march(4) }

    edit_post(sam, id, edited => { edited.date = none })
    undated = sam.send(Server.posts.add(:social, Details { ..typed, date: none }))
    expect [id, undated].all(it => post_of(sam, it).time is none)
  })
}

test "any time today is allowed, but a time on a day that has passed can only be kept" {
  at_the_office((Office { sam, .. }) => {
    id = add_post(sam, "Teaser", march(1))
    set_time(sam, id, at("00:00"))
    wait(24h, jumps: 1)
    for time in [some(at("23:59")), none] {
      expect set_time(sam, id, time) fails e and e.message.contains("has passed")
    }

    edit_post(sam, id, typed => { typed.title = "Reel" })
    expect post_of(sam, id).time == at("00:00")
  })
}

test "a screen that's out of date can't move or delete a post" {
  at_the_office((Office { sam, .. }) => {
    id = add_post(sam, "Teaser", march(9))
    stale = seen(sam, id)
    move_post(sam, id, march(20))
    for call in [Server.posts.move(stale, march(10)), Server.posts.delete(stale)] {
      expect sam.send(call) fails e and e.code == "changed_elsewhere"
    }
  })
}

type Meanwhile =
  | retitled
  | moved
  | retimed
  | unticked
  | unmarked
  | given_news
  | lost_news
  | another_post

test "every decision about a post is stopped by a change to it or to what it reveals, and no other" {
  set_time_limit(120s)
  at_the_office((Office { lead, sam, .. }) => {
    (gala, grant) = (add_news(lead, "Gala"), add_news(lead, "Grant"))
    id = add_post(sam, "Teaser", march(2), [gala])
    lead.send(choosing(lead, gala, id))
    sam.send(Server.marks.ready(seen(sam, id)))
    (shown, shown_to_lead) = (seen(sam, id), seen(lead, id))

    meanwhile = Meanwhile.all[each(0..Meanwhile.all.size)]
    match meanwhile {
      :retitled => edit_post(sam, id, typed => { typed.title = "Reel" })
      :moved => move_post(sam, id, march(3))
      :retimed => set_time(sam, id, at("09:00"))
      :unticked => edit_post(sam, id, typed => typed.mentions.clear())
      :unmarked => sam.send(Server.marks.back_to_draft(shown))
      :given_news => lead.send(choosing(lead, grant, id))
      :lost_news => lead.send(choosing(lead, gala, add_post(sam, "Hint", march(1))))
      :another_post => lead.send(choosing(lead, grant, add_post(sam, "Reel", march(9))))
    }

    (sender, decision) = match each(0..6) {
      0 => (sam, Server.marks.ready(shown))
      1 => (sam, Server.marks.published(shown))
      2 => (sam, Server.marks.back_to_draft(shown))
      3 => (sam, Server.posts.move(shown, march(5)))
      4 => (sam, Server.posts.delete(shown))
      else => (lead, Server.posts.hand_over(shown_to_lead, id_of(lead, "Sam")))
    }

    is_stopped = sender.post_call(decision).contains("changed_elsewhere")
    expect is_stopped == (meanwhile is not :another_post)
  })
}

test "a post is added once, even if it's sent again after the server is killed" {
  at_the_office((Office { sam, .. }) => {
    same_call = sam.with_header("idempotency-key", "k1")
    adding = Server.posts.add(:social, Details { title: "Teaser" })
    id = same_call.send(adding)
    kill()
    start([])
    expect same_call.send(adding) == id and plan_of(sam).posts.size == 1
  })
}

test "a lead hands a post to another editor of its channel" {
  at_the_office((Office { lead, sam, .. }) => {
    (id, sol) = (add_post(sam, "Teaser", march(9)), editor("Sol", :social))
    ids = Map.of(plan_of(lead).team, teammate => (teammate.name, teammate.id))
    to_wes = Server.posts.hand_over(seen(lead, id), ids.get("Wes") else never)
    to_sol = Server.posts.hand_over(seen(lead, id), ids.get("Sol") else never)
    expect lead.send(to_wes) fails e and e.message == "Social isn't one of their channels."
    expect sol.send(to_sol) fails e and e.kind is :forbidden

    lead.send(to_sol)
    expect move_post(sam, id, march(10)) fails e and e.kind is :forbidden
    move_post(sol, id, march(10))
  })
}

test "an invitation can't be withdrawn while its invitee has a post" {
  at_the_office((Office { lead, sam, .. }) => {
    id = add_ready_post(sam, "Teaser", march(9))
    lead.send(Server.people.invite("Ann", "ann@example.com", :editor))
    ann_id = id_of(lead, "Ann")
    lead.send(Server.people.set_channel(ann_id, :social, true))
    lead.send(Server.posts.hand_over(seen(lead, id), ann_id))
    expect lead.send(Server.people.withdraw(ann_id)) fails e and e.message.contains("Hand")
    expect post_of(sam, id).editor == "Ann"

    lead.send(Server.posts.hand_over(seen(lead, id), id_of(lead, "Sam")))
    lead.send(Server.people.withdraw(ann_id))
  })
}

test "a Team screen that's out of date can't give a channel, and so a post, to someone who has left" {
  at_the_office((Office { lead, sam, .. }) => {
    (id, wes_id) = (add_post(sam, "Teaser", march(9)), id_of(lead, "Wes"))
    lead.send(Server.people.set_disabled(wes_id, true))
    expect lead.send(Server.people.set_channel(wes_id, :social, true)) fails e
      and e.kind is :invalid
    expect lead.send(Server.posts.hand_over(seen(lead, id), wes_id)) fails e and e.kind is :invalid
  })
}

// ## Copies. screens/copies.tests has the page's side of them.

test "a copy is a draft of its maker's own, whatever the original's mark, and nothing else changes" {
  at_the_office(team => {
    Office { nia, wes, sam, .. } = team
    (gala, story) = announce(team, "Gala", march(1))
    id = add_ready_post(sam, "Teaser", march(2), [gala])
    edit_post(sam, id, typed => { (typed.notes, typed.time) = ("Tag the band", at("09:15")) })
    match each(Stage.draft, Stage.withdrawn, Stage.ready, Stage.published) {
      :draft => take_mark_back(sam, id)
      :withdrawn => move_post(wes, story, march(3))
      :ready => {}
      :published => {
        mark_ready(wes, story)
        mark_published(wes, story)
        wait(25h, jumps: 1)
        mark_published(sam, id)
      }
    }

    wait(1s)  // for any mail
    (before, since) = (plan_of(nia), checkpoint())
    made = post_of(nia, copy_post(nia, id))
    expect made.stage is :draft and made.is_mine and made.channel is :newsletter
    expect nia.send(Server.posts.details(made.id)) == Details {
      title: "Teaser",
      notes: "Tag the band",
      date: march(2),
      time: at("09:15"),
      mentions: [gala],
    }

    expect plan_of(nia) == before.with_post(made) and mailed(since).is_empty()
  })
}

test "a copy is refused if the channel isn't theirs, or the original has been deleted" {
  at_the_office((Office { lead, nia, sam, .. }) => {
    id = add_post(sam, "Teaser", march(9))
    lead.send(Server.people.set_channel(id_of(lead, "Sam"), :social, false))
    for client in [copy lead, copy nia, copy sam] {
      expect client.send(Server.posts.copy_to(id, :social)) fails e
        and e.message == "Social isn't one of your channels. A lead can give it to you."
    }

    sam.send(Server.posts.delete(seen(sam, id)))
    expect copy_post(nia, id) fails e and e.message == "That post has been deleted."
    expect plan_of(lead).posts.is_empty()
  })
}

test "a copy of a reveal mentions its news, and so has to follow it" {
  at_the_office(team => {
    Office { lead, wes, sam, .. } = team
    (grant, _) = plan_launch(team)
    if each(false, true) {
      edit_post(wes, grant.story, typed => typed.mentions.push(grant.id))
    }

    id = copy_post(sam, grant.story)
    expect post_of(sam, id).slot() == slot(2, "09:00") and post_of(sam, id).mentions == [grant.id]
    expect news_of(lead, grant.id).reveal_id == grant.story
    expect mark_ready(sam, id) fails e and e.message.contains("would give news away")

    set_time(sam, id, at("09:01"))
    mark_ready(sam, id)
    set_time(wes, grant.story, at("09:05"))
    expect post_of(sam, id).stage is :withdrawn
  })
}

test "a copy has no date or time once the original's day has passed in the team's time zone" {
  at_the_office((Office { lead, nia, sam, .. }) => {
    _ = lead.send(Server.time_zone.set(Edit<Text?>.of("UTC", "Asia/Tokyo")))
    id = add_post(sam, "Teaser", march(1), time: "08:00")
    wait(5h + 58m)  // It's now 23:58 in Tokyo.
    expect post_of(nia, copy_post(nia, id)).slot() == slot(1, "08:00")

    wait(2m)
    made = post_of(nia, copy_post(nia, id))
    expect made.date is none and made.time is none and post_of(sam, id).slot() == slot(1, "08:00")
  })
}

test "copying leaves it to the clock to withdraw a mark that has just lapsed" {
  at_the_office(team => {
    grant = plan_grant(team)
    jump_to_midnight(3)
    _ = copy_post(team.nia, grant.thanks)
    expect post_of(team.sam, grant.thanks).stage is :ready
  })
}

test "copies that race the original's deletion are each made whole, or refused" {
  at_the_office((Office { lead, nia, wes, sam }) => {
    id = add_post(sam, "Teaser", march(9))
    deleting = Server.posts.delete(seen(sam, id))
    simulate(only: [], () => {
      statuses = tasks.map_index(3, i => match i {
        0 => nia.post_call(Server.posts.copy_to(id, :newsletter)).status()
        1 => wes.post_call(Server.posts.copy_to(id, :website)).status()
        else => sam.post_call(deleting).status()
      })

      left = plan_of(lead).posts.values()
      expect statuses[2] == 200 and left.all(post => post.id != id and post.date == march(9))
      for i, name in ["Nia", "Wes"] {
        expect (statuses[i], left.count(post => post.editor == name)) is (200, 1) | (404, 0)
      }
    })
  })
}
