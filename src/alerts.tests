import server/saved_state
import server/scenarios {
  Checkpoint, checkpoint, last_as_reply, mail_relay_address, set_peer, start, wait,
}
import ./account { address, mails_to }
import ./office {
  Office, add_news, add_post, add_ready_post, announce, at_the_office, choosing, edit_post, mailed,
  march, mark_published, move_post, plan_grant, plan_launch, post_of, seen, take_mark_back,
  wait_until,
}
import ./people { id_of, invited }
import ./posts

// The kinds of the mails that someone has had. It fails if one has anything more in it.
fn kinds_sent(since: Checkpoint, name: Str) -> List<Kind> {
  wait(1s)
  kinds = mails_to(name, since).map(sent => {
    kind = Kind.all.first_where(it => sent.contains(it.subject)) else panic("not an alert")
    expect sent.body.trim() == "{kind.text()}\n\nhttps://app.example/desk"
    kind
  })

  kinds.sorted_by(kind => Int(kind))
}

test "a slip sends one mail to each other editor who lost a mark" with scenarios {
  at_the_office(team => {
    (gala, story) = announce(team, "Gala", march(10))
    for day in [11, 12] {
      _ = add_ready_post(team.sam, "Gala teaser", march(day), [gala])
    }

    _ = add_ready_post(team.wes, "Tickets", march(11), [gala])
    _ = add_ready_post(team.nia, "Issue", march(20), [gala])
    since = checkpoint()
    move_post(team.wes, story, march(15))
    wait(1m)

    counts = ["sam", "wes", "nia"].map(name => mails_to(name, since).size)
    expect counts == [1, 0, 0]
    sent = last_as_reply(mails_to("sam", since))
    expect sent.contains("https://app.example/desk") and not sent.contains("Gala")
  })
}

test "a follower's Hold your post doesn't say that an overdue reveal has moved" with scenarios {
  at_the_office(team => {
    grant = plan_grant(team)
    wait_until(3, "00:02")
    [sent] = mails_to("sam", grant.since) else panic("not one mail")
    expect sent.contains("Hold your post") and not sent.contains("moved")
  })
}

test "the clock mails the editor of each reveal that's at fault, and of no other" with scenarios {
  at_the_office(team => {
    Office { lead, nia, sam, .. } = team
    ((grant, _), gala) = (plan_launch(team), add_news(lead, "Gala"))

    // Nia's roundup also follows Sam's video, which at 09:10 is overdue, only due, or neither.
    time = each("09:00", "09:05", "11:00")
    video = add_post(sam, "Video", march(2), time: time)
    take_mark_back(sam, grant.thanks)
    lead.send(choosing(lead, gala, video))
    edit_post(nia, grant.roundup, typed => typed.mentions.push(gala))
    wait_until(2, "09:09")
    since = checkpoint()
    wait(3m)
    expect kinds_sent(since, "nia") == [:mark_withdrawn]
      and kinds_sent(since, "wes") == [:reveal_late]
    expect kinds_sent(since, "sam") == if time == "09:00" { [:reveal_late] } else { [] }
  })
}

test "a late reveal's editor isn't mailed if they're disabled, or if the clock takes no mark"
    with scenarios {
  at_the_office(team => {
    (grant, _) = plan_launch(team)
    wait_until(2, "09:00")
    if each(true, false) {
      team.lead.send(Server.people.set_disabled(id_of(team.lead, "Wes"), true))
    } else {
      mark_published(team.wes, grant.story)
      wait(10m)
      take_mark_back(team.wes, grant.story)
      expect post_of(team.nia, grant.roundup).stage is :withdrawn
    }

    wait(1h)
    expect mailed(grant.since) == ["nia", "sam"]
  })
}

test "an editor who has been disabled isn't told of a slip, but the lead is" with scenarios {
  at_the_office(team => {
    (gala, story) = announce(team, "Gala", march(10))
    teaser = add_ready_post(team.sam, "Teaser", march(11), [gala])
    team.lead.send(Server.people.set_disabled(id_of(team.lead, "Sam"), true))
    since = checkpoint()
    move_post(team.wes, story, march(15))
    wait(1m)
    expect post_of(team.lead, teaser).stage is :withdrawn and mailed(since) == ["lead"]
  })
}

test "both editors are told of a hand-over, and the lead of a slip once the new one has left"
    with scenarios {
  at_the_office(team => {
    Office { lead, wes, .. } = team
    (grant, nia_id) = (plan_grant(team), id_of(lead, "Nia"))
    lead.send(Server.people.set_channel(nia_id, :social, true))
    lead.send(Server.posts.hand_over(seen(lead, grant.thanks), nia_id))
    expect mailed(grant.since) == ["nia", "sam"] and post_of(lead, grant.thanks).stage is :ready

    lead.send(Server.people.set_disabled(nia_id, true))
    move_post(wes, grant.story, march(8))
    expect [grant.thanks, grant.roundup].all(id => post_of(lead, id).stage is :withdrawn)
    expect mailed(grant.since) == ["lead", "nia", "sam"]
    expect kinds_sent(grant.since, "lead") == [:leavers_mark_withdrawn]
    expect ["nia", "sam"].all(name => kinds_sent(grant.since, name) == [:handed_over])
  })
}

test "every lead hears of a disabled editor's lost mark, unless they caused it or are disabled"
    with scenarios {
  at_the_office(team => {
    ((ann, _), (_, dee_id)) = (invited("Ann", :lead), invited("Dee", :lead))
    grant = plan_grant(team)
    for id in [dee_id, id_of(ann, "Nia"), id_of(ann, "Sam")] {
      ann.send(Server.people.set_disabled(id, true))
    }

    if each(true, false) {
      ann.send(choosing(ann, grant.id, none))
      expect mailed(grant.since) == ["lead", "wes"]
    } else {
      wait_until(3, "00:05")
      expect mailed(grant.since) == ["ann", "lead", "wes"]
    }
  })
}

test "an invitee is mailed until their invitation ends, and then the leads are" with scenarios {
  at_the_office(team => {
    Office { lead, wes, .. } = team
    (ann, ann_id) = invited("Ann", :lead)
    ann.send(Server.people.invite("Bo", "bo@example.com", :lead))
    (grant, bo_id) = (plan_grant(team), id_of(lead, "Bo"))
    lead.send(Server.people.set_channel(bo_id, :social, true))
    lead.send(Server.posts.hand_over(seen(lead, grant.thanks), bo_id))
    lead.send(Server.people.set_disabled(ann_id, true))
    move_post(wes, grant.story, march(4))
    expect mailed(grant.since) == ["bo", "lead", "sam"]
      and kinds_sent(grant.since, "bo") == [:handed_over]
  })
}

test "one change can send someone a mail of each kind" with scenarios {
  at_the_office(team => {
    grant = plan_grant(team)
    team.lead.send(choosing(team.lead, grant.id, add_post(team.sam, "Video", march(4))))
    expect mailed(grant.since) == ["sam", "sam", "wes"]
    expect kinds_sent(grant.since, "sam") == [:mark_withdrawn, :made_reveal]
  })
}

test "a ready post that's made a reveal keeps its mark, and its editor is told" with scenarios {
  at_the_office(team => {
    grant = plan_grant(team)
    team.lead.send(choosing(team.lead, grant.id, grant.thanks))
    expect post_of(team.sam, grant.thanks).stage is :ready
      and kinds_sent(grant.since, "sam") == [:made_reveal]
  })
}

test "a change that's refused or changes nothing sends no mail" with scenarios {
  at_the_office(team => {
    (lead, grant) = (copy team.lead, plan_grant(team))
    lead.send(choosing(lead, grant.id, grant.story))
    lead.send(Server.posts.hand_over(seen(lead, grant.thanks), id_of(lead, "Sam")))
    expect lead.send(Server.posts.hand_over(seen(lead, grant.thanks), id_of(lead, "Nia"))) fails e
      and e.kind is :invalid
    expect mailed(grant.since).is_empty()
  })
}

test "a mail that's held up isn't sent to someone who was disabled then, or is now" with scenarios {
  at_the_office(team => {
    (lead, grant) = (copy team.lead, plan_grant(team))
    lead.send(Server.people.set_disabled(id_of(lead, "Nia"), true))
    set_peer("smtp", :down)
    move_post(team.wes, grant.story, march(8))
    lead.send(Server.people.set_disabled(id_of(lead, "Nia"), false))
    lead.send(Server.people.set_disabled(id_of(lead, "Sam"), true))
    set_peer("smtp", :ok)
    wait(5m)
    expect mailed(grant.since) == ["lead"]
  })
}

test "whatever fails during a slip, it's saved with its withdrawal, and the editor is told"
    with scenarios {
  set_time_limit(5m)
  at_the_office(team => {
    (gala, story) = announce(team, "Gala", march(10))
    teaser = add_ready_post(team.sam, "Teaser", march(11), [gala])
    (slip, since) = (Server.posts.move(seen(team.wes, story), march(15)), checkpoint())
    reply = simulate(() => {
      answer = team.wes.post_call(slip)
      wait(1s)  // The mail is sent in this time.
      answer
    })

    has_slipped = post_of(team.wes, story).date == march(15)
    expect has_slipped or reply.end is not :status(200)
    expect post_of(team.sam, teaser).stage == if has_slipped { :withdrawn } else { :ready }

    // A mail can come twice, if the server stops just after the relay has taken it.
    wait(30m, jumps: 10)
    expect mails_to("sam", since).is_empty() == not has_slipped
  })
}

test "mail waits through starts without SITE_URL, and goes out once it's set" with scenarios {
  at_the_office(team => {
    (grant, recap) = plan_launch(team)
    start(["SITE_URL="])
    move_post(team.wes, grant.story, march(4))
    followers = [grant.thanks, grant.roundup, recap]
    expect followers.all(id => post_of(team.wes, id).stage is :withdrawn)
    wait(1m)
    start([])
    expect mailed(grant.since).is_empty()

    start(["SITE_URL=https://app.example"])
    expect ["nia", "sam"].all(name => kinds_sent(grant.since, name) == [:mark_withdrawn])
    start([])
    wait(1h)
    expect mailed(grant.since) == ["nia", "sam"]
    expect grant.since.was_logged("mails about posts will wait")
  })
}

// Only the relay knows that SMTP_LOGIN is missing, and relays have several ways to say so.
type Lack = setting(Text) | login(reply_code: Int)

test "whichever setting is missing, and for however long, every kind of mail is only delayed"
    with scenarios {
  set_time_limit(120s)
  at_the_office(team => {
    Office { lead, sam, .. } = team
    (gala, tip, grant) = (add_news(lead, "Gala"), add_post(sam, "Tip", none), plan_grant(team))
    lack: Lack = each(
      :setting("SITE_URL="),
      :setting("MAIL_FROM="),
      :setting("SMTP="),
      :setting("SMTP_LOGIN=x"),
      :login(530),
      :login(550),
    )

    match lack {
      :setting(wrong) => start([wrong])
      :login(code) => set_peer("smtp", :status(code))
    }

    // Sam is disabled after he's owed a mail. Then the late reveal takes his mark, and Nia's.
    lead.send(choosing(lead, gala, grant.roundup))
    lead.send(Server.people.set_channel(id_of(lead, "Wes"), :social, true))
    lead.send(Server.posts.hand_over(seen(lead, tip), id_of(lead, "Wes")))
    lead.send(Server.people.set_disabled(id_of(lead, "Sam"), true))
    for day in [3, 5] { wait_until(day, "00:05", jumps: 2) }
    start([])
    wait(24h * 40, jumps: 10)
    expect mailed(grant.since).is_empty()

    set_peer("smtp", :ok, optional: true)
    start([
      "SITE_URL=https://app.example", "MAIL_FROM=app@example.com",
      "SMTP={mail_relay_address("smtp")}", "SMTP_LOGIN=",
    ])

    wait(15m)
    expect ["lead", "nia", "wes", "sam"].map(name => kinds_sent(grant.since, name)) == [
      [:leavers_mark_withdrawn],
      [:mark_withdrawn, :made_reveal],
      [:handed_over, :reveal_late, :reveal_late],
      [],
    ]
  })
}

test "a mail to an address that can't be written is given up, and holds up no other"
    with scenarios {
  at_the_office(team => {
    lead = copy team.lead
    lead.send(Server.people.invite("Bo", address("b%o"), :editor))
    (grant, bo_id) = (plan_grant(team), id_of(lead, "b%o"))
    lead.send(Server.people.set_channel(bo_id, :social, true))
    lead.send(Server.posts.hand_over(seen(lead, grant.thanks), bo_id))
    expect mailed(grant.since) == ["sam"] and grant.since.was_logged("bad address")

    later = checkpoint()
    wait(1h)
    expect not later.was_logged("bad address")
  })
}

data OldAlerts {}
OldAlerts is jobs.Queue { name = "alerts" }

test "a mail that was queued when there was only one kind is still read" {
  var tx = saved_state.fake_tx("wes", march(1).start_of_day(), 0)
  OldAlerts {}.add(edit tx, "sam", "sam")
  expect Alerts {}.first_for(tx, "sam")?.value == Alert { user_id: "sam", kind: :mark_withdrawn }
}
