import server/scenarios { checkpoint, last_as_reply, wait }
import ./office { add_ready_post, announce, at_the_office, march, move_post, post_of, seen }
import ./people { id_of }
import ./posts

test "a slip sends one mail to each other editor who lost a mark" with scenarios {
  at_the_office(team => {
    (gala, story) = announce(team, "Gala", march(10))
    for day in [11, 12] {
      _ = add_ready_post(team.sam, "Gala teaser", march(day), [gala])
    }

    _ = add_ready_post(team.wes, "Tickets", march(11), [gala])
    _ = add_ready_post(team.nia, "Issue", march(20), [gala])
    since = checkpoint()
    move_post(team.wes, story, march(15))
    wait(1m)

    counts = ["sam", "wes", "nia"].map(name => since.outgoing_calls("MAIL {name}@example.com").size)
    expect counts == [1, 0, 0]
    sent = last_as_reply(since.outgoing_calls("MAIL sam@example.com"))
    expect sent.contains("https://app.example/desk") and not sent.contains("Gala")
  })
}

test "an editor who has been disabled isn't told of a slip" with scenarios {
  at_the_office(team => {
    (gala, story) = announce(team, "Gala", march(10))
    teaser = add_ready_post(team.sam, "Teaser", march(11), [gala])
    team.lead.send(Server.people.set_disabled(id_of(team.lead, "Sam"), true))
    since = checkpoint()
    move_post(team.wes, story, march(15))
    wait(1m)
    expect post_of(team.lead, teaser).stage is :withdrawn
      and since.outgoing_calls("MAIL").is_empty()
  })
}

test "whatever fails during a slip, it's saved with its withdrawal, and the editor is told"
    with scenarios {
  set_time_limit(5m)
  at_the_office(team => {
    (gala, story) = announce(team, "Gala", march(10))
    teaser = add_ready_post(team.sam, "Teaser", march(11), [gala])
    (slip, since) = (Server.posts.move(seen(team.wes, story), march(15)), checkpoint())
    reply = simulate(() => {
      answer = team.wes.post_call(slip)
      wait(1s)  // The mail is sent in this time.
      answer
    })

    has_slipped = post_of(team.wes, story).date == march(15)
    expect has_slipped or reply.end is not :status(200)
    expect post_of(team.sam, teaser).stage == if has_slipped { :withdrawn } else { :ready }

    // A mail can come twice, if the server stops just after the relay has taken it.
    wait(30m, jumps: 10)
    expect since.outgoing_calls("MAIL sam@example.com").is_empty() == not has_slipped
  })
}
