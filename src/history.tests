import server/scenarios { stored_rows }
import ./office {
  Office, add_post, add_ready_post, announce, at, at_the_office, choosing, edit_post, editor, march,
  move_post, seen, set_time, slot,
}
import ./people { id_of }
import ./posts

test "a post's history says who did what, newest first" with scenarios {
  at_the_office(team => {
    (gala, story) = announce(team, "Gala", march(10))
    teaser = add_ready_post(team.sam, "Teaser", march(11), [gala])
    move_post(team.wes, story, march(15))
    edit_post(team.sam, teaser, typed => typed.mentions.clear())
    team.lead.send(choosing(team.lead, gala, none))

    expect team.nia.send(Server.history.of_post(teaser)).map(it => (it.name, it.change))
      == [("Sam", :edited), ("Wes", :marked(:withdrawn)), ("Sam", :marked(:ready)), ("Sam", :added)]
    expect team.nia.send(Server.history.of_post(story)).map(it => (it.name, it.change)) == [
      ("Lead", :no_longer_reveal),
      ("Wes", :rescheduled(slot(10), slot(15))),
      ("Lead", :made_reveal),
      ("Wes", :added),
    ]
  })
}

test "a hand-over is in a post's history, which is deleted with it" with scenarios {
  at_the_office((Office { lead, sam, .. }) => {
    (kept, teaser) = (add_post(sam, "Reel", none), add_post(sam, "Teaser", none))
    sol = editor("Sol", :social)
    lead.send(Server.posts.hand_over(seen(lead, teaser), id_of(lead, "Sol")))
    expect sam.send(Server.history.of_post(teaser)).map(it => (it.name, it.change))
      == [("Lead", :handed_to("Sol")), ("Sam", :added)]

    sol.send(Server.posts.delete(seen(sol, teaser)))
    expect stored_rows("history").size == 1 and sam.send(Server.history.of_post(kept)).size == 1
  })
}

test "setting, changing or clearing a time is a move in a post's history" with scenarios {
  at_the_office((Office { sam, .. }) => {
    id = add_post(sam, "Teaser", march(2))
    for time in [some(at("09:00")), at("09:15"), at("09:15"), none] { set_time(sam, id, time) }
    expect sam.send(Server.history.of_post(id)).map(it => it.change) == [
      :rescheduled(slot(2, "09:15"), slot(2)),
      :rescheduled(slot(2, "09:00"), slot(2, "09:15")),
      :rescheduled(slot(2), slot(2, "09:00")),
      :added,
    ]
  })
}
