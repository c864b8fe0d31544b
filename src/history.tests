import server/scenarios { stored_rows }
import ./office {
  Office, add_post, add_ready_post, announce, at_the_office, choosing, edit_post, editor, march,
  move_post, seen,
}
import ./people { id_of }
import ./posts

test "a post's history says who did what, newest first" with scenarios {
  at_the_office(team => {
    (gala, story) = announce(team, "Gala", march(10))
    teaser = add_ready_post(team.sam, "Teaser", march(11), [gala])
    move_post(team.wes, story, march(15))
    edit_post(team.sam, teaser, typed => typed.mentions.clear())
    team.lead.send(choosing(team.lead, gala, none))

    expect team.nia.send(Server.history.of_post(teaser)).map(it => (it.name, it.change))
      == [("Sam", :edited), ("Wes", :marked(:withdrawn)), ("Sam", :marked(:ready)), ("Sam", :added)]
    expect team.nia.send(Server.history.of_post(story)).map(it => (it.name, it.change)) == [
      ("Lead", :no_longer_reveal), ("Wes", :moved(march(10), march(15))), ("Lead", :made_reveal),
      ("Wes", :added),
    ]
  })
}

test "a hand-over is in a post's history, which is deleted with it" with scenarios {
  at_the_office((Office { lead, sam, .. }) => {
    (kept, teaser) = (add_post(sam, "Reel", none), add_post(sam, "Teaser", none))
    sol = editor("Sol", :social)
    lead.send(Server.posts.hand_over(seen(lead, teaser), id_of(lead, "Sol")))
    expect sam.send(Server.history.of_post(teaser)).map(it => (it.name, it.change))
      == [("Lead", :handed_to("Sol")), ("Sam", :added)]

    sol.send(Server.posts.delete(seen(sol, teaser)))
    expect stored_rows("history").size == 1 and sam.send(Server.history.of_post(kept)).size == 1
  })
}
