import server/scenarios
import ./office { add_ready_post, announce, at_the_office, choosing, edit_post, march, move_post }

test "a post's history says who did what, newest first" with scenarios {
  at_the_office(team => {
    (gala, story) = announce(team, "Gala", march(10))
    teaser = add_ready_post(team.sam, "Teaser", march(11), [gala])
    move_post(team.wes, story, march(15))
    edit_post(team.sam, teaser, typed => typed.mentions.clear())
    team.lead.send(choosing(team.lead, gala, none))

    expect team.nia.send(Server.history.of_post(teaser)).map(it => (it.name, it.change))
      == [("Sam", :edited), ("Wes", :marked(:withdrawn)), ("Sam", :marked(:ready)), ("Sam", :added)]
    expect team.nia.send(Server.history.of_post(story)).map(it => (it.name, it.change)) == [
      ("Lead", :no_longer_reveal), ("Wes", :moved(march(10), march(15))), ("Lead", :made_reveal),
      ("Wes", :added),
    ]
  })
}
