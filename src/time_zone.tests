import test_tabs { css }
import server/scenarios { kill, start }
import ./account { signed_in }
import ./main { play }
import ./office { all_ready, at_the_office, edit_post, plan_launch, post_of, standings, wait_until }
import ./people { invited }
import ./planning

with scenarios, test_tabs

test "today is the day in the team's time zone" {
  play(() => {
    lead = signed_in("lead")
    expect "{lead.send(Server.planning.current()).today()}" == "2027-03-01"
    tab = lead.open_tab("/team")
    tab.type("Time zone", "pago p")
    tab.click("Pacific/Pago Pago")
    tab.click("Save time zone")
    expect "{lead.send(Server.planning.current()).today()}" == "2027-02-28"

    to_mars = Server.time_zone.set(Edit<Text?>.of("Pacific/Pago_Pago", "Mars"))
    expect lead.send(to_mars) fails e and e.message == "There's no such time zone."
    expect invited("Ann").0.send(to_mars) fails e and e.kind is :forbidden
  })
}

test "times stay as they were written through a change of time zone and a restart" {
  at_the_office(team => {
    (grant, _) = plan_launch(team)
    _ = team.lead.send(Server.time_zone.set(Edit<Text?>.of("UTC", "America/New_York")))
    tab = team.lead.open_tab("/")
    expect tab.texts(css(".post-chip .time")) == ["09:00", "09:15", "12:00"]
    tab.close()
    wait_until(2, "14:09")
    expect standings(team) == all_ready
    wait_until(2, "14:11")
    expect standings(team) == [
      "Grant story ready",
      "Thanks withdrawn spoiler",
      "Roundup withdrawn spoiler",
      "Recap ready",
    ]

    edit_post(team.nia, grant.roundup, typed => { typed.date = none })
    kill()
    start([])
    roundup = post_of(team.nia, grant.roundup)
    expect roundup.stage is :draft and roundup.time is none
    expect team.lead.open_tab("/").texts(css(".post-chip .time")) == ["09:00", "09:15"]
  })
}
