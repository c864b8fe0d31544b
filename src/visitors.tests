// Nobody outside the team learns anything about any news or post.
import calls { Edit }
import test_tabs
import server/scenarios { TestClient, anonymous, becomes_true, checkpoint, served_routes, wait }
import server/two_worlds
import ./account
import ./main { play }
import ./office {
  Office, add_news, add_post, add_ready_post, announce, at_the_office, choosing, edit_post,
  jump_to_midnight, march, mark_published, move_post, open_office,
}
import ./people { invited }
import ./news
import ./reset
import ./time_zone

with scenarios

// A stranger, an editor who has signed out, and one who has been disabled.
fn outsiders(lead: TestClient) -> List<TestClient> {
  ((signed_out, _), (leaver, leaver_id)) = (invited("Olga"), invited("Lee"))
  expect signed_out.post("/_calls/sign_out", "").status() == 204
  lead.send(Server.people.set_disabled(leaver_id, true))
  [anonymous(), signed_out, leaver]
}

// `two_worlds` plays a scene with a secret and without it, and fails if any route then sends an
// outsider something different.
test "an outsider can't tell whether there's any news or any post" {
  set_time_limit(5m)
  two_worlds.run(play, worlds => {
    Office { lead, sam, .. } = open_office()
    visitors = outsiders(lead)
    _ = worlds.secretly(owner: lead, outsiders: visitors, () => {
      _ = add_post(sam, "Teaser", march(11))
      lead.post_call(Server.news.add(news.Details { title: "Merger" }))
    })

    for visitor in visitors { pry(visitor) }
  })
}

test "an outsider can't tell a post's wording, date, ticks or mark, or which post is the reveal" {
  set_time_limit(5m)
  two_worlds.run(play, worlds => {
    team = open_office()
    Office { lead, wes, sam, .. } = team
    visitors = outsiders(lead)
    ((gala, story), roof) = (announce(team, "Gala", march(10)), add_news(lead, "Roof"))
    teaser = add_ready_post(sam, "Teaser", march(11), [gala])
    reel = add_ready_post(sam, "Reel", march(1))

    _ = worlds.secretly(owner: lead, outsiders: visitors, () => {
      move_post(wes, story, march(15))  // This withdraws the teaser's mark.
      edit_post(sam, teaser, typed => {
        (typed.title, typed.notes) = ("Handshake", "Acme buys us")
        typed.mentions.push(roof)
      })

      chosen = lead.post_call(choosing(lead, roof, reel))
      mark_published(sam, reel)
      chosen
    })

    for visitor in visitors { pry(visitor) }
    worlds.also_get(["/", "/news/{gala}", "/posts/{story}", "/posts/{teaser}"])
  })
}

// The calls that `two_worlds` wouldn't make up by itself.
fn pry(visitor: TestClient) {
  for email in ["sam@example.com", "lee@example.com"] {
    _ = visitor.post_call(Server.account.sign_in(email, "a-wrong-one"))
    _ = visitor.post_call(Server.reset.send_link(email))
  }

  _ = visitor.post_call(Server.time_zone.set(Edit<Text?>.of("UTC", "Asia/Tokyo")))
}

test "every route turns an outsider away, apart from the page itself and the ways to sign in" {
  at_the_office(team => {
    for visitor in outsiders(team.lead) {
      open = served_routes().filter(
        ((method, path)) => visitor.call(method, path, if method == "GET" { "" } else { "\{}" })
            .status()
          != 401
      )
      expect open.map(((method, path)) => "{method} {path}").sorted() == [
        "GET /*",
        "GET /assets/*",
        "GET /healthz",
        "POST /_calls/account/sign_in",
        "POST /_calls/live",
        "POST /_calls/reset/send_link",
        "POST /_calls/reset/set_password",
      ]
    }
  })
}

test "a page that's left open hears no more once its editor is disabled" with test_tabs {
  at_the_office((Office { lead, .. }) => {
    (lee, lee_id) = invited("Lee")
    tab = lee.open_tab("/news")
    _ = add_news(lead, "Gala")
    expect becomes_true(5s, () => tab.is_visible("Gala"))

    lead.send(Server.people.set_disabled(lee_id, true))
    _ = add_news(lead, "Merger")
    expect scenarios.consistently(10s, () => not tab.screen().contains("Merger"))
    expect tab.is_visible("Sign in") and not tab.is_visible("Gala")
  })
}

test "no wording or date reaches the log or a mail, even from a refusal" {
  at_the_office(team => {
    since = checkpoint()
    (merger, story) = announce(team, "Merger", march(1))
    teaser = add_ready_post(team.sam, "Handshake", march(17), [merger])
    edit_post(team.sam, teaser, typed => { typed.notes = "Acme buys us" })
    early = add_ready_post(team.sam, "Handshake", march(2), [merger])
    jump_to_midnight(2)  // That post is still ready, so the refusal names its news.
    expect mark_published(team.sam, early) fails e and e.message.contains("Merger")
    move_post(team.wes, story, march(23))
    wait(1m)

    expect since.places_reached("https://app.example/desk")
      == [:mail("wes@example.com"), :mail("sam@example.com")]
    for secret in ["Merger", "Handshake", "Acme", "2027-03-17", "2027-03-23"] {
      expect since.places_reached(secret).is_empty()
    }
  })
}
