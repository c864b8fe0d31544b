import calls { Seen }
import test_tabs { css }
import server/scenarios { becomes_true, wait }
import ../news
import ../office {
  add_news, add_post, add_ready_post, announce, at_the_office, choosing, edit_post, march,
  move_post, news_of, plan_of, post_of,
}

with scenarios, test_tabs

test "the verdict follows the ticks and the date, before anything is saved" {
  at_the_office(team => {
    ((gala, _), (grant, _)) =
      (announce(team, "Gala", march(10)), announce(team, "Grant", march(17)))
    _ = add_news(team.lead, "Merger")
    tab = team.sam.open_tab("/new-post?date=2027-03-12")
    tab.type("Title", "Roundup")
    expect tab.texts(css(".verdict")) == ["Safe on Fri, Mar 12 Earliest safe date: Any day"]
    for (box, earliest) in [
      ("Gala", "Thu, Mar 11"), ("Merger", "None yet"), ("Merger", "Thu, Mar 11"),
      ("Grant", "Thu, Mar 18"),
    ] {
      tab.click(box)
      expect tab.texts(css(".verdict strong")) == [earliest]
    }

    expect tab.texts(css(".tick", showing: "Too early"))
      == ["Grant Wes reveals it on Wed, Mar 17 · Website Too early"]
    tab.click("Use Thu, Mar 18")
    tab.click("Save post")
    [post] = plan_of(team.sam).posts_where(it => it.is_mine) else never
    expect post.date == march(18) and post.mentions == [gala, grant] and post.channel is :social
    expect tab.address() == "/posts/{post.id}"
  })
}

test "an editor sees whose posts a slip would spoil, before they save it" {
  at_the_office(team => {
    (gala, story) = announce(team, "Gala", march(10))
    teaser = add_ready_post(team.sam, "Teaser", march(12), [gala])
    for day in [15, 16] { _ = add_post(team.nia, "Issue", march(day), [gala]) }
    tab = team.wes.open_tab("/posts/{story}/edit")
    expect not tab.is_visible(css(".impact"))
    tab.type("Date", "2027-03-15")
    expect tab.is_visible("2 other posts would give news away")
    expect tab.texts(css(".impact li")) == [
      "Teaser Fri, Mar 12 · Social · Sam Loses its ready mark",
      "Issue Mon, Mar 15 · Newsletter · Nia",
    ]
    expect post_of(team.sam, teaser).stage is :ready
    tab.click("Save post")
    expect post_of(team.sam, teaser).stage is :withdrawn
  })
}

test "mistakes are explained, and what was typed stays" {
  at_the_office(team => {
    gala = add_news(team.lead, "Gala")
    tab = team.sam.open_tab("/new-post")
    tab.type("Title", "Teaser")
    tab.type("Date", "2027-02-28")
    tab.click("Gala")
    tab.click("Save post")
    expect tab.is_visible("That day has passed. Choose today or a later day.")

    tab.type("Date", "2027-03-05")
    team.lead.send(Server.news.delete(Seen.of(news_of(team.lead, gala))))
    tab.click("Save post")
    expect tab.has_text(css("form"), "Some news that you ticked has been deleted.")
    expect becomes_true(15s, () => tab.is_visible("Deleted news"))
    tab.click("Deleted news")
    tab.click("Save post")
    expect tab.texts(css("h1")) == ["Teaser"]
  })
}

test "a post is added once, whatever the network does" {
  set_time_limit(120s)
  at_the_office(team => {
    tab = team.sam.open_tab("/new-post")
    tab.type("Title", "Teaser")
    tab.set_network(each(:lost_request(1), :lost_reply(1), :repeat(5s)))
    tab.click("Save post")
    wait(45s)
    expect plan_of(team.sam).posts.size == 1 and tab.texts(css("h1")) == ["Teaser"]
  })
}

test "a form that was left open doesn't undo a move from another device" {
  at_the_office(team => {
    id = add_post(team.sam, "Teaser", march(5))
    tab = team.sam.open_tab("/posts/{id}/edit")
    tab.type("Title", "Reel")
    move_post(team.sam, id, march(20))
    tab.click("Save post")
    expect post_of(team.sam, id).title == "Teaser"
    tab.click("Save post")
    expect post_of(team.sam, id).title == "Reel" and post_of(team.sam, id).date == march(20)
  })
}

test "a form that's open as its post stops being the reveal keeps the news in it" {
  at_the_office(team => {
    ((gala, story), (grant, _)) =
      (announce(team, "Gala", march(10)), announce(team, "Grant", march(2)))
    tab = team.wes.open_tab("/posts/{story}/edit")
    tab.click("Grant")
    team.lead.send(choosing(team.lead, gala, add_post(team.nia, "Issue", march(20))))
    wait(15s)
    verdict = tab.texts(css(".verdict h2"))
    for label in ["Save post", "Keep mine", "Save post"] { tab.click(label) }
    expect post_of(team.wes, story).mentions == [gala, grant]
    expect verdict == ["This would give news away"]
  })
}

type NewsNumber = Int where 0 <= it < 3
type Ticker = this_form | another_device | lead

test "each box in an open form follows the latest change to it, wherever that was made" (
  changes: [(Ticker, NewsNumber); 12],
  saves_at_once: Bool,
) {
  set_time_limit(5m)
  change_ticks_and_save(changes, saves_at_once)
}

test "a tick that's saved just as the form asks about another is kept too" {
  change_ticks_and_save([(:this_form, 0), (:another_device, 1), (:lead, 2)], true)
}

fn change_ticks_and_save(changes: [(Ticker, NewsNumber)], saves_at_once: Bool) {
  at_the_office(team => {
    news_ids = [0, 1, 2].map(n => add_news(team.lead, "News {n}"))
    id = add_post(team.sam, "Teaser", march(5), [news_ids[0]])
    tab = team.sam.open_tab("/posts/{id}/edit")
    var wanted = [true, false, false]
    for (ticker, n) in changes {
      wait(15s)  // for the page to hear of the last change
      expect [0, 1, 2].map(box => tab.is_checked("News {box}")) == wanted
      was_saved = post_of(team.sam, id).mentions.has(news_ids[n])
      match ticker {
        :this_form => {
          tab.click("News {n}")
          wanted[n] = not wanted[n]
        }
        :another_device => {
          edit_post(team.sam, id, typed => {
            typed.mentions.retain(it => it != news_ids[n])
            if not was_saved { typed.mentions.push(news_ids[n]) }
          })

          wanted[n] = not was_saved
        }
        :lead => {
          team.lead.send(choosing(team.lead, news_ids[n], id))
          team.lead.send(choosing(team.lead, news_ids[n], none))
          if not was_saved { wanted[n] = true }
        }
      }
    }

    if not saves_at_once { wait(15s) }

    // The form asks again if there's a change that it hadn't heard of.
    for label in ["Save post", "Keep mine", "Save post", "Keep mine", "Save post"] {
      if tab.is_visible(label) { tab.click(label) }
    }

    expect tab.address() == "/posts/{id}"
    expect news_ids.map(it => post_of(team.sam, id).mentions.has(it)) == wanted
  })
}

test "an editor is told when their own edit would cost the ready mark" {
  at_the_office(team => {
    (gala, _) = announce(team, "Gala", march(10))
    tab = team.sam.open_tab("/posts/{add_ready_post(team.sam, "Teaser", march(12), [gala])}/edit")
    for (date, is_warned) in [("2027-03-11", false), ("2027-03-10", true), ("", true)] {
      tab.type("Date", date)
      expect tab.is_visible("Saving this takes off its ready mark.") == is_warned
    }
  })
}
