import calls { Seen }
import test_tabs { BrowserTab, css }
import server/scenarios { wait }
import ../news
import ../office {
  add_news, add_post, add_ready_post, announce, at_the_office, choosing, march, mark_published,
  news_of, plan_grant,
}

with scenarios, test_tabs

pub fn posts_on(tab: BrowserTab, day: Int) -> List<Text> {
  tab.texts(css("#day-2027-3-{day} .post-chip"))
}

test "each post is on its day, and a spoiler says when it would be safe" {
  at_the_office(team => {
    ((gala, _), merger) = (announce(team, "Gala", march(10)), add_news(team.lead, "Merger"))
    _ = add_post(team.sam, "Teaser", march(10), [gala])
    _ = add_ready_post(team.nia, "Issue", march(11), [gala])
    _ = add_post(team.sam, "Hint", march(31), [merger])
    _ = add_post(team.sam, "Idea", none, [gala])

    tab = team.sam.open_tab("/")
    expect posts_on(tab, 10) == ["Gala story Draft", "Teaser Not before Mar 11"]
    expect posts_on(tab, 11) == ["Issue Ready"] and posts_on(tab, 31) == ["Hint No safe date yet"]
    expect tab.texts(css(".tray .post-chip")) == ["Idea No date"]
    expect tab.texts(css(".reveals .name")) == ["Gala story"]

    tab.type("Show", "My posts")
    expect tab.texts(css(".post-chip .name")) == ["Teaser", "Hint", "Idea"]
    tab.type("Show", "Gala")
    expect tab.texts(css(".post-chip .name")) == ["Gala story", "Teaser", "Issue", "Idea"]
    expect tab.count(css(".day.under-wraps")) == 10
  })
}

test "the filter goes back to all posts when the news that it follows is deleted" {
  at_the_office(team => {
    (_, gala) = (plan_grant(team), add_news(team.lead, "Gala"))
    tab = team.sam.open_tab("/")
    tab.type("Show", "Gala")
    expect tab.count(css(".post-chip")) == 0
    team.lead.send(Server.news.delete(Seen.of(news_of(team.lead, gala))))
    wait(15s)
    expect tab.texts(css("option:checked")) == ["All posts"]
    expect tab.texts(css(".post-chip .name")) == ["Grant story", "Thanks", "Roundup"]
  })
}

type Fate = untouched | out | deleted

test "the filter names what the calendar shows, whatever becomes of any news" {
  at_the_office(team => {
    (_, gala) = (plan_grant(team), add_news(team.lead, "Gala"))
    tip = add_ready_post(team.nia, "Tip", march(1))
    (tab, chosen) = (team.sam.open_tab("/"), each("My posts", "Grant", "Gala"))
    tab.type("Show", chosen)
    fate = Fate.all[each(0..Fate.all.size)]
    match fate {
      :untouched => {}
      :out => {
        team.lead.send(choosing(team.lead, gala, tip))
        mark_published(team.nia, tip)
      }
      :deleted => team.lead.send(Server.news.delete(Seen.of(news_of(team.lead, gala))))
    }

    if each(false, true) { tab.reload() } else { wait(15s) }
    (label, count) = match (chosen, fate) {
      ("Gala", :deleted) => ("All posts", 4)
      ("Gala", :untouched) => (chosen, 0)
      ("Grant", _) => (chosen, 3)
      else => (chosen, 1)
    }

    expect tab.texts(css("option:checked")) == [label] and tab.count(css(".post-chip")) == count
    tab.type("Show", "Grant")
    expect tab.count(css(".post-chip")) == 3
  })
}

test "a month is shown in whole weeks, and a day that's still to come starts a post" {
  at_the_office(team => {
    tab = team.sam.open_tab("/")
    expect tab.has_text(css("main"), "Nothing is planned yet.")
    tab.click("Previous month")
    expect tab.count(css(".day")) == 28 and tab.count(css(".day .add")) == 0

    for label in ["Today", "Next month", "Next month"] { tab.click(label) }
    numbers = tab.texts(css(".day-number"))
    expect tab.texts(css("h1")) == ["May 2027"]
    expect numbers.size == 42 and numbers[0] == "26" and numbers[41] == "6"
    tab.click("New post on Tue, May 4")
    expect tab.value("Date") == "2027-05-04"

    tab.visit("/?month=9999-12")
    expect tab.texts(css(".day-number")).last() == "31"
  })
}
