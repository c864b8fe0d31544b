import test_tabs { BrowserTab, css }
import server/scenarios { wait }
import ../busy_month { busy_month }
import ../main { play }
import ../office { add_post, at_the_office, march, plan_launch }

test "every post is listed by date, with its earliest safe date" with scenarios, test_tabs {
  play(() => {
    tab = busy_month().nia.open_tab("/posts")
    rows = tab.texts(css("tbody tr"))
    expect rows.size == 13
    expect rows[1] == "Volunteer bulletin Thu, Mar 4 Any day Ready Newsletter Nia"
    expect rows[3]
      == "March issue: who's playing this summer Thu, Mar 11 Wed, Mar 17 Spoiler Newsletter Nia Summer festival lineup"
    expect rows[10] == "Members' letter Thu, Mar 25 Thu, Mar 25 Draft, but at risk Newsletter Nia"
    expect rows[12] == "Behind the scenes in the store No date Any day No date Social Sam"

    tab.click("Include published")
    expect tab.count(css("tbody tr")) == 14
    tab.type("Search", "amara")
    wait(1s)
    expect tab.texts(css("tbody a")) == ["Welcome, Amara!", "Meet Amara Okafor"]
  })
}

test "the table says that a post is at risk where the calendar does" with scenarios, test_tabs {
  play(() => {
    tab = busy_month().nia.open_tab("/")
    expect tab.texts(css(".post-chip", showing: "at risk")) == [
      "Lineup carousel Ready, but at risk",
      "Festival tickets and times Draft, but at risk",
      "Members' letter Draft, but at risk",
    ]

    tab.click("Posts")
    expect tab.texts(css("tbody .badge", showing: "at risk"))
      == ["Ready, but at risk", "Draft, but at risk", "Draft, but at risk"]
    tab.type("Search", "at risk")
    wait(1s)
    expect tab.texts(css("tbody a"))
      == ["Lineup carousel", "Festival tickets and times", "Members' letter"]
  })
}

test "sorting by Date downward reverses the days, but not the times within one"
    with scenarios, test_tabs {
  at_the_office(team => {
    _ = plan_launch(team)
    tab = team.nia.open_tab("/posts")
    tab.click("Date")
    expect tab.texts(css("tbody a")) == ["Recap", "Grant story", "Thanks", "Roundup"]
  })
}

fn found_by(tab: BrowserTab, search: Str) -> List<Text> {
  tab.type("Search", search)
  wait(1s)
  tab.texts(css("tbody a"))
}

test "a search for a date as it's shown finds that day's posts" with scenarios, test_tabs {
  at_the_office(team => {
    _ = plan_launch(team)
    tab = team.nia.open_tab("/posts")
    expect found_by(tab, "Wed, Mar 3") == ["Recap"]
    expect found_by(tab, "Tue, Mar 2") == ["Grant story", "Thanks", "Roundup", "Recap"]
    expect found_by(tab, "09:15") == ["Thanks"]
    expect found_by(tab, "2027-03-03") == ["Recap"]
  })
}

test "every post is found by the words in each of its cells" with scenarios, test_tabs {
  set_time_limit(120s)
  play(() => {
    team = busy_month()
    _ = add_post(team.sam, "Next year's gala", march(3).plus_days(366), time: "18:30")
    tab = team.nia.open_tab("/posts")
    titles = tab.texts(css("tbody a"))
    columns = [1, 2, 3, 4, 5, 6, 7].map(number => tab.texts(css("tbody tr > :nth-child({number})")))
    expect titles.size == 14 and tab.count(css("thead th")) == columns.size
    for cells in columns {
      for words in Set.of(cells) {
        // The search has a status and its risk as two fields, with no comma between them.
        found = found_by(tab, words.replace(", but at risk", " but at risk"))
        for row, cell in cells {
          if cell == words { expect found.has(titles[row]) }
        }
      }
    }
  })
}
