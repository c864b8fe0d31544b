import test_tabs { BrowserTab, css }
import server/scenarios { wait }
import ../history
import ../office { Office, announce, at_the_office, march, mark_ready, post_of }

with scenarios, test_tabs

fn day(number: Int) -> Text { css("#day-2027-3-{number}") }

fn pick_up(tab: BrowserTab, title: Str) {
  tab.hover(css(".name", text: title))
  tab.pointer_down()
}

fn outlined(tab: BrowserTab) -> List<Text> { tab.texts(css(".day.target .day-number")) }

// Wes's ready "Gala story" is on March 25, and he has scrolled a short window to its end.
fn gala_in_a_short_window(team: Office) -> (Text, BrowserTab) {
  (_, story) = announce(team, "Gala", march(25))
  mark_ready(team.wes, story)
  tab = team.wes.open_tab("/")
  tab.resize(1280, 500)
  tab.scroll_by(css("h1"), 0.0, 2000.0)
  (story, tab)
}

test "a post stays put if it's dropped on the navigation bar, or after Escape" {
  set_time_limit(120s)
  at_the_office(team => {
    (story, tab) = gala_in_a_short_window(team)
    entries = team.wes.send(Server.history.of_post(story))
    pick_up(tab, "Gala story")
    if each(true, false) {
      tab.point_at(css("nav a", text: "News"), 20.0, 10.0)
    } else {
      tab.point_at(day(17), 60.0, 60.0)
      expect outlined(tab) == ["17"]
      tab.press("escape")
    }

    tab.pointer_up()
    post = post_of(team.wes, story)
    expect post.date == march(25) and post.stage is :ready
    expect team.wes.send(Server.history.of_post(story)) == entries
    expect tab.address() == "/" and tab.count(css("dialog[open]")) == 0
    expect not tab.screen().contains("Moved to")

    tab.drag(css(".name", text: "Gala story"), day(17))
    expect post_of(team.wes, story).date == march(17) and tab.is_visible("Moved to Wed, Mar 17.")
  })
}
