import test_tabs { css }
import server/scenarios { wait }
import ../busy_month { busy_month }
import ../main { play }

test "every post is listed by date, with its earliest safe date" with scenarios, test_tabs {
  play(() => {
    tab = busy_month().nia.open_tab("/posts")
    rows = tab.texts(css("tbody tr"))
    expect rows.size == 13
    expect rows[1] == "Volunteer bulletin Thu, Mar 4 Any day Ready Newsletter Nia"
    expect rows[3]
      == "March issue: who's playing this summer Thu, Mar 11 Wed, Mar 17 Spoiler Newsletter Nia Summer festival lineup"
    expect rows[10] == "Members' letter Thu, Mar 25 Thu, Mar 25 Draft Newsletter Nia"
    expect rows[12] == "Behind the scenes in the store No date Any day No date Social Sam"

    tab.click("Include published")
    expect tab.count(css("tbody tr")) == 14
    tab.type("Search", "amara")
    wait(1s)
    expect tab.texts(css("tbody a")) == ["Welcome, Amara!", "Meet Amara Okafor"]
  })
}
