import test_tabs { css }
import server/scenarios { anonymous }
import ./account { signed_in }
import ./main { play }
import ./people { invited }
import ./planning

test "a lead lists news, which editors see and visitors don't" with scenarios, test_tabs {
  play(() => {
    tab = signed_in("lead").open_tab("/")
    tab.type("Headline", "New director")
    tab.click("Add news")
    (nia, _) = invited("Nia")
    expect nia.open_tab("/").texts(css("main li")) == ["New director"]
    expect nia.send(Server.news.add(Details { title: "Gala" })) fails e and e.kind is :forbidden
    expect anonymous().send(Server.planning.current()) fails e and e.kind is :signed_out
  })
}
