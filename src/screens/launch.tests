// The owner's cases, in which a launch fits in one morning.
import test_tabs { css }
import server/scenarios
import ../office { add_news, at_the_office, choosing, edit_post, plan_launch }

with scenarios, test_tabs

test "posts that wait for each other aren't offered a move, and put their followers at risk" {
  at_the_office(team => {
    (launch, gala) = (plan_launch(team), add_news(team.lead, "Gala"))
    team.lead.send(choosing(team.lead, gala, launch.roundup))
    edit_post(team.wes, launch.story, typed => typed.mentions.push(gala))
    tab = team.wes.open_tab("/")
    for path in [Text("/desk"), "/posts/{launch.story}", "/posts/{launch.story}/edit"] {
      tab.visit(path)
      expect tab.count(css(".spoilers, .verdict.unsafe")) == 1
      expect tab.has_text(css(".caution"), "This post and “Roundup” each have to follow the other")
      expect tab.count(css(".spoilers button, .verdict button")) == 0
    }

    tab.visit("/")
    expect tab.texts(css(".post-chip"))[1] == "09:15 Thanks Ready, but at risk"
    tab.visit("/posts")
    expect tab.texts(css("tbody tr"))[1]
      == "Thanks Tue, Mar 2, 09:15 Tue, Mar 2, 09:01 Ready, but at risk Social Sam"
  })
}
