import test_tabs { css, in_row }
import server/scenarios { becomes_true, wait }
import ../busy_month { busy_month }
import ../main { play }
import ../office { at_the_office }

with scenarios, test_tabs

test "after a slip, each editor sees just their own posts that would give news away" {
  play(() => {
    team = busy_month()
    (sam, nia, wes) =
      (team.sam.open_tab("/desk"), team.nia.open_tab("/desk"), team.wes.open_tab("/desk"))
    expect sam.texts(css(".spoilers a")) == ["Welcome, Amara!", "First look at the new menu"]
    expect sam.texts(css(".spoilers p.muted")) == [
      "Wed, Mar 10 · Earliest safe date: Wed, Mar 17",
      "Mon, Mar 22 · Earliest safe date: None yet",
    ]
    expect nia.texts(css(".spoilers p.danger"))
      == ["Wes reveals “Amara Okafor is our new director” on Tue, Mar 16."]
    expect wes.is_visible("None of your posts would give news away.")
    expect [sam, nia, wes].map(tab => tab.texts(css("nav .badge")).join("")) == ["2", "1", ""]
    sam.click("Calendar")
    expect sam.has_text(css(".spoiler-alert"), "2 of your posts would give news away.")
    expect sam.texts(css("#day-2027-3-12 .state")) == ["Ready, but at risk"]
  })
}

test "moving a reveal out of the way warns its editor, and then lands on the next one's desk" {
  play(() => {
    team = busy_month()
    (sam, nia) = (team.sam.open_tab("/desk"), team.nia.open_tab("/desk"))
    nia.click("Move to Wed, Mar 17")
    expect nia.is_visible(
      "If you do, Sam's “Lineup carousel” would give news away, and 1 ready mark would be withdrawn."
    )
    nia.click("Cancel")
    expect nia.count(css(".spoilers a")) == 1
    for label in ["Move to Wed, Mar 17", "Move it"] { nia.click(label) }
    expect nia.texts(css(".safe_again a")) == ["March issue: who's playing this summer"]

    expect becomes_true(15s, () => sam.count(css(".spoilers a")) == 3)
    sam.click("Move to Thu, Mar 18")
    sam.click(in_row("Lineup carousel", "Mark ready"))
    expect sam.texts(css(".upcoming .row", showing: "Lineup")) == ["Lineup carousel Ready"]
  })
}

test "posts fall due, and a lead sees everyone's trouble" {
  play(() => {
    team = busy_month()
    wait(72h)
    expect team.nia.open_tab("/desk").texts(css(".due a")) == ["Volunteer bulletin"]
    tab = team.lead.open_tab("/desk")
    expect tab.texts(css(".unplanned a")) == ["The café is reopening"]
    expect tab.texts(css(".in-trouble .badge")) == ["Overdue", "Spoiler", "Spoiler", "Spoiler"]
  })
}

test "an empty desk says so" {
  at_the_office(team => {
    expect team.sam.open_tab("/desk").is_visible("You have no posts coming up.")
  })
}
