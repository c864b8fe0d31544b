// The example in README.md, with the words that it quotes.
import test_tabs { BrowserTab, css }
import server/scenarios { checkpoint, wait }
import ../account { mails_to, signed_in }
import ../main { play }
import ../people { invited }

with scenarios, test_tabs

fn begin_post(tab: BrowserTab, title: Str, date: Str) {
  for label in ["Calendar", "New post"] { tab.click(label) }
  tab.type("Title", title)
  tab.type("Date", date)
}

test "the README's example runs as it's shown" {
  play(() => {
    (sam, lead) = (invited("Sam").0.open_tab("/"), signed_in("lead").open_tab("/team"))
    for label in ["Lead edits Website", "Sam edits Social"] { lead.click(label) }
    begin_post(lead, "Grant story", "2030-03-04")
    for label in ["Save post", "News", "Add news"] { lead.click(label) }
    lead.type("Headline", "Grant")
    for label in ["Save news", "Find a post", css("[role=option]"), "Make it the reveal"] {
      lead.click(label)
    }

    wait(15s)  // for Sam's page to hear of it
    begin_post(sam, "Thanks", "2030-03-05")
    for label in ["Grant", "Save post"] { sam.click(label) }
    expect sam.is_visible("Safe on Tue, Mar 5, 2030")
    sam.click("Mark ready")

    since = checkpoint()
    for label in ["Posts", "Grant story", "Edit"] { lead.click(label) }
    lead.type("Date", "2030-03-11")
    expect lead.is_visible("1 other post would give news away")
    lead.click("Save post")

    wait(15s)
    [mail] = mails_to("Sam", since) else panic("not one mail")
    expect mail.contains("Hold your post: it would give news away")
    sam.click(css("nav a", showing: "My desk"))
    expect sam.texts(css(".spoilers h2, .spoilers p")) == [
      "Would give news away",
      "Thanks Spoiler Ready mark withdrawn",
      "Tue, Mar 5, 2030 · Earliest safe date: Tue, Mar 12, 2030",
      "Lead reveals “Grant” on Mon, Mar 11, 2030.",
    ]
    for label in ["Move to Tue, Mar 12, 2030", "Mark ready"] { sam.click(label) }
    expect sam.texts(css(".upcoming .row")) == ["Thanks Ready"]
  })
}
