// A realistic month at a small museum, for looking at the screens. README.md shows how.
import calls { Edit }
import ./account
import ./news
import ./office {
  Office, add_news, add_post, add_ready_post, choosing, edit_post, march, mark_published,
  mark_ready, move_post, open_office,
}

pub fn busy_month() -> Office {
  team = open_office()
  Office { lead, nia, wes, sam } = team
  _ = lead.send(Server.account.rename(Edit.of("Lead", "Lena")))
  director = lead.send(Server.news.add(news.Details {
    title: "Amara Okafor is our new director",
    notes: "She starts on May 3. Her current board hasn't been told yet, so no hints and no photos.",
  }))

  (festival, grant) =
    (add_news(lead, "Summer festival lineup"), add_news(lead, "$250,000 grant for the roof"))
  (hours, cafe) =
    (add_news(lead, "Late opening on Thursdays"), add_news(lead, "The café is reopening"))

  profile = add_ready_post(wes, "Meet Amara Okafor", march(9))
  issue = add_post(nia, "March issue: who's playing this summer", march(11))
  video = add_post(sam, "Video: thank you from the rooftop", march(24))
  notice = add_ready_post(wes, "Open late every Thursday", march(1))
  for (news_id, post_id) in [
    (director, profile),
    (festival, issue),
    (grant, video),
    (hours, notice),
  ] {
    lead.send(choosing(lead, news_id, post_id))
  }

  mark_published(wes, notice)
  edit_post(nia, issue, typed => { typed.mentions = [director, hours] })
  mark_ready(nia, issue)
  _ = add_ready_post(sam, "Five things to see after dark", march(3), [hours])
  _ = add_ready_post(nia, "Volunteer bulletin", march(4))
  _ = add_ready_post(sam, "Welcome, Amara!", march(10), [director])
  _ = add_ready_post(sam, "Lineup carousel", march(12), [festival])
  _ = add_post(wes, "Festival tickets and times", march(18), [festival])
  _ = add_ready_post(sam, "Ask the director anything", march(19), [director])
  _ = add_post(sam, "First look at the new menu", march(22), [cafe])
  _ = add_post(nia, "Members' letter", march(25), [director, grant, festival])
  _ = add_post(wes, "How we'll mend the roof", march(30), [grant])
  _ = add_post(sam, "Behind the scenes in the store", none)

  // The announcement slips by a week.
  move_post(wes, profile, march(16))
  team
}
