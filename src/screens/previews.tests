import test_tabs { css }
import server/scenarios { wait }
import ../office {
  add_post, add_ready_post, announce, at_the_office, edit_post, march, mark_published, mark_ready,
  post_of, seen,
}
import ../marks

test "each way to put off a reveal says what will follow exactly when the server will allow it"
    with scenarios, test_tabs {
  set_time_limit(120s)
  at_the_office(team => {
    ((gala, story), (grant, _)) =
      (announce(team, "Gala", march(1)), announce(team, "Grant", march(10)))
    is_too_late = each(false, true)
    teaser = add_ready_post(team.sam, "Teaser", march(if is_too_late { 2 } else { 3 }), [gala])
    _ = add_post(team.nia, "Spring issue", march(15))

    // Sam's teaser may go out before Wes takes back his story, which then has to wait for the
    // grant.
    mark_ready(team.wes, story)
    mark_published(team.wes, story)
    wait(24h)
    if is_too_late { mark_published(team.sam, teaser) }
    team.wes.send(Server.marks.back_to_draft(seen(team.wes, story)))
    edit_post(team.wes, story, typed => typed.mentions.push(grant))
    expect post_of(team.sam, teaser).stage.is_cleared()

    (wes, lead) = (team.wes.open_tab("/posts/{story}"), team.lead.open_tab("/news/{gala}"))
    (tab, promise, button) = match each(0..4) {
      0 => {
        wes.click("Edit")
        wes.type("Date", "2027-03-11")
        (wes, "sees theirs on their desk", "Save post")
      }
      1 => {
        wes.click("Move to Thu, Mar 11")
        (wes, "If you do,", "Move it")
      }
      2 => {
        lead.type("Find a post", "spring")
        lead.click(css("[role=option]"))
        (lead, "sees theirs on their desk", "Make it the reveal")
      }
      else => {
        if lead.is_visible("Clear the reveal") { lead.click("Clear the reveal") }
        (lead, "will be unsafe", "Clear it")
      }
    }

    expect tab.screen().contains(promise) == not is_too_late
    if tab.is_visible(button) { tab.click(button) }
    expect post_of(team.sam, teaser).stage == if is_too_late { :published } else { :withdrawn }
  })
}
