// Dragging a post on the calendar.
import test_tabs { BoundingBox, BrowserTab, css }
import server/scenarios { wait }
import ../history
import ../office {
  Office, add_news, add_post, add_ready_post, announce, at, at_the_office, choosing, mailed, march,
  mark_ready, move_post, plan_launch, post_of, set_time, slot, standings, wait_until,
}
import ./calendar { posts_on }

with scenarios, test_tabs

const told_of_change = "That didn't go through, because this has changed since you saw it. Please check it and try again."

fn day(number: Int) -> Text { css("#day-2027-3-{number}") }

fn pick_up(tab: BrowserTab, title: Str) {
  tab.hover(css(".name", text: title))
  tab.pointer_down()
}

fn outlined(tab: BrowserTab) -> List<Text> { tab.texts(css(".day.target .day-number")) }

// ## What a drag shows, and what the drop does

test "an editor drags their own post, and sees what the drop would spoil" {
  set_time_limit(120s)
  at_the_office(team => {
    (gala, story) = announce(team, "Gala", march(10))
    teaser = add_ready_post(team.sam, "Teaser", march(12), [gala])
    tab = team.wes.open_tab("/")
    tab.drag(css(".name", text: "Teaser"), day(20))
    expect post_of(team.sam, teaser).date == march(12)

    pick_up(tab, "Gala story")
    tab.point_at(day(17), 60.0, 60.0)
    expect posts_on(tab, 12) == ["Teaser Not before Mar 18"]
    tab.pointer_up()
    expect post_of(team.wes, story).date == march(10)
    tab.click("Move it")
    expect posts_on(tab, 17) == ["Gala story Draft"] and tab.address() == "/"

    sams_tab = team.sam.open_tab("/")
    pick_up(sams_tab, "Teaser")
    sams_tab.point_at(day(18), 60.0, 60.0)
    expect sams_tab.count(css(".day.under-wraps")) == 17
    sams_tab.pointer_up()
    expect posts_on(sams_tab, 18) == ["Teaser Check again"]
  })
}

test "a dragged reveal keeps its time, and its followers keep theirs where that's safe" {
  set_time_limit(120s)
  at_the_office(team => {
    (grant, recap) = plan_launch(team)
    tab = team.wes.open_tab("/")
    tab.drag(css(".name", text: "Grant story"), day(4))
    expect tab.is_visible("Move “Grant story” to Thu, Mar 4, 09:00?")
    tab.click("Move it")
    ids = [grant.story, grant.thanks, grant.roundup, recap]
    expect ids.map(id => post_of(team.wes, id).slot())
      == [slot(4, "09:00"), slot(2, "09:15"), slot(2, "12:00"), slot(3)]
    expect standings(team) == [
      "Thanks withdrawn spoiler",
      "Roundup withdrawn spoiler",
      "Recap withdrawn spoiler",
      "Grant story ready",
    ]
    expect mailed(grant.since) == ["nia", "sam"]

    team.sam.open_tab("/desk").click("Move to Thu, Mar 4, 09:15")
    desk = team.nia.open_tab("/desk")
    desk.click("Move to Thu, Mar 4, 12:00")
    desk.click("Move to Thu, Mar 4, 09:01")
    expect ids.map(id => post_of(team.wes, id).slot())
      == [slot(4, "09:00"), slot(4, "09:15"), slot(4, "12:00"), slot(4, "09:01")]
    expect standings(team)
      == ["Grant story ready", "Recap withdrawn", "Thanks withdrawn", "Roundup withdrawn"]
  })
}

test "a slip's question reaches one step, and a post that's further on is only put at risk" {
  set_time_limit(120s)
  at_the_office(team => {
    ((_, recap), gala) = (plan_launch(team), add_news(team.lead, "Gala"))
    team.lead.send(choosing(team.lead, gala, recap))
    _ = add_ready_post(team.sam, "Hint", march(4), [gala])
    tab = team.wes.open_tab("/")
    tab.drag(css(".name", text: "Grant story"), day(8))
    expect tab.is_visible(
      "If you do, Sam's “Thanks”, Nia's “Roundup”, and Nia's “Recap” would give news away, and 3 ready marks would be withdrawn."
    )
    tab.click("Move it")
    expect posts_on(tab, 4) == ["Hint Ready, but at risk"]

    tab.click("Posts")
    tab.click("Filter by Status")
    tab.click("Ready")
    expect tab.texts(css("tbody a")) == ["Hint", "Grant story"]
  })
}

test "a slip isn't asked about again if another post is marked ready meanwhile" {
  set_time_limit(120s)
  at_the_office(team => {
    (grant, _) = plan_launch(team)
    tab = team.wes.open_tab("/")
    tab.drag(css(".name", text: "Grant story"), day(4))
    expect tab.has_text(css("dialog[open]"), "3 ready marks would be withdrawn")
    _ = add_ready_post(team.sam, "Photo", march(3), [grant.id])
    wait(3s)  // for the page to hear of it
    tab.click("Move it")
    expect tab.count(css("dialog[open]")) == 0
    expect standings(team) == [
      "Thanks withdrawn spoiler",
      "Roundup withdrawn spoiler",
      "Recap withdrawn spoiler",
      "Photo withdrawn spoiler",
      "Grant story ready",
    ]
    expect mailed(grant.since) == ["nia", "sam"]
  })
}

test "a reveal's day isn't shaded if it has a time, except for a post that's too early on it" {
  set_time_limit(120s)
  at_the_office(team => {
    (grant, _) = plan_launch(team)
    move_post(team.wes, grant.story, march(8))
    tab = team.nia.open_tab("/news")
    expect tab.attribute(css("article .under-wraps"), "style") == "width: 20%;"
    tab.visit("/?only={grant.id}")
    expect tab.count(css(".day.under-wraps")) == 7

    (title, shaded) = each(("Roundup", 7), ("Recap", 8))
    pick_up(tab, title)
    tab.point_at(day(9), 60.0, 60.0)
    expect tab.count(css(".in-hand")) == 1 and tab.count(css(".day.under-wraps")) == shaded
  })
}

// ## Where a post lands

// Wes's ready "Gala story" is on March 25, and he has scrolled a short window to its end.
fn gala_in_a_short_window(team: Office) -> (Text, BrowserTab) {
  (_, story) = announce(team, "Gala", march(25))
  mark_ready(team.wes, story)
  tab = team.wes.open_tab("/")
  tab.resize(1280, 500)
  tab.scroll_by(css("h1"), 0.0, 2000.0)
  (story, tab)
}

test "a post stays put if it's dropped on the navigation bar, or after Escape" {
  set_time_limit(120s)
  at_the_office(team => {
    (story, tab) = gala_in_a_short_window(team)
    entries = team.wes.send(Server.history.of_post(story))
    pick_up(tab, "Gala story")
    if each(true, false) {
      tab.point_at(css("nav a", text: "News"), 20.0, 10.0)
    } else {
      tab.point_at(day(17), 60.0, 60.0)
      expect outlined(tab) == ["17"]
      tab.press("escape")
    }

    tab.pointer_up()
    post = post_of(team.wes, story)
    expect post.date == march(25) and post.stage is :ready
    expect team.wes.send(Server.history.of_post(story)) == entries
    expect tab.address() == "/" and tab.count(css("dialog[open]")) == 0
    expect not tab.screen().contains("Moved to")

    tab.drag(css(".name", text: "Gala story"), day(17))
    expect post_of(team.wes, story).date == march(17) and tab.is_visible("Moved to Wed, Mar 17.")
  })
}

test "after Escape, letting go over the post doesn't open it, and the next click does" {
  set_time_limit(120s)
  at_the_office(team => {
    photo = add_post(team.sam, "Photo", march(9))
    tab = team.sam.open_tab("/")
    pick_up(tab, "Photo")
    tab.point_at(day(17), 60.0, 60.0)
    tab.press("escape")
    tab.point_at(css(".name", text: "Photo"), 10.0, 5.0)
    expect tab.count(css(".in-hand, .target")) == 0
    tab.pointer_up()
    expect tab.address() == "/"
    tab.click(css(".name", text: "Photo"))
    expect tab.address() == "/posts/{photo}"
  })
}

test "a finger drops a post on a day, and not on the day behind a phone's bottom bar" {
  set_time_limit(120s)
  at_the_office(team => {
    photo = add_post(team.sam, "Photo", march(2))
    for number in 3..=20 { _ = add_post(team.nia, "Issue", march(number)) }
    tab = team.sam.open_tab("/")
    tab.resize(390, 750)
    for (place, lands_on) in [(css("nav"), 2), (day(5), 5)] {
      tab.finger_down(css(".name", text: "Photo"), 10.0, 5.0)
      wait(1s)
      tab.finger_move(place, 150.0, 20.0)
      expect tab.count(css(".in-hand")) == 1
      tab.finger_up()
      expect post_of(team.sam, photo).date == march(lands_on) and tab.address() == "/"
    }
  })
}

test "a post with no date can't be dropped on a day that has passed, but can on next month's" {
  set_time_limit(120s)
  at_the_office(team => {
    (grant, _) = plan_launch(team)
    idea = add_post(team.sam, "Idea", none, [grant.id])
    wait_until(2, "08:00", jumps: 1)
    tab = team.sam.open_tab("/")
    tab.resize(1280, 1200)
    tab.drag(css(".tray .name", text: "Idea"), day(1))
    expect post_of(team.sam, idea).date is none

    tab.drag(css(".tray .name", text: "Idea"), css("#day-2027-4-2"))
    expect tab.is_visible("Moved to Fri, Apr 2.")
    tab.visit("/posts/{idea}")
    expect tab.texts(css(".history p")) == ["Sam scheduled it for Fri, Apr 2.", "Sam added it."]
  })
}

test "a post lands on the day that has been scrolled under it" {
  set_time_limit(120s)
  at_the_office(team => {
    photo = add_ready_post(team.sam, "Photo", march(9))
    tab = team.sam.open_tab("/")
    tab.resize(1280, 500)
    pick_up(tab, "Photo")
    box = tab.bounding_box(day(10))
    tab.point_at(day(10), box.width / 2.0, box.height / 2.0)
    expect outlined(tab) == ["10"]

    // The wheel is turned at the day's middle, where the mouse already is.
    tab.scroll_by(day(10), 0.0, box.height)
    expect outlined(tab) == ["17"]
    tab.pointer_up()
    expect post_of(team.sam, photo).date == march(17)
  })
}

// The bar at the top stays in the window's corner, so points in it are points in the window.
const top_bar = css(".shell > header")

fn covers(box: BoundingBox, x: F64, y: F64) -> Bool {
  box.x <= x < box.x + box.width and box.y <= y < box.y + box.height
}

// The number of the day that shows at a point of the window, if one does.
fn seen_at(tab: BrowserTab, x: F64, y: F64) -> List<Text> {
  bars = [tab.bounding_box(top_bar), tab.bounding_box(css("nav"))]
  if bars.any(bar => covers(bar, x, y)) { return [] }
  found = tab.bounding_boxes(css(".day")).find_where(box => covers(box, x, y)) else return []
  [tab.texts(css(".day-number"))[found]]
}

test "the day that's outlined, previewed and dropped on is the one that shows under the pointer" {
  set_time_limit(120s)
  at_the_office(team => {
    (gala, story) = announce(team, "Gala", march(1))
    for number in 2..=31 { _ = add_post(team.sam, "Teaser", march(number), [gala]) }
    (tab, (width, height)) = (team.wes.open_tab("/"), each((1280, 300), (390, 750)))
    tab.resize(width, height)

    // These zigzag down the window, over the bars, the margins and the days.
    for step in 0..12 {
      (x, y) = (F64(width * ((step * 5 + 6) % 12) / 12) + 10.0, F64(height * step / 12) + 20.0)
      tab.scroll_by(top_bar, 0.0, -2000.0)
      pick_up(tab, "Gala story")
      tab.scroll_by(top_bar, 0.0, 240.0)
      tab.point_at(top_bar, x, y)
      seen = seen_at(tab, x, y)
      expect outlined(tab) == seen

      // A reveal would spoil each teaser up to its day.
      spoiled = (seen.first()?.to_int() else 1) - 1
      expect tab.count(css(".day .spoiler")) == spoiled
      tab.pointer_up()
      expect tab.count(css("dialog[open]")) == min(spoiled, 1)
      if spoiled > 0 {
        expect tab.has_text(css("dialog[open]"), "Mar {seen[0]}?")
        tab.click("Cancel")
      }

      expect post_of(team.wes, story).date == march(1)
    }
  })
}

type Shift = wheel | narrower_window | others_posts | own_preview

test "a drag keeps up with whatever shifts the calendar under a pointer that stays still" {
  set_time_limit(120s)
  at_the_office(team => {
    (gala, story) = announce(team, "Gala", march(8))
    shift = Shift.all[each(0..Shift.all.size)]
    if shift is :own_preview {
      for _ in 0..2 { _ = add_post(team.sam, "Teaser", march(12), [gala]) }
    }

    // The pointer is at the very top of March 17, or at its middle, where the wheel is turned.
    tab = team.wes.open_tab("/")
    tab.resize(1280, 600)
    box = tab.bounding_box(day(17))
    (x, y) = (box.x + box.width / 2.0, box.y + if shift is :wheel { box.height / 2.0 } else { 2.0 })
    pick_up(tab, "Gala story")
    tab.point_at(top_bar, x, y)
    match shift {
      :wheel => tab.scroll_by(day(17), 0.0, 60.0)
      :narrower_window => tab.resize(900, 600)
      :others_posts => for _ in 0..2 { _ = add_post(team.sam, "Tip", march(2)) }
      :own_preview => {}
    }

    // The outline is looked at in several frames, since it mustn't flicker between two days.
    wait(if shift is :others_posts { 3s } else { 100ms })
    seen = seen_at(tab, x, y)
    expect seen.size == 1 and seen != ["17"]
    for _ in 0..6 {
      expect outlined(tab) == seen
      wait(17ms)
    }

    tab.pointer_up()
    expect ["{post_of(team.wes, story).date?.day else 0}"] == seen
  })
}

// ## When the post changes while it's held

test "a drag is stopped once if its post is made a reveal while it's held" {
  set_time_limit(120s)
  at_the_office(team => {
    (gala, issue) = (add_news(team.lead, "Gala"), add_ready_post(team.nia, "Issue", march(20)))
    tab = team.nia.open_tab("/")
    pick_up(tab, "Issue")
    tab.point_at(day(9), 60.0, 60.0)
    team.lead.send(choosing(team.lead, gala, issue))
    wait(3s)
    tab.pointer_up()
    expect post_of(team.nia, issue).date == march(20) and tab.is_visible(told_of_change)

    tab.drag(css(".name", text: "Issue"), day(9))
    expect post_of(team.nia, issue).date == march(9)
  })
}

type Meanwhile = gains_a_reveal | loses_its_reveal | swaps_its_reveal | is_retimed | others_change

test "a drag is stopped once exactly if the post, or what it reveals, isn't as it was picked up" {
  set_time_limit(120s)
  at_the_office(team => {
    Office { lead, nia, .. } = team
    (grant, gala) = (add_news(lead, "Grant"), add_news(lead, "Gala"))

    // It has the tick already, so losing the reveal changes nothing else about it.
    issue = add_post(nia, "Issue", march(20), [grant])
    lead.send(choosing(lead, grant, issue))
    tab = nia.open_tab("/")
    tab.set_frame_rate(10)
    pick_up(tab, "Issue")
    tab.point_at(day(24), 60.0, 60.0)
    change = Meanwhile.all[each(0..Meanwhile.all.size)]
    if change is :gains_a_reveal | :swaps_its_reveal { lead.send(choosing(lead, gala, issue)) }
    if change is :loses_its_reveal | :swaps_its_reveal { lead.send(choosing(lead, grant, none)) }
    if change is :is_retimed { set_time(nia, issue, at("10:00")) }
    if change is :others_change { _ = announce(team, "Roof", march(30)) }

    wait(3s)
    tab.pointer_up()
    is_stopped = change is not :others_change
    expect post_of(nia, issue).date == march(if is_stopped { 20 } else { 24 })
    expect tab.is_visible(told_of_change) == is_stopped

    tab.drag(css(".name", text: "Issue"), day(25))
    expect post_of(nia, issue).date == march(25)
  })
}
