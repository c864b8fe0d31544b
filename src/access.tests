import calls { Edit }
import server/access_test { Customer }
import server/scenarios { TestClient, anonymous }
import server/two_worlds
import ./account { signed_in }
import ./main { play }
import ./marks
import ./office {
  add_news, add_post, at, copy_post, edit_post, editor, march, mark_published, mark_ready, seen,
}
import ./people { invited }
import ./posts
import ./time_zone

// This fails if an editor can use what's only for leads, or a visitor what's only for the team. It
// finds each export by itself. What the whole team is meant to share is listed here.
test "each route keeps users apart" with scenarios {
  set_time_limit(5m)
  access_test.run(play, set_up_users, [
    :shared("/_calls/reset/*"),
    :shared("/_calls/planning/current"),
    :shared("/_calls/news/details"),
    :shared("/_calls/posts/details"),
    :shared("/_calls/history/of_post"),
    :shared_input("POST /_calls/account/change_password", "new_password"),  // It may be any text.
    :shared_input("POST /_calls/posts/add", "mentions"),
    :shared_input("POST /_calls/posts/update", "mentions"),
    :shared_input("POST /_calls/posts/copy_to", "id"),  // Anyone's post may be copied.
  ])
}

// The test above lets a `:shared` route send anything. This one plays a scene twice, changing only
// a secret, and fails if any route then sends an outsider something different.
test "only a lead can tell what an editor's email address is" with scenarios {
  set_time_limit(5m)
  two_worlds.run(play, worlds => {
    (lead, bo) = (signed_in("lead"), editor("bo", :social))
    _ = worlds.secretly_either(
      owner: lead,
      outsiders: [bo, anonymous()],
      () => lead.post_call(Server.people.invite("Ann", "ann@example.com", :editor)),
      () => lead.post_call(Server.people.invite("Ann", "amy@example.com", :editor)),
    )

    setting_zone = Server.time_zone.set(Edit<Text?>.of("UTC", "Asia/Tokyo"))
    expect bo.send(setting_zone) fails e and e.kind is :forbidden
    expect anonymous().send(setting_zone) fails e and e.kind is :signed_out

    // The test can't make up a time, so this makes the calls that take one.
    typed = posts.Details { title: "Tip", date: march(2), time: at("09:00") }
    id = bo.send(Server.posts.add(:social, typed))
    shown = seen(bo, id)
    for outsider in [anonymous(), bo] {
      _ = outsider.post_call(Server.posts.add(:social, typed))
      _ = outsider.post_call(Server.posts.update(id, Edit.of(typed, typed)))
      _ = outsider.post_call(Server.posts.move(shown, march(3), at("09:15")))
    }
  })
}

// This is called for each of two users, on one server.
fn set_up_users(name: Str) -> Customer {
  (user, (signed_out, _)) = (editor(name, :newsletter), invited("old-{name}"))
  (lead, (leaver, leaver_id)) = (signed_in("lead"), invited("left-{name}", :lead))
  expect signed_out.post("/_calls/sign_out", "").status() == 204
  work_on_posts(user, name, add_news(lead, "Gala"))
  Customer {
    people: [user],
    staff: [copy lead],
    staff_only: [
      "/_calls/people/*",
      "/_calls/posts/hand_over",
      "/_calls/time_zone/*",
      "/_calls/news/* except /_calls/news/details",
    ],
    refused: [(signed_out, "/_calls/planning/current")],
    leavers: [(leaver, lead.new_call(Server.people.set_disabled(leaver_id, true)))],
  }
}

// The test can't make up a call that has to match a saved post, so this shows it one of each.
fn work_on_posts(user: TestClient, name: Str, news_id: Str) {
  (issue, spare) =
    (add_post(user, "Issue for {name}", none), add_post(user, "Spare for {name}", none))
  user.send(Server.posts.move(seen(user, issue), march(1), at("00:00")))
  mark_ready(user, issue)
  mark_published(user, issue)
  user.send(Server.marks.back_to_draft(seen(user, issue)))
  edit_post(user, spare, typed => typed.mentions.push(news_id))
  _ = copy_post(user, spare)
  user.send(Server.posts.delete(seen(user, spare)))
}
