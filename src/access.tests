import server/access_test { Customer }
import server/scenarios { anonymous }
import server/two_worlds
import ./account { signed_in }
import ./main { play }
import ./office { add_post, editor, march }
import ./people { invited }

// This fails if an editor can use what's only for leads, or a visitor what's only for the team. It
// finds each export by itself. What the whole team is meant to share is listed here.
test "each route keeps users apart" with scenarios {
  set_time_limit(5m)
  access_test.run(play, set_up_users, [
    :shared("/_calls/reset/*"),
    :shared("/_calls/planning/current"),
    :shared("/_calls/news/details"),
    :shared("/_calls/posts/details"),
  ])
}

// The test above lets a `:shared` route send anything. This one plays a scene twice, changing only
// a secret, and fails if any route then sends an outsider something different.
test "only a lead can tell what an editor's email address is" with scenarios {
  set_time_limit(5m)
  two_worlds.run(play, worlds => {
    (lead, (bo, _)) = (signed_in("lead"), invited("bo"))
    _ = worlds.secretly_either(
      owner: lead,
      outsiders: [bo, anonymous()],
      () => lead.post_call(Server.people.invite("Ann", "ann@example.com", :editor)),
      () => lead.post_call(Server.people.invite("Ann", "amy@example.com", :editor)),
    )
  })
}

// This is called for each of two users, on one server.
fn set_up_users(name: Str) -> Customer {
  (user, (signed_out, _)) = (editor(name, :newsletter), invited("old-{name}"))
  (lead, (leaver, leaver_id)) = (signed_in("lead"), invited("left-{name}", :lead))
  expect signed_out.post("/_calls/sign_out", "").status() == 204
  _ = add_post(user, "Issue for {name}", march(1))
  Customer {
    people: [user],
    staff: [copy lead],
    staff_only: [
      "/_calls/people/*",
      "/_calls/time_zone/*",
      "/_calls/news/* except /_calls/news/details",
    ],
    refused: [(signed_out, "/_calls/planning/current")],
    leavers: [(leaver, lead.new_call(Server.people.set_disabled(leaver_id, true)))],
  }
}
