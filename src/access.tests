import server/access_test { Customer }
import server/scenarios { anonymous }
import server/two_worlds
import ./account { signed_in }
import ./main { play }
import ./people { invited }

// This fails if a user can see or change what's another's, or use what's only for staff. It finds
// each export by itself, so keep it when you replace the example. If the app is meant to share
// something, list that here.
test "each route keeps users apart" with scenarios {
  set_time_limit(5m)
  access_test.run(play, set_up_users, [
    :shared("/_calls/reset/*"), :shared("/_calls/evenings/list"), :shared("/_calls/board/*"),
  ])
}

// The test above lets a `:shared` route send anything. This one plays a scene twice, changing only
// a secret, and fails if any route then sends an outsider something different. Copy it for each
// thing that your app hides, such as a private title or a bid.
test "only the committee can tell what someone's email address is" with scenarios {
  set_time_limit(5m)
  two_worlds.run(play, worlds => {
    (chair, (bo, _)) = (signed_in("chair"), invited("bo"))
    _ = worlds.secretly_either(
      owner: chair,
      outsiders: [bo, anonymous()],
      () => chair.post_call(Server.people.invite("Ann", "ann@example.com", :observer)),
      () => chair.post_call(Server.people.invite("Ann", "amy@example.com", :observer)),
    )
  })
}

// List what a lower role may use after `except`, so that a route that's added later is refused too.
const only_for_chairs = """
  /_calls/people/* except /_calls/people/list /_calls/people/invite /_calls/people/withdraw
  /_calls/people/set_disabled /_calls/people/post
  """

// This is called for each of two users, on one server. If the test can't make an export work, it
// prints a line to add here, and a release waits for that.
fn set_up_users(name: Str) -> Customer {
  (user, signed_out, chair) = (invited(name).0, invited("old-{name}").0, signed_in("chair"))
  expect signed_out.post("/_calls/sign_out", "").status() == 204
  ((clerk, _), (leaver, leaver_id)) =
    (invited("clerk-{name}", :member), invited("left-{name}", :member))
  Customer {
    people: [user],
    staff: [copy chair, copy clerk],  // They may see every user's data.
    staff_only: [
      "/_calls/people/*", "/_calls/sites/*", "/_calls/decisions/*", "/_calls/reviews/*",
      "/_calls/reports/relay", "/_calls/viewings/*", "/_calls/evenings/plan",
      "/_calls/evenings/update", "/_calls/evenings/delete",
    ],
    refused: [(signed_out, "/_calls/account/my_name"), (clerk, only_for_chairs)],
    leavers: [(leaver, chair.new_call(Server.people.set_disabled(leaver_id, true)))],
  }
}
