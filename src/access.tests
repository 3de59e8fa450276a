import calls { Edit }
import server/access_test { Customer }
import server/scenarios { anonymous }
import server/two_worlds
import ./account { joined, signed_in }
import ./classes { enroll }
import ./drafts { FalseStepWords, pit_job }
import ./main { play }
import ./people { invited }
import ./practice { answering }
import ./publishing { publish_draft }

// This fails if a user can see or change what's another's, or use what's only for staff. It finds
// each export by itself.
test "each route keeps users apart" with scenarios {
  set_time_limit(5m)
  access_test.run(play, set_up_users, [
    :shared("/_calls/account/join"),
    :shared("/_calls/reset/*"),
    :shared_input("/_calls/enrollment/join", "code"),
  ])
}

// This plays a scene twice, changing only a secret, and fails if any route then sends an outsider
// something different.
test "only staff can tell what a member's email address is" with scenarios {
  set_time_limit(5m)
  two_worlds.run(play, worlds => {
    (admin, (bo, _)) = (signed_in("admin"), invited("bo"))
    _ = worlds.secretly_either(
      owner: admin,
      outsiders: [bo, anonymous()],
      () => admin.post_call(Server.people.invite("Ann", "ann@example.com", :apprentice)),
      () => admin.post_call(Server.people.invite("Ann", "amy@example.com", :apprentice)),
    )
  })
}

// List what a lower role may use after `except`, so that a route that's added later is refused too.
const only_for_admins = """
  /_calls/people/* except /_calls/people/list /_calls/people/invite /_calls/people/withdraw
  /_calls/people/set_disabled
  """

// This is called for each of two users, on one server. If the test can't make an export work, it
// prints a line to add here, and a release waits for that.
fn set_up_users(name: Str) -> Customer {
  (user, signed_out, admin) = (joined(name), joined("old-{name}"), signed_in("admin"))
  expect signed_out.post("/_calls/sign_out", "").status() == 204
  ((clerk, _), (leaver, leaver_id)) =
    (invited("clerk-{name}", :instructor), invited("left-{name}", :instructor))
  job = pit_job(clerk, "{name}'s class")
  clerk.send(job.requiring("Stop", "Sweep", "{name}'s reason"))
  was = FalseStepWords { text: "Jumper", reason: "It lets the car move." }
  change = Edit.of(was, FalseStepWords { ..was, reason: "{name}'s warning" })
  _ = clerk.send(Server.drafts.reword_false_step(job.id, job.step("Jumper").id, change))
  publish_draft(job)
  enroll(user, clerk, job.class_id)
  user.send(answering(job, "Sweep Stop"))
  _ = clerk.send(Server.classes.add("{name}'s empty class"))
  _ = leaver.send(Server.classes.add("{name}'s old class"))
  Customer {
    people: [user],
    staff: [copy clerk, copy admin],
    staff_only: [
      "/_calls/people/*", "/_calls/classes/*", "/_calls/jobs/*", "/_calls/drafts/*",
      "/_calls/publishing/*", "/_calls/results/*",
    ],
    refused: [(signed_out, "/_calls/account/me"), (clerk, only_for_admins)],
    leavers: [(leaver, admin.new_call(Server.people.set_disabled(leaver_id, true)))],
  }
}
