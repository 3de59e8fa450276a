import calls { Edit, Seen }
import server/access_test { Customer }
import server/scenarios { TestClient, anonymous }
import server/two_worlds
import ./classes
import ./drafts { FalseStepWords }
import ./enrollment
import ./helpers/lessons {
  Lesson, answering, enrolled, jumper, open_job, pit_job, publish_draft, safe_order,
}
import ./helpers/users { enroll, instructor, invited, joined, signed_in }
import ./jobs
import ./main { play }
import ./people
import ./search { Phrase }

// This fails if a user can see or change what's another's, or use what's only for staff. It finds
// each export by itself.
test "each route keeps users apart" with scenarios {
  set_time_limit(5m)
  access_test.run(play, set_up_users, [
    :shared("/_calls/account/join"),
    :shared("/_calls/reset/*"),
    :shared_input("/_calls/enrollment/join", "code"),
  ])
}

// The next tests each play a scene twice, changing only a secret, and fail if any route then sends
// an outsider something different.
test "only staff can tell what a member's email address is" with scenarios {
  set_time_limit(5m)
  two_worlds.run(play, worlds => {
    (admin, (bo, _)) = (signed_in("admin"), invited("bo"))
    _ = worlds.secretly_either(
      owner: admin,
      outsiders: [bo, anonymous()],
      () => admin.post_call(Server.people.invite("Ann", "ann@example.com", :apprentice)),
      () => admin.post_call(Server.people.invite("Ann", "amy@example.com", :apprentice)),
    )
  })
}

test "an apprentice can't tell that a classmate has answered" with scenarios {
  set_time_limit(5m)
  two_worlds.run(play, worlds => {
    job = open_job()
    (ann, bo, answer) = (enrolled(job, "ann"), enrolled(job, "bo"), answering(job, safe_order))
    _ = worlds.secretly(owner: ann, outsiders: [bo], () => ann.post_call(answer))
    bo.send(answering(job, "Enter Stop"))
    try_searching(bo, ["landing", "e"])
  })
}

test "an apprentice can't tell who else has joined, or that a job is being drafted" with scenarios {
  set_time_limit(5m)
  is_about_joining = each(true, false)
  two_worlds.run(play, worlds => {
    job = open_job()
    (ines, ann, bo) = (job.teacher, joined("ann"), enrolled(job, "bo"))
    code = ines.send(Server.classes.detail(job.class_id)).code
    (owner, call) = if is_about_joining {
      (ann, Server.enrollment.join(code))
    } else {
      (copy ines, Server.jobs.add_sample(job.class_id))
    }

    _ = worlds.secretly(owner: owner, outsiders: [bo], () => owner.post_call(call))
    try_rewording(bo, job)
    try_searching(bo, ["relay"])
  })
}

// The next two tests let two_worlds submit answers of its own, which it makes by swapping one step
// in the scene's first. Some of those do break the secret reason: "Barricade" in this test, and
// "Stop Barricade" in the next. The tests hold because it never reads what those answers earned:
// - `submit` replies with no mark, which is what sending them checks.
// - It doesn't open those attempts, or search for the secret's words.
// - A worksheet explains only the latest attempt, and by the time that it reads one, it has sent a
//   harmless answer.
//
// The last two are just how two_worlds happens to work. So if either test fails while it's trying
// `submit`, first see whether the answer had earned the reason. privacy.stet proves the rule.
test "an apprentice can't tell what a reason says until they break it" with scenarios {
  set_time_limit(5m)
  two_worlds.run(play, worlds => {
    job = pit_job(instructor("ines"))
    ann = enrolled(job, "ann")
    _ = worlds.secretly_either(
      owner: job.teacher,
      outsiders: [ann],
      () => job.teacher.post_call(job.requiring("Stop", "Barricade", "One reason.")),
      () => job.teacher.post_call(job.requiring("Stop", "Barricade", "Another.")),
    )

    publish_draft(job)
    try_rewording(ann, job)
    for steps in ["Stop", "Enter", "Sweep Enter Stop Barricade Jumper"] {
      ann.send(answering(job, steps))
    }
  })
}

// If a step's own reason showed at all, it would mark that step as real.
test "an apprentice can't tell that a step has a reason until they break it" with scenarios {
  set_time_limit(5m)
  two_worlds.run(play, worlds => {
    job = pit_job(instructor("ines"))
    (ann, explaining) = (enrolled(job, "ann"), job.explaining("Enter", "It's a secret."))
    _ = worlds.secretly(
      owner: job.teacher,
      outsiders: [ann],
      () => job.teacher.post_call(explaining),
    )
    publish_draft(job)
    try_rewording(ann, job)
    for steps in ["Stop Sweep", "Sweep Enter Stop Barricade Jumper"] {
      ann.send(answering(job, steps))
    }
  })
}

// The last phrase is in the earned reasons too, so a count of the rest would give the secret away.
// A search looks in what every attempt has earned, and not just the latest. So unlike the two tests
// above, this one can't let two_worlds submit answers.
test "a search can't tell that there's a reason until the apprentice breaks it" with scenarios {
  set_time_limit(5m)
  is_a_steps_own = each(true, false)
  two_worlds.run(
    play,
    worlds => {
      job = pit_job(instructor("ines"))
      (ines, ann) = (job.teacher, enrolled(job, "ann"))
      _ = worlds.secretly(owner: ines, outsiders: [ann], () => if is_a_steps_own {
        ines.post_call(job.explaining("Enter", "A secret."))
      } else {
        ines.post_call(job.requiring("Stop", "Barricade", "A secret."))
      })

      publish_draft(job)
      try_rewording(ann, job)
      try_searching(ann, ["secret", "e"])
      ann.send(answering(job, "Sweep Enter Stop Barricade Jumper"))
      try_searching(ann, ["secret", "e"])
    },
    except: ["POST /_calls/practice/submit"],
  )
}

test "the shuffled list gives away neither the order nor which steps are false" with scenarios {
  set_time_limit(5m)
  is_about_order = each(true, false)
  two_worlds.run(
    play,
    worlds => {
      job = pit_job(instructor("ines"))
      (ines, ann) = (job.teacher, enrolled(job, "ann"))
      (one, other) = if is_about_order {
        (job.requiring("Stop", "Barricade"), job.requiring("Barricade", "Stop"))
      } else {
        (Server.drafts.add_steps(job.id, "Leave"), job.tempting("Leave", "Not yet."))
      }

      _ = worlds.secretly_either(
        owner: ines,
        outsiders: [ann],
        () => ines.post_call(one),
        () => ines.post_call(other),
      )
      publish_draft(job)
      try_rewording(ann, job)
      try_searching(ann, ["Leave", "Not yet", "Because"])
    },
    except: ["POST /_calls/practice/submit"],
  )  // Marking an answer is meant to tell.
}

// In one world Leave comes before Sweep, and in the other Wait does.
test "an apprentice can't tell which step a skipped requirement is about" with scenarios {
  set_time_limit(5m)
  two_worlds.run(
    play,
    worlds => {
      job = pit_job(instructor("ines"))
      (ines, ann) = (job.teacher, enrolled(job, "ann"))
      ines.send(Server.drafts.add_steps(job.id, "Leave\nWait"))
      (one, other) = (job.requiring("Leave", "Sweep"), job.requiring("Wait", "Sweep"))
      _ = worlds.secretly_either(
        owner: ines,
        outsiders: [ann],
        () => ines.post_call(one),
        () => ines.post_call(other),
      )
      publish_draft(job)
      try_rewording(ann, job)
      ann.send(answering(job, "Sweep Stop"))
    },
    except: ["POST /_calls/practice/submit"],
  )  // Another answer could tell.
}

// two_worlds can't make up these calls by itself.
fn try_rewording(outsider: TestClient, job: Lesson) {
  _ = outsider.post_call(job.rewording("Stop", "Go"))
  (stop, enter) = (job.step("Stop").id, job.step("Enter").id)
  _ = outsider.post_call(
    Server.drafts.reword_requirement(job.id, stop, enter, Edit.of("A guess.", "No."))
  )
  guess = FalseStepWords { text: "Jumper", reason: "A guess." }
  _ = outsider.post_call(job.rewording_jumper(guess, was: guess))
}

// Nor would it guess a secret's words.
fn try_searching(outsider: TestClient, phrases: [Phrase]) {
  for typed in phrases { _ = outsider.send(Server.search.jobs(typed)) }
}

// This names what an instructor may use, so that a route that's added later has to refuse her too.
const only_for_admins =
  "/_calls/people/* except /_calls/people/list /_calls/people/invite /_calls/people/withdraw"

// This is called for each of two users, on one server. It sends the calls that the test can't make
// up by itself.
fn set_up_users(name: Str) -> Customer {
  (user, signed_out, admin) = (joined(name), joined("old-{name}"), signed_in("admin"))
  expect signed_out.post("/_calls/sign_out", "").status() == 204
  ((clerk, _), (leaver, leaver_id)) =
    (invited("clerk-{name}", :instructor), invited("left-{name}", :instructor))
  job = pit_job(clerk, "{name}'s class")
  clerk.send(job.requiring("Stop", "Sweep", "{name}'s reason"))
  _ = clerk.send(job.explaining("Enter", "{name}'s need"))
  _ = clerk.send(job.rewording_jumper(FalseStepWords { ..jumper, reason: "{name}'s warning" }))
  clerk.send(Server.drafts.add_steps(job.id, "Wait"))
  clerk.send(job.requiring("Stop", "Wait"))
  clerk.send(job.requiring("Wait", "Barricade"))
  named: Seen<List<(Text, Text)>> = Seen.of([(job.step("Stop").id, job.step("Barricade").id)])
  clerk.send(Server.drafts.remove_step(job.id, Seen.of(job.step("Wait")), named))
  publish_draft(job)
  enroll(user, clerk, job.class_id)
  user.send(answering(job, "Sweep Stop"))
  _ = clerk.send(Server.classes.add("{name}'s empty class"))
  _ = leaver.send(Server.classes.add("{name}'s old class"))
  Customer {
    people: [user],
    staff: [copy clerk, copy admin],
    staff_only: [
      "/_calls/people/*", "/_calls/classes/*", "/_calls/jobs/*", "/_calls/drafts/*",
      "/_calls/publishing/*", "/_calls/results/*",
    ],
    refused: [(signed_out, "/_calls/account/me"), (clerk, only_for_admins)],
    leavers: [(leaver, admin.new_call(Server.people.set_disabled(leaver_id, true)))],
  }
}
