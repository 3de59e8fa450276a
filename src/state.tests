// These tests break each rule in `State.rules` on purpose. The mutations never do, so nothing else
// would notice if a rule were weakened or removed.
import ../share/procedure { Requirement, Step }

// Ines teaches a class that Ann is in. Olga is another instructor, and Bo another apprentice.
fn sample_state() -> State {
  var sample = State {}
  sample.classes.insert("class", class_of("ines"))
  sample.enrollments.insert(("class", "ann"), enrollment)
  sample.jobs.insert("job", job)
  sample.drafts.insert("job", Private("ines", Procedure {}))
  sample.versions.insert(("job", 1), Private("ines", two_steps("a", "b")))
  put_attempt(edit sample, "ann", 1, ["b", "a"], false)
  sample
}

fn two_steps(earlier: Str, later: Str, reason: Str = "Because.") -> Procedure {
  Procedure {
    steps: [Step { id: earlier, text: "One" }, Step { id: later, text: "Two" }],
    requirements: [Requirement { earlier, later, reason }],
  }
}

const job = Job { class_id: "class", title: "Pit check", briefing: "", version: 1, is_open: true }
const enrollment = Enrollment { joined: Moment.epoch() }

fn class_of(instructor_id: Str) -> Class {
  Class { name: "Year 1", instructor_id, code: instructor_id }
}

fn is_allowed(user_id: Str, before: State = sample_state(), make_edit: fn(edit State)) -> Bool {
  rule_broken(user_id, before: before, make_edit) is none
}

// An edit may break several rules. This names the first, so that a later one can't cover for it.
fn rule_broken(user_id: Str, before: State = sample_state(), make_edit: fn(edit State)) -> Text? {
  role: Role = if user_id is "ines" | "olga" { :instructor } else { :apprentice }
  var after = copy before, tx = saved_state.fake_tx(user_id, Moment.epoch(), role.rank())
  make_edit(edit after)
  saved_state.run_rules(before, after, edit tx)
  tx.broken_rule.map(rule => "{rule.text()}")
}

test "only staff can set someone else's name" {
  expect is_allowed(each("ann", "ines"), db => db.names.put("ann", "Ann"))
  expect not is_allowed("bo", db => db.names.put("ann", "Ann"))
}

test "only its instructor can make or change a class" {
  expect is_allowed("olga", db => db.classes.put("new", class_of("olga")))
  expect not is_allowed("ann", db => db.classes.put("new", class_of("ann")))
  expect not is_allowed("olga", db => db.classes.put("new", class_of("ann")))
  expect not is_allowed("olga", db => db.classes.put("class", class_of("olga")))
  expect rule_broken("olga", db => db.classes.remove("class"))
    == "only its instructor can make or change a class"
}

test "apprentices join a class themselves, and only its instructor removes them" {
  expect is_allowed("bo", db => db.enrollments.put(("class", "bo"), enrollment))
  expect not is_allowed(each("ann", "ines"), db => db.enrollments.put(("class", "bo"), enrollment))
  expect is_allowed("ines", db => db.enrollments.remove(("class", "ann")))
  expect not is_allowed(each("bo", "olga"), db => db.enrollments.remove(("class", "ann")))
}

test "only a class's instructor can make or change its jobs" {
  user = each("ines", "olga", "ann")
  expect is_allowed(user, db => db.jobs.put("new", Job { ..job, version: 0 })) == (user == "ines")
  expect is_allowed(user, db => db.jobs.remove("job")) == (user == "ines")
  expect is_allowed(user, db => db.drafts.remove("job")) == (user == "ines")
  expect is_allowed(user, db => put_version(edit db, 2, two_steps("b", "a"))) == (user == "ines")
  expect is_allowed(user, db => db.versions.put(("job", 2), Private(user, two_steps("b", "a"))))
    == (user == "ines")
}

fn put_version(edit db: State, number: Int, take published: Procedure) {
  db.versions.put(("job", number), Private("ines", published))
}

test "a draft or a version belongs to the instructor who saves it" {
  owner = each("ines", "ann")
  row = Private(owner, two_steps("a", "b"))
  expect is_allowed("ines", db => db.drafts.put("job", row)) == (owner == "ines")
  expect is_allowed("ines", db => db.versions.put(("job", each(1, 2)), row)) == (owner == "ines")
}

test "a job stays in its class, which isn't deleted while it has jobs" {
  var before = sample_state()
  before.classes.put("empty", Class { ..class_of("ines"), code: "another" })
  expect not is_allowed("ines", before: before, db => db.jobs.put("job", Job {
    ..job,
    class_id: "empty",
  }))

  expect not is_allowed("ines", before: before, db => db.classes.remove("class"))
  expect is_allowed("ines", before: before, db => db.classes.remove("empty"))
}

test "a job's version only ever moves on to the next" {
  var before = sample_state()
  for number in 2..=4 { put_version(edit before, number, two_steps("b", "a")) }
  before.jobs.put("job", Job { ..job, version: 2 })
  version = each(0..=4)
  expect is_allowed("ines", before: before, db => db.jobs.put("job", Job { ..job, version }))
    == (version is 2 | 3)
}

test "once a version is published, only its wording can change" {
  expect is_allowed("ines", db => put_version(edit db, 1, two_steps("a", "b", reason: "Why not?")))
  expect not is_allowed("ines", db => put_version(edit db, 1, two_steps("b", "a")))
  expect not is_allowed("ines", db => db.versions.remove(("job", 1)))
}

fn put_attempt(edit db: State, by: Str, number: Int, answer: List<Text>, is_passed: Bool) {
  db.attempts.put(("job", by, 1, number), Private(by, Attempt {
    answer,
    is_passed,
    made: Moment.epoch(),
  }))
}

test "an attempt never changes, and goes only when its job does" {
  user = each("ann", "ines")
  expect not is_allowed(user, db => put_attempt(edit db, "ann", 1, ["a", "b"], true))
  expect not is_allowed(user, db => db.attempts.remove(("job", "ann", 1, 1)))
}

test "apprentices answer in their own name, and only their class's open jobs" {
  expect is_allowed("ann", db => put_attempt(edit db, "ann", 2, ["a"], false))
  expect not is_allowed(each("bo", "ines"), db => put_attempt(edit db, "ann", 2, ["a"], false))
  expect not is_allowed("bo", db => put_attempt(edit db, "bo", 1, ["a"], false))

  var before = sample_state()
  before.jobs.put("job", each(Job { ..job, is_open: false }, Job { ..job, version: 2 }))
  expect not is_allowed("ann", before: before, db => put_attempt(edit db, "ann", 2, ["a"], false))
}

test "an attempt is marked as passed exactly when it passes" {
  mark = each(true, false)
  expect is_allowed("ann", db => put_attempt(edit db, "ann", 2, ["a", "b"], mark)) == mark
  expect is_allowed("ann", db => put_attempt(edit db, "ann", 2, ["b", "a"], mark)) != mark
}

test "a published job has its current version" {
  expect not is_allowed("ines", db => db.jobs.put("job", Job { ..job, version: 2 }))
  expect is_allowed("ines", db => {
    put_version(edit db, 2, two_steps("b", "a"))
    db.jobs.put("job", Job { ..job, version: 2 })
  })
}

test "an attempt is numbered in turn, whether or not it's the first to be saved" {
  var before = sample_state()
  if each(true, false) { before.attempts.remove(("job", "ann", 1, 1)) }
  (next, number) = (before.attempts.size() + 1, before.attempts.size() + each(1, 2))
  expect is_allowed("ann", before: before, db => put_attempt(edit db, "ann", number, ["a"], false))
    == (number == next)
}
