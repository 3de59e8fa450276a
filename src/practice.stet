// An apprentice's side of a job: the steps to choose from, answering, and their own attempts.
import calls { Seen }
import server/backend { Tx, User }
import server/private_rows { Private }
import ../share/marking
import ../share/procedure { Step }
import ../share/review { Review }
import ./access
import ./facts
import ./state { Attempt, AttemptKey, State }

// This is far more than anyone needs. It keeps a script from flooding the class's results.
const max_attempts = 200

// Attempts are numbered from 1 in each version. A pass has no faults.
pub data AttemptSummary { version: Int, number: Int, made: Moment, fault_count: Int }

pub fn AttemptSummary.new(
  version: Int,
  number: Int,
  made: Moment,
  reviewed: Review,
) -> AttemptSummary {
  AttemptSummary { version, number, made, fault_count: reviewed.faults()?.count() else 0 }
}

pub spec fn AttemptSummary.is_of(self, db: State, key: AttemptKey) -> Bool {
  AttemptSummary { version, number, made, fault_count } = self
  (version, number) == (key.2, key.3)
    and db.attempts.row(key) is some(stored)
    and made == facts.contents(stored).made
    and facts.published(db, key.0, key.2) is some(procedure)
    and marking.faults(procedure, facts.contents(stored).answer) returns _
    and fault_count == marking.faults(procedure, facts.contents(stored).answer).count()
}

// `choices` is empty while the job is closed. `attempts` has the newest first, and `latest` says
// how that one did, if it was at this version.
pub data Worksheet {
  title: Text,
  briefing: Text,
  version: Int,
  is_open: Bool,
  choices: List<Step>,
  attempts: List<AttemptSummary>,
  latest: Review?,
}

// This is all that a worksheet holds.
pub spec fn Worksheet.is_for(self, db: State, user: User, id: Str) -> Bool {
  // A new field won't compile until it's accounted for here.
  Worksheet { title, briefing, version, is_open, choices, attempts, latest } = self
  keys = facts.own_keys(db, user, id)
  db.jobs.row(id) is some(job)
    and (title, briefing, version, is_open) == (job.title, job.briefing, job.version, job.is_open)
    and (if is_open { facts.is_own_shuffle(db, user, id, choices) } else { choices.is_empty() })
    and attempts.size == keys.size
    and (every at, key in keys { attempts[at].is_of(db, key) })
    and match keys.first_where(key => key.2 == version) {
      some(key) => latest is some(reviewed) and facts.is_own_review(db, user, key, reviewed)
      none => latest is none
    }
}

export query worksheet(user: User, db: State, id: Text) -> Worksheet {
  claim succeeds
    == (facts.is_assigned(db, user, id)
      and every key in facts.own_keys(db, user, id) { db.attempts.row(key)?.owner == user.id })

  claim if succeeds { result.is_for(db, user, id) }

  job = access.assigned_job(db, user, id)
  keys = access.own_attempt_keys(db, user, id)
  attempts = keys.map(key => own_summary(db, user, key))
  Worksheet {
    title: job.title,
    briefing: job.briefing,
    version: job.version,
    is_open: job.is_open,
    choices: if job.is_open { access.choices(db, user, id) } else { [] },
    attempts,
    latest: keys
      .first_where(key => key.2 == job.version)
      .map(key => access.own_review(db, user, key).1),
  }
}

fn own_summary(db: State, user: User, key: AttemptKey) -> AttemptSummary {
  claim succeeds == (db.attempts.row(key)?.owner == user.id)
  claim if succeeds { result.is_of(db, key) }

  (made, reviewed) = access.own_review(db, user, key)
  AttemptSummary(key.2, key.3, made, reviewed)
}

export query review_of(user: User, db: State, id: Text, version: Int, number: Int) -> Review {
  spec key = (id, user.id, version, number)
  claim succeeds == (facts.is_assigned(db, user, id) and db.attempts.row(key)?.owner == user.id)
  claim if succeeds { facts.is_own_review(db, user, key, result) }

  _ = access.assigned_job(db, user, id)
  access.own_review(db, user, (id, user.id, version, number)).1
}

// The page reads the mark from `worksheet`, so nobody learns one without an attempt being saved.
export mutation submit(
  user: User,
  edit db: State,
  edit tx: Tx,
  id: Text,
  version: Seen<Int>,
  answer: List<Text>,
) {
  claim succeeds == may_answer(old db, user, id, version.value, answer)

  // It's saved as it was sent, under the next number, and nothing else changes.
  spec key =
    (id, user.id, version.value, facts.attempt_count(old db, id, user.id, version.value) + 1)
  claim if succeeds {
    db.attempts.row(key) is some(stored)
      and stored.owner == user.id
      and facts.contents(stored).answer == answer
      and facts.contents(stored).made == tx.now
      and (old db).attempts.row(key) is none
      and db.attempts.differs_only_at((old db).attempts, key)
      and identical(db, State { ..old db, attempts: db.attempts })
      and tx.saves_nothing() == (old tx).saves_nothing()
  }

  // It's marked by the version that it answered.
  claim if succeeds {
    db.attempts.row(key) is some(stored)
      and facts.published(old db, id, version.value) is some(procedure)
      and facts.contents(stored).is_passed == marking.passes(procedure, answer)
  }

  job = access.assigned_job(db, user, id)
  if not job.is_open { fail calls.forbidden("Your instructor has closed this job.") }
  version.check_unchanged(
    job.version,
    message: "Your instructor has changed this job. Look over the steps, and try again.",
  )
  check_is_an_answer(access.choices(db, user, id), answer)

  number = db.attempts.count_under((id, user.id, job.version)) + 1
  if number > max_attempts {
    fail calls.forbidden(
      "You've used all {max_attempts} attempts at this job. Talk it over with your instructor."
    )
  }

  attempt = Attempt { answer, is_passed: access.passes(db, user, id, answer), made: tx.now }
  db.attempts.insert((id, user.id, job.version, number), Private(user.id, attempt))
}

spec fn may_answer(db: State, user: User, id: Str, version: Int, answer: [Text]) -> Bool {
  facts.is_assigned(db, user, id)
    and db.jobs.row(id) is some(job)
    and job.is_open
    and job.version == version
    and facts.published(db, id, version) is some(procedure)
    and answer.size > 0
    and answer.all_distinct(chosen => chosen)
    and (every chosen in answer {
      procedure.steps.any(step => step.id == chosen)
        or procedure.false_steps.any(step => step.id == chosen)
    })
    and facts.attempt_count(db, id, user.id, version) < 200
}

fn check_is_an_answer(choices: [Step], answer: [Text]) {
  claim succeeds
    == (answer.size > 0
      and answer.all_distinct(id => id)
      and every id in answer { choices.any(step => step.id == id) })

  if answer.is_empty() { fail calls.invalid("Choose at least one step.") }
  for at, id in answer {
    if answer[..at].has(id) or not choices.any(step => step.id == id) {
      fail calls.invalid("An answer can have only this job's steps, and each of them only once.")
    }
  }
}

// So a valid answer is never lost to a panic, and `submit`'s claims cover every call.
pub fn submit_never_panics(
  user: User,
  edit db: State,
  edit tx: Tx,
  id: Text,
  version: Seen<Int>,
  answer: List<Text>,
) {
  proved require db.is_valid()
  claim never panics

  submit(user, edit db, edit tx, id, version, answer)
}
