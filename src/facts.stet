// The saved data, as claims read it. None of this is compiled. It reads the tables for itself, and
// not through access.stet, so that one slip can't change both a claim and the code that it judges.
import server/backend { User }
import server/private_rows { Private }
import ../share/procedure { Procedure, Reason, Step }
import ../share/review { Review }
import ./earning
import ./roles { Role }
import ./state { Attempt, AttemptKey, State }

pub spec fn contents<T>(stored: Private<T>) -> T {
  stored.read(private_rows.read_as(stored.owner)) else never
}

pub spec fn draft(db: State, job_id: Str) -> Procedure? { contents(try db.drafts.row(job_id)) }

pub spec fn published(db: State, job_id: Str, number: Int) -> Procedure? {
  contents(try db.versions.row((job_id, number)))
}

// The rows that are saved under one apprentice and one version, oldest first.
pub spec fn attempt_rows(
  db: State,
  job_id: Str,
  apprentice_id: Str,
  number: Int,
) -> [(AttemptKey, Private<Attempt>)] {
  db.attempts.entries()
    .filter(((key, _)) => key.0 == job_id and key.1 == apprentice_id and key.2 == number)
}

// Those of them that are the apprentice's own.
pub spec fn attempts(db: State, job_id: Str, apprentice_id: Str, number: Int) -> [Attempt] {
  attempt_rows(db, job_id, apprentice_id, number).filter_map(((_, stored)) => {
    if stored.owner == apprentice_id { some(contents(stored)) } else { none }
  })
}

pub spec fn attempt_count(db: State, job_id: Str, apprentice_id: Str, number: Int) -> Int {
  db.attempts.count_in(:under((job_id, apprentice_id, number)))
}

// The keys of the user's attempts at any version of a job, oldest first.
pub spec fn oldest_keys(db: State, user: User, job_id: Str) -> [AttemptKey] {
  db.attempts.entries().map(row => row.0).filter(key => key.0 == job_id and key.1 == user.id)
}

// The same, newest first.
pub spec fn own_keys(db: State, user: User, job_id: Str) -> [AttemptKey] {
  claim every key in result {
    key.0 == job_id and key.1 == user.id and db.attempts.row(key) is not none
  }

  oldest_keys(db, user, job_id).reversed()
}

// Whether these are the steps of a job's current version, as they're shuffled for the user.
pub spec fn is_own_shuffle(db: State, user: User, job_id: Str, choices: [Step]) -> Bool {
  db.jobs.row(job_id) is some(job)
    and published(db, job_id, job.version) is some(procedure)
    and review.shuffled(procedure, user.id) returns _
    and identical(choices, review.shuffled(procedure, user.id))
}

// Whether this is the review of the user's own answer under that key, by the version that it
// answered.
pub spec fn is_own_review(db: State, user: User, key: AttemptKey, reviewed: Review) -> Bool {
  db.attempts.row(key) is some(stored)
    and stored.owner == user.id
    and published(db, key.0, key.2) is some(procedure)
    and reviewed.is_of(procedure, contents(stored).answer)
}

// Whether one of the user's own answers to a job's current version has earned this reason.
pub spec fn has_earned(db: State, user: User, job_id: Str, reason: Reason) -> Bool {
  db.jobs.row(job_id) is some(job)
    and published(db, job_id, job.version) is some(procedure)
    and any key: AttemptKey {
      key.0 == job_id
        and key.1 == user.id
        and key.2 == job.version
        and db.attempts.row(key) is some(stored)
        and stored.owner == user.id
        and earning.earns(procedure, contents(stored).answer, reason)
    }
}

pub spec fn enrollment_keys(db: State, class_id: Str) -> [(Text, Text)] {
  db.enrollments.entries().map(row => row.0).filter(key => key.0 == class_id)
}

// Each apprentice who is in the class now, with their answers to one version of a job.
pub spec fn class_answers(
  db: State,
  class_id: Str,
  job_id: Str,
  number: Int,
) -> [List<List<Text>>] {
  enrollment_keys(db, class_id).map(key => attempts(db, job_id, key.1, number).map(it => it.answer))
}

pub spec fn teaches(db: State, user: User, class_id: Str) -> Bool {
  user.role >= Role.instructor.rank() and db.classes.row(class_id)?.instructor_id == user.id
}

pub spec fn is_taught(db: State, user: User, job_id: Str) -> Bool {
  db.jobs.row(job_id) is some(job) and teaches(db, user, job.class_id)
}

pub spec fn is_assigned(db: State, user: User, job_id: Str) -> Bool {
  db.jobs.row(job_id) is some(job)
    and job.version > 0
    and db.enrollments.row((job.class_id, user.id)) is not none
}
