// Who may see and do what. Queries and mutations get their rows from these functions, and don't
// test the user themselves.
import calls
import server/backend { User }
import server/private_rows { Private }
import ../share/marking
import ../share/procedure { Procedure, Reason, Step }
import ../share/review { Review }
import ./earning
import ./facts { is_assigned, is_taught, teaches }
import ./roles { Role }
import ./state { Attempt, AttemptKey, Class, Job, State }

const no_such_job = "You have no such job. It may have been deleted."

// Returns none if the row is someone else's.
pub fn own<T>(user: User, stored: Private<T>) -> read T? {
  from stored

  claim if result is not none { stored.owner == user.id }

  stored.read(private_rows.read_as(user.id))
}

// ## Instructors

pub fn may_teach(user: User) -> Bool { user.role >= Role.instructor.rank() }

pub fn check_may_teach(user: User) {
  if not may_teach(user) { fail calls.forbidden("Only an instructor can do that.") }
}

pub fn taught_classes(db: State, user: User) -> List<(Text, Class)> {
  check_may_teach(user)
  db.classes.all_with_key(it => it.instructor, user.id).to_list()
}

// Anyone else is told that there's no such class.
pub fn taught_class(db: State, user: User, id: Str) -> Class {
  claim succeeds == teaches(db, user, id)
  claim if succeeds { identical(db.classes.row(id), some(result)) }

  check_may_teach(user)
  if db.classes.get(id) is some(class) and class.instructor_id == user.id { return class }
  fail calls.not_found("You have no such class. It may have been deleted.")
}

// The ids of a class's apprentices.
pub fn roster(db: State, user: User, class_id: Str) -> List<Text> {
  claim succeeds == teaches(db, user, class_id)
  claim if succeeds {
    result == facts.enrollment_keys(db, class_id).map(key => key.1)
  }

  _ = taught_class(db, user, class_id)
  keys = db.enrollments.all().under(class_id).keys()
  proof same_members_sorted(keys, facts.enrollment_keys(db, class_id), (a, b) => a < b)
  keys.map(key => key.1)
}

pub fn class_jobs(db: State, user: User, class_id: Str) -> List<(Text, Job)> {
  _ = taught_class(db, user, class_id)
  db.jobs.all_with_key(it => it.class, class_id).to_list()
}

pub fn taught_job(db: State, user: User, id: Str) -> Job {
  claim succeeds == is_taught(db, user, id)
  claim if succeeds { identical(db.jobs.row(id), some(result)) }

  check_may_teach(user)
  if db.jobs.get(id) is some(job) and db.classes.get(job.class_id)?.instructor_id == user.id {
    return job
  }

  fail calls.not_found(no_such_job)
}

// The user's job, if this apprentice is in its class.
pub fn job_with_apprentice(db: State, user: User, id: Str, apprentice_id: Str) -> Job {
  job = taught_job(db, user, id)
  if db.enrollments.has((job.class_id, apprentice_id)) { return job }
  fail calls.not_found("That apprentice isn't in this class.")
}

pub fn draft(db: State, user: User, job_id: Str) -> Procedure {
  claim succeeds == is_taught(db, user, job_id)
  claim if succeeds { identical(facts.draft(db, job_id), some(result)) }

  _ = taught_job(db, user, job_id)
  stored = db.drafts.get(job_id) else panic("a job is made with a draft")
  own(user, stored) else panic("a draft belongs to its job's instructor")
}

pub fn version(db: State, user: User, job_id: Str, number: Int) -> Procedure {
  claim succeeds == (is_taught(db, user, job_id) and db.versions.row((job_id, number)) is not none)
  claim if succeeds { identical(facts.published(db, job_id, number), some(result)) }

  _ = taught_job(db, user, job_id)
  stored =
    db.versions.get((job_id, number)) else fail calls.not_found("That hasn't been published.")
  own(user, stored) else panic("a version belongs to its job's instructor")
}

// One apprentice's attempts at one version of the user's job, oldest first.
pub fn attempts_by(
  db: State,
  user: User,
  job_id: Str,
  apprentice_id: Str,
  number: Int,
) -> List<Attempt> {
  claim succeeds == is_taught(db, user, job_id)
  claim if succeeds { result == facts.attempts(db, job_id, apprentice_id, number) }

  _ = taught_job(db, user, job_id)
  reader = private_rows.read_as(apprentice_id)
  attempt_rows(db, job_id, apprentice_id, number).filter_map(((_, stored)) => stored.read(reader))
}

fn attempt_rows(
  db: State,
  job_id: Str,
  apprentice_id: Str,
  number: Int,
) -> List<(AttemptKey, Private<Attempt>)> {
  claim identical(result, facts.attempt_rows(db, job_id, apprentice_id, number))

  rows = db.attempts.all().under((job_id, apprentice_id, number)).to_list()
  proof same_members_sorted(
    rows,
    facts.attempt_rows(db, job_id, apprentice_id, number),
    (a, b) => a.0 < b.0,
  )
  rows
}

// ## Apprentices

pub fn class_to_join(db: State, user: User, code: Str) -> (Text, Class) {
  (id, class) = db.classes.find(it => it.code, code)
    else fail calls.invalid("No class has that code. Check it with your instructor.", field: "code")
  if class.instructor_id == user.id { fail calls.invalid("You teach that class.", field: "code") }
  (id, class)
}

fn joined_class_ids(db: State, user: User) -> List<Text> {
  claim every id: Text {
    result.has(id) == (db.enrollments.row((id, user.id)) is not none)
  }

  db.enrollments.all_with_key(it => it.apprentice, user.id).keys().map(key => key.0)
}

pub fn joined_classes(db: State, user: User) -> List<(Text, Class)> {
  db.classes.get_all(joined_class_ids(db, user))
}

// A published job in one of the user's classes. Anyone else is told that there's no such job.
pub fn assigned_job(db: State, user: User, id: Str) -> Job {
  claim succeeds == is_assigned(db, user, id)
  claim if succeeds { identical(db.jobs.row(id), some(result)) }

  job = db.jobs.get(id) else fail calls.not_found(no_such_job)
  if job.version > 0 and db.enrollments.has((job.class_id, user.id)) { return job }
  fail calls.not_found(no_such_job)
}

// All such jobs in one class. Your jobs and Search both get theirs from here.
pub fn assigned_jobs(db: State, user: User, class_id: Str) -> List<(Text, Job)> {
  claim every (id, job) in result {
    is_assigned(db, user, id) and identical(db.jobs.row(id), some(job))
  }

  claim every id: Text {
    result.any(it => it.0 == id)
      == (is_assigned(db, user, id) and db.jobs.row(id)?.class_id == class_id)
  }

  if not db.enrollments.has((class_id, user.id)) { return [] }
  db.jobs.all_with_key(it => it.class, class_id).to_list().filter(((_, job)) => job.version > 0)
}

// The ids of those jobs, in all of the user's classes.
pub fn assigned_job_ids(db: State, user: User) -> List<Text> {
  claim every id: Text { result.has(id) == is_assigned(db, user, id) }
  claim result.strictly_sorted((a, b) => a < b)

  var ids = List<Text>()
  class_ids = joined_class_ids(db, user)
  for at, class_id in class_ids {
    invariant every id: Text {
      ids.has(id)
        == (db.jobs.row(id) is some(job) and job.version > 0 and class_ids[..at].has(job.class_id))
    }

    ids.append(assigned_jobs(db, user, class_id).map(it => it.0))
  }

  ids.sort()
  ids.dedup()
  ids
}

// The user's attempts at one version of a job, oldest first.
pub fn own_attempts(db: State, user: User, job_id: Str, number: Int) -> List<Attempt> {
  claim result == facts.attempts(db, job_id, user.id, number)

  attempt_rows(db, job_id, user.id, number).filter_map(((_, stored)) => own(user, stored))
}

// The keys of the user's attempts at any version of a job, newest first.
pub fn own_attempt_keys(db: State, user: User, job_id: Str) -> List<AttemptKey> {
  claim result == facts.own_keys(db, user, job_id)

  keys = db.attempts.all().under((job_id, user.id)).keys()
  proof same_members_sorted(keys, facts.oldest_keys(db, user, job_id), (a, b) => a < b)
  keys.reversed()
}

// ## What an apprentice gets from the answer key
// These four read a published version for an apprentice, and return only a part of it.

pub fn choices(db: State, user: User, job_id: Str) -> List<Step> {
  claim succeeds == is_assigned(db, user, job_id)
  claim if succeeds { facts.is_own_shuffle(db, user, job_id, result) }

  job = assigned_job(db, user, job_id)
  review.shuffled(answer_key(db, job_id, job.version), user.id)
}

pub fn passes(db: State, user: User, job_id: Str, answer: [Text]) -> Bool {
  claim succeeds == is_assigned(db, user, job_id)
  claim if succeeds {
    db.jobs.row(job_id) is some(job)
      and facts.published(db, job_id, job.version) is some(procedure)
      and result == marking.passes(procedure, answer)
  }

  job = assigned_job(db, user, job_id)
  marking.passes(answer_key(db, job_id, job.version), answer)
}

// The reasons that the user's reviews have shown them, at the job's current version.
pub fn earned_reasons(db: State, user: User, job_id: Str) -> List<Reason> {
  claim succeeds == is_assigned(db, user, job_id)
  claim if succeeds { result.strictly_sorted((a, b) => a < b) }
  claim if succeeds {
    every reason: Reason {
      result.has(reason) == facts.has_earned(db, user, job_id, reason)
    }
  }

  job = assigned_job(db, user, job_id)
  answers = own_attempts(db, user, job_id, job.version).map(it => it.answer)
  earning.reasons(answer_key(db, job_id, job.version), answers)
}

// Returns when the attempt was made, and how it did. This is the only way that an apprentice gets a
// reason for the first time.
pub fn own_review(db: State, user: User, key: AttemptKey) -> (Moment, Review) {
  claim succeeds == (db.attempts.row(key)?.owner == user.id)
  claim if succeeds { facts.is_own_review(db, user, key, result.1) }
  claim if succeeds {
    db.attempts.row(key) is some(stored) and facts.contents(stored).made == result.0
  }

  stored = db.attempts.get(key) else fail calls.not_found()
  attempt = own(user, stored) else fail calls.not_found()
  (attempt.made, review.review(answer_key(db, key.0, key.2), attempt.answer))
}

fn answer_key(db: State, job_id: Str, number: Int) -> Procedure {
  stored = db.versions.get((job_id, number)) else panic("a version lasts as long as its job")
  stored.read(private_rows.read_as(stored.owner)) else never
}
