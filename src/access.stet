// Who may see and do what. Queries and mutations get their rows from these functions, and don't
// test the user themselves.
import calls
import server/backend { User }
import server/private_rows { Private }
import ../share/procedure { Procedure }
import ./roles { Role }
import ./state { Class, Job, State }

const no_such_job = "You have no such job. It may have been deleted."

// Returns none if the row is someone else's.
pub fn own<T>(user: User, stored: Private<T>) -> read T? {
  from stored

  claim if result is not none { stored.owner == user.id }

  stored.read(private_rows.read_as(user.id))
}

// ## Instructors

pub fn may_teach(user: User) -> Bool { user.role >= Role.instructor.rank() }

pub fn check_may_teach(user: User) {
  if not may_teach(user) { fail calls.forbidden("Only an instructor can do that.") }
}

pub fn taught_classes(db: State, user: User) -> List<(Text, Class)> {
  check_may_teach(user)
  db.classes.all_with_key(it => it.instructor, user.id).to_list()
}

// Anyone else is told that there's no such class.
pub fn taught_class(db: State, user: User, id: Str) -> Class {
  check_may_teach(user)
  if db.classes.get(id) is some(class) and class.instructor_id == user.id { return class }
  fail calls.not_found("You have no such class. It may have been deleted.")
}

// The ids of a class's apprentices.
pub fn roster(db: State, user: User, class_id: Str) -> List<Text> {
  _ = taught_class(db, user, class_id)
  db.enrollments.all().under(class_id).keys().map(key => key.1)
}

pub fn class_jobs(db: State, user: User, class_id: Str) -> List<(Text, Job)> {
  _ = taught_class(db, user, class_id)
  db.jobs.all_with_key(it => it.class, class_id).to_list()
}

pub fn taught_job(db: State, user: User, id: Str) -> Job {
  check_may_teach(user)
  if db.jobs.get(id) is some(job) and db.classes.get(job.class_id)?.instructor_id == user.id {
    return job
  }

  fail calls.not_found(no_such_job)
}

pub fn draft(db: State, user: User, job_id: Str) -> Procedure {
  _ = taught_job(db, user, job_id)
  stored = db.drafts.get(job_id) else panic("a job is made with a draft")
  own(user, stored) else panic("a draft belongs to its job's instructor")
}

pub fn version(db: State, user: User, job_id: Str, number: Int) -> Procedure {
  _ = taught_job(db, user, job_id)
  stored =
    db.versions.get((job_id, number)) else fail calls.not_found("That hasn't been published.")
  own(user, stored) else panic("a version belongs to its job's instructor")
}

// ## Apprentices

pub fn class_to_join(db: State, user: User, code: Str) -> (Text, Class) {
  (id, class) = db.classes.find(it => it.code, code)
    else fail calls.invalid("No class has that code. Check it with your instructor.", field: "code")
  if class.instructor_id == user.id { fail calls.invalid("You teach that class.", field: "code") }
  (id, class)
}

pub fn joined_classes(db: State, user: User) -> List<(Text, Class)> {
  keys = db.enrollments.all_with_key(it => it.apprentice, user.id).keys()
  db.classes.get_all(keys.map(key => key.0))
}
