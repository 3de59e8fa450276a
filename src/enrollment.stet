// The classes that an apprentice is in, and the jobs that they set.
import server/backend { Tx, User }
import ./access
import ./account
import ./codes
import ./progress { Progress }
import ./state { Enrollment, Job, State }

// `is_changed` says that all of the apprentice's attempts were at earlier versions.
pub data AssignedJob {
  key id: Text,
  title: Text,
  is_open: Bool,
  is_changed: Bool,
  progress: Progress,
}

pub data JoinedClass { key id: Text, name: Text, instructor: Text, jobs: List<AssignedJob> }

export query classes(user: User, db: State) -> List<JoinedClass> {
  access.joined_classes(db, user).map(((id, class)) => JoinedClass {
    id,
    name: class.name,
    instructor: account.name_of(db, class.instructor_id),
    jobs: access.assigned_jobs(db, user, id)
      .map(((job_id, job)) => describe(db, user, job_id, job)),
  })
}

fn describe(db: State, user: User, id: Str, job: Job) -> AssignedJob {
  attempts = access.own_attempts(db, user, id, job.version)
  is_changed = attempts.is_empty() and db.attempts.count_under((id, user.id)) > 0
  AssignedJob {
    id,
    title: job.title,
    is_open: job.is_open,
    is_changed,
    progress: Progress(attempts),
  }
}

// Returns the class's name. Joining a second time changes nothing.
export mutation join(user: User, edit db: State, edit tx: Tx, code: Text) -> Text {
  (class_id, class) = access.class_to_join(db, user, codes.as_saved(code))
  key = (class_id, user.id)
  if not db.enrollments.has(key) { db.enrollments.insert(key, Enrollment { joined: tx.now }) }
  class.name
}
