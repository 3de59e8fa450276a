// The classes that an apprentice is in, and the jobs that they set.
import server/backend { Tx, User }
import ./access
import ./account
import ./codes
import ./facts
import ./progress { Progress }
import ./state { Enrollment, Job, State }

// `is_changed` says that all of the apprentice's attempts were at earlier versions.
pub data AssignedJob {
  key id: Text,
  title: Text,
  is_open: Bool,
  is_changed: Bool,
  progress: Progress,
}

pub data JoinedClass { key id: Text, name: Text, instructor: Text, jobs: List<AssignedJob> }

export query classes(user: User, db: State) -> List<JoinedClass> {
  // Each job has been published to a class that the user is in, and its progress is their own.
  claim if succeeds {
    every class in result {
      every it in class.jobs {
        facts.is_assigned(db, user, it.id)
          and db.jobs.row(it.id) is some(job)
          and it.progress.is_of(facts.attempts(db, it.id, user.id, job.version))
      }
    }
  }

  access.joined_classes(db, user).map(((id, class)) => JoinedClass {
    id,
    name: class.name,
    instructor: account.name_of(db, class.instructor_id),
    jobs: access.assigned_jobs(db, user, id)
      .map(((job_id, job)) => describe(db, user, job_id, job)),
  })
}

fn describe(db: State, user: User, id: Str, job: Job) -> AssignedJob {
  claim result.id == id and result.progress.is_of(facts.attempts(db, id, user.id, job.version))

  attempts = access.own_attempts(db, user, id, job.version)
  is_changed = attempts.is_empty() and db.attempts.count_under((id, user.id)) > 0
  AssignedJob {
    id,
    title: job.title,
    is_open: job.is_open,
    is_changed,
    progress: Progress(attempts),
  }
}

// Returns the class's name. Joining a second time changes nothing.
export mutation join(user: User, edit db: State, edit tx: Tx, code: Text) -> Text {
  // Nobody gets into a class without its code.
  claim every key: (Text, Text) {
    if db.enrollments.row(key) is not none and (old db).enrollments.row(key) is none {
      key.1 == user.id and db.classes.row(key.0)?.code == codes.as_saved(code)
    }
  }

  (class_id, class) = access.class_to_join(db, user, codes.as_saved(code))
  key = (class_id, user.id)
  if not db.enrollments.has(key) { db.enrollments.insert(key, Enrollment { joined: tx.now }) }
  class.name
}
