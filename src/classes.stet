// An instructor's classes, and who is in them.
import calls { Edit }
import server/backend { Tx, User }
import ./access
import ./account
import ./codes
import ./progress { Progress }
import ./state { Class, State }

pub type Title = state.Title

pub data ClassSummary { key id: Text, name: Text, apprentice_count: Int, job_count: Int }

// The counts are for the current version of each job.
pub data Apprentice { key id: Text, name: Text, passed_count: Int, attempt_count: Int }

pub data ClassDetail {
  id: Text,
  name: Title,
  code: Text,
  published_count: Int,
  apprentices: List<Apprentice>,
}

export query list(user: User, db: State) -> List<ClassSummary> {
  access.taught_classes(db, user).map(((id, class)) => ClassSummary {
    id,
    name: class.name,
    apprentice_count: db.enrollments.count_under(id),
    job_count: access.class_jobs(db, user, id).size,
  })
}

export query detail(user: User, db: State, id: Text) -> ClassDetail {
  class = access.taught_class(db, user, id)
  published = access.class_jobs(db, user, id).filter(((_, job)) => job.version > 0)
  apprentices = access.roster(db, user, id).map(apprentice_id => {
    by_job = published.map(
      ((job_id, job)) => Progress(access.attempts_by(db, user, job_id, apprentice_id, job.version))
    )
    Apprentice {
      id: apprentice_id,
      name: account.name_of(db, apprentice_id),
      passed_count: by_job.count(it => it.has_passed()),
      attempt_count: by_job.sum(it => it.attempt_count),
    }
  })

  ClassDetail {
    id,
    name: class.name,
    code: codes.as_shown(class.code),
    published_count: published.size,
    apprentices,
  }
}

export mutation add(user: User, edit db: State, edit tx: Tx, name: Title) -> Text {
  access.check_may_teach(user)
  id = tx.new_id()
  db.classes.insert(id, Class { name, instructor_id: user.id, code: codes.new_class_code(edit tx) })
  id
}

export mutation rename(user: User, edit db: State, id: Text, name: Edit<Title>) -> Title {
  var class = access.taught_class(db, user, id)
  class.name = name.over(class.name)
  db.classes.put(id, class)
  class.name
}

// The old code stops working, and those who have joined stay.
export mutation change_code(user: User, edit db: State, edit tx: Tx, id: Text) {
  class = access.taught_class(db, user, id)
  db.classes.put(id, Class { ..class, code: codes.new_class_code(edit tx) })
}

export mutation remove_apprentice(user: User, edit db: State, id: Text, apprentice_id: Text) {
  _ = access.taught_class(db, user, id)
  db.enrollments.remove((id, apprentice_id))
}

export mutation delete(user: User, edit db: State, id: Text) {
  if not access.class_jobs(db, user, id).is_empty() {
    fail calls.invalid("This class still has jobs. Delete those first.")
  }

  _ = db.enrollments.remove_range(:under(id))
  db.classes.remove(id)
}
