// An instructor's jobs. drafts.stet edits their steps.
import calls { Edit, Seen }
import server/backend { Tx, User }
import server/private_rows { Private }
import ../share/procedure { Procedure }
import ./access
import ./progress { Progress }
import ./sample
import ./state { Briefing, Job, State, Title }

pub data Details { title: Title, briefing: Briefing }

pub type Status = draft | open | closed

pub data JobSummary { key id: Text, title: Text, status: Status, passed_count: Int }

pub data JobHeading {
  id: Text,
  class_id: Text,
  class_name: Text,
  details: Details,
  status: Status,
  version: Int,
}

fn Details.new(job: Job) -> Details { Details { title: job.title, briefing: job.briefing } }

fn status(job: Job) -> Status {
  if job.version == 0 { :draft } else if job.is_open { :open } else { :closed }
}

export query list(user: User, db: State, class_id: Text) -> List<JobSummary> {
  roster = access.roster(db, user, class_id)
  access.class_jobs(db, user, class_id).map(((id, job)) => JobSummary {
    id,
    title: job.title,
    status: status(job),
    passed_count: roster.count(apprentice_id => {
      Progress(access.attempts_by(db, user, id, apprentice_id, job.version)).has_passed()
    }),
  })
}

export query heading(user: User, db: State, id: Text) -> JobHeading {
  job = access.taught_job(db, user, id)
  class_name = access.taught_class(db, user, job.class_id).name
  JobHeading {
    id,
    class_id: job.class_id,
    class_name,
    details: Details(job),
    status: status(job),
    version: job.version,
  }
}

export mutation add(
  user: User,
  edit db: State,
  edit tx: Tx,
  class_id: Text,
  details: Details,
) -> Text {
  add_job(user, edit db, edit tx, class_id, details, Procedure {})
}

export mutation add_sample(user: User, edit db: State, edit tx: Tx, class_id: Text) -> Text {
  details = Details { title: sample.title, briefing: sample.briefing }
  draft = sample.new_draft(edit tx)
  add_job(user, edit db, edit tx, class_id, details, draft)
}

// The copy is of the job's draft. It isn't published, and has no attempts.
export mutation copy_to(user: User, edit db: State, edit tx: Tx, id: Text, class_id: Text) -> Text {
  (details, draft) = (Details(access.taught_job(db, user, id)), access.draft(db, user, id))
  add_job(user, edit db, edit tx, class_id, details, draft)
}

fn add_job(
  user: User,
  edit db: State,
  edit tx: Tx,
  class_id: Str,
  details: Details,
  draft: Procedure,
) -> Text {
  _ = access.taught_class(db, user, class_id)
  id = tx.new_id()
  db.jobs.insert(id, Job { class_id, title: details.title, briefing: details.briefing })
  db.drafts.insert(id, Private(user.id, draft))
  id
}

export mutation describe(user: User, edit db: State, id: Text, change: Edit<Details>) -> Details {
  job = access.taught_job(db, user, id)
  details = change.over(Details(job))
  db.jobs.put(id, Job { ..job, title: details.title, briefing: details.briefing })
  details
}

// A job that was a draft when she last saw it may have been published and answered since.
export mutation delete(user: User, edit db: State, seen: Seen<JobHeading>) {
  id = seen.value.id
  seen.check_unchanged(heading(user, db, id))
  _ = db.attempts.remove_range(:under(id))
  _ = db.versions.remove_range(:under(id))
  db.drafts.remove(id)
  db.jobs.remove(id)
}
