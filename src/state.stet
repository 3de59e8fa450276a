// What the server saves, and the rules that it follows. Rows are held in memory, and each change is
// synced to a log on disk before the reply is sent.
import server/members
import server/private_rows { Private }
import server/saved_state
import server/store
import ../share/marking
import ../share/procedure { Procedure }
import ./roles { Role }

// A form shows the message that follows each `where`.
pub type UserName = Text
  where not it.is_blank() and it.char_count() <= 100, "Enter a name of up to 100 characters."

pub type Title = Text
  where not it.is_blank() and it.char_count() <= 100, "Enter a name of up to 100 characters."

pub data Class { name: Title, instructor_id: Text, code: Text }
pub data ClassIndexes { instructor: store.Index<Text>, code: store.Index<Text> }

pub ClassIndexes is store.Indexes<Text, Class> {
  fn add_keys(edit self, _id: Text, class: Class) {
    @instructor.add(class.instructor_id)
    @code.add_unique(class.code)
  }
}

pub data Enrollment { joined: Moment }
pub data EnrollmentIndexes { apprentice: store.Index<Text> }

pub EnrollmentIndexes is store.Indexes<(Text, Text), Enrollment> {
  fn add_keys(edit self, key: (Text, Text), _enrollment: Enrollment) { @apprentice.add(key.1) }
}

pub type Briefing = Text where it.char_count() <= 2_000, "Keep the briefing to 2,000 characters."

pub data Job { class_id: Text, title: Title, briefing: Briefing }
pub data JobIndexes { class: store.Index<Text> }

pub JobIndexes is store.Indexes<Text, Job> {
  fn add_keys(edit self, _id: Text, job: Job) { @class.add(job.class_id) }
}

pub type State {
  // By user id. Show these to others, and not email addresses.
  pub names: store.Table<Text, UserName> = store.Table(),
  pub classes: store.Table<Text, Class, store.InMemory, ClassIndexes> = store.Table(),  // by id

  // By class and apprentice.
  pub enrollments: store.Table<(Text, Text), Enrollment, store.InMemory, EnrollmentIndexes> =
    store.Table(),

  pub jobs: store.Table<Text, Job, store.InMemory, JobIndexes> = store.Table(),  // by id

  // Each job's working copy, by the job's id. It belongs to the instructor.
  pub drafts: store.Table<Text, Private<Procedure>> = store.Table(),
}

pub State is store.Tables

pub const database = saved_state.Database<State>.new()

// Users sign in with an email address that they've shown is theirs. Their session is in a cookie.
pub const store_options: saved_state.Options = saved_state.Options {
  members: members.Options {
    token_transport: :cookie,
    names: :confirmed_emails,
    // So that an admin who leaves can be removed by another. Any admin can then demote or disable
    // the rest, so say that in your README.
    top_role: Role.admin.rank(),
  },
}

pub State is saved_state.Stored {
  keeps_members = true
  keeps_jobs = true
  staff_role = Role.instructor.rank()  // The lowest rank for an export that takes `Staff`.

  // This runs after every change, whichever mutation, job or sign-up made it. If a rule is broken,
  // nothing is saved.
  fn rules(before: State, after: State, edit tx: saved_state.Tx) {
    State { names, classes, enrollments, jobs, drafts } = after
    is_instructor = tx.role >= Role.instructor.rank()

    only_own_name = names.all_changes(before.names, (member_id, _, _) => member_id == tx.user_id)
    tx.guard_rule("only staff can set someone else's name", only_own_name or is_instructor)

    only_own_classes = classes.all_changes(before.classes, (_, old_class, new_class) => {
      is_instructor
        and (old_class?.instructor_id else tx.user_id) == tx.user_id
        and (new_class?.instructor_id else tx.user_id) == tx.user_id
    })

    kept_classes = tx.keeps_rule("only its instructor can make or change a class", only_own_classes)
    proved require kept_classes

    only_own_enrollment = enrollments.all_changes(before.enrollments, (key, _, enrollment) => {
      (class_id, apprentice_id) = key
      if enrollment is none { before.teaches(tx, class_id) } else { apprentice_id == tx.user_id }
    })

    kept_enrollments = tx.keeps_rule(
      "apprentices join a class themselves, and only its instructor removes them",
      only_own_enrollment,
    )
    proved require kept_enrollments

    only_own_jobs = jobs.all_changes(before.jobs, (_, old_job, new_job) => {
      if old_job is some(job) and not before.teaches(tx, job.class_id) { return false }
      if new_job is some(job) and not before.teaches(tx, job.class_id) { return false }
      true
    })

    only_own_drafts = drafts.all_changes(before.drafts, (job_id, _, _) => {
      before.teaches_job(tx, job_id) or after.teaches_job(tx, job_id)
    })

    kept_jobs = tx.keeps_rule(
      "only a class's instructor can make or change its jobs",
      only_own_jobs and only_own_drafts,
    )
    proved require kept_jobs
  }
}

fn State.teaches(self, tx: saved_state.Tx, class_id: Str) -> Bool {
  tx.role >= Role.instructor.rank() and @classes.get(class_id)?.instructor_id == tx.user_id
}

fn State.teaches_job(self, tx: saved_state.Tx, job_id: Str) -> Bool {
  @jobs.get(job_id) is some(job) and @teaches(tx, job.class_id)
}
