// What the server saves. Rows are held in memory, and each change is synced to a log on disk before
// the reply is sent. rules.stet has the rules that every change has to follow.
part rules

import server/members
import server/private_rows { Private }
import server/saved_state
import server/store
import ../share/marking
import ../share/procedure { Procedure }
import ./roles { Role }

// A form shows the message that follows each `where`.
pub type UserName = Text
  where not it.is_blank() and it.char_count() <= 100, "Enter a name of up to 100 characters."

pub type Title = Text
  where not it.is_blank() and it.char_count() <= 100, "Enter a name of up to 100 characters."

pub data Class { name: Title, instructor_id: Text, code: Text }
pub data ClassIndexes { instructor: store.Index<Text>, code: store.Index<Text> }

pub ClassIndexes is store.Indexes<Text, Class> {
  fn add_keys(edit self, _id: Text, class: Class) {
    @instructor.add(class.instructor_id)
    @code.add_unique(class.code)
  }
}

pub data Enrollment { joined: Moment }
pub data EnrollmentIndexes { apprentice: store.Index<Text> }

pub EnrollmentIndexes is store.Indexes<(Text, Text), Enrollment> {
  fn add_keys(edit self, key: (Text, Text), _enrollment: Enrollment) { @apprentice.add(key.1) }
}

pub type Briefing = Text where it.char_count() <= 2_000, "Keep the briefing to 2,000 characters."

// `version` is the one that the class has, or 0 until the job is published.
pub data Job {
  class_id: Text,
  title: Title,
  briefing: Briefing,
  version: Int = 0,
  is_open: Bool = false,
}

pub data JobIndexes { class: store.Index<Text> }

pub JobIndexes is store.Indexes<Text, Job> {
  fn add_keys(edit self, _id: Text, job: Job) { @class.add(job.class_id) }
}

// `answer` has the ids of the chosen steps, in the apprentice's order.
pub data Attempt { answer: List<Text>, is_passed: Bool, made: Moment }

// The job, the apprentice, the version, and the attempt's number in that version.
pub type AttemptKey = (Text, Text, Int, Int)

pub type State {
  // By user id. Show these to others, and not email addresses.
  pub names: store.Table<Text, UserName> = store.Table(),
  pub classes: store.Table<Text, Class, store.InMemory, ClassIndexes> = store.Table(),  // by id

  // By class and apprentice.
  pub enrollments: store.Table<(Text, Text), Enrollment, store.InMemory, EnrollmentIndexes> =
    store.Table(),

  pub jobs: store.Table<Text, Job, store.InMemory, JobIndexes> = store.Table(),  // by id

  // Each job's working copy, by the job's id. It belongs to the instructor.
  pub drafts: store.Table<Text, Private<Procedure>> = store.Table(),

  // What has been published, by job and version. These belong to the instructor too.
  pub versions: store.Table<(Text, Int), Private<Procedure>> = store.Table(),

  // Each belongs to the apprentice who made it.
  pub attempts: store.Table<AttemptKey, Private<Attempt>> = store.Table(),
}

pub State is store.Tables

pub const database = saved_state.Database<State>.new()

// Users sign in with an email address that they've shown is theirs. Their session is in a cookie.
pub const store_options: saved_state.Options = saved_state.Options {
  members: members.Options {
    token_transport: :cookie,
    names: :confirmed_emails,
    // Admins can demote or disable each other, so that one who leaves can be removed.
    top_role: Role.admin.rank(),
  },
}
