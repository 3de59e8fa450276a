// Publishing a draft gives the class a version of the job to answer. A version is kept for as long
// as its job, so an attempt can always be shown against the steps that it was marked by.
import calls { Seen }
import server/backend { User }
import server/private_rows { Private }
import ../share/marking
import ../share/procedure { Procedure }
import ./access
import ./facts
import ./state { Job, State }

// How a draft differs from what the class has.
pub type Difference = unpublished | nothing | wording | marking

export query difference(user: User, db: State, id: Text) -> Difference {
  // She's told that she has changed the wording only if some words differ.
  claim if succeeds and result == :wording {
    db.jobs.row(id) is some(job)
      and facts.draft(db, id) is some(draft)
      and facts.published(db, id, job.version) is some(current)
      and is_reworded(draft, current)
  }

  // She's told of every change, and may correct the version unless what passes has changed.
  claim if succeeds and db.jobs.row(id) is some(job) and job.version > 0 {
    facts.draft(db, id) is some(draft)
      and facts.published(db, id, job.version) is some(current)
      and match result {
        :unpublished => false
        :nothing => reads_alike(draft, current)
        :wording => marking.mark_alike(draft, current)
        :marking => not marking.mark_alike(draft, current)
      }
  }

  job = access.taught_job(db, user, id)
  if job.version == 0 { return :unpublished }
  compare(access.draft(db, user, id), access.version(db, user, id, job.version))
}

// An edit that's undone may leave a list in another order, which isn't a change.
fn compare(draft: Procedure, current: Procedure) -> Difference {
  if not marking.mark_alike(draft, current) { return :marking }
  is_same = have_same_items(draft.steps, current.steps)
    and have_same_items(draft.false_steps, current.false_steps)
    and have_same_items(draft.requirements, current.requirements)
  if is_same { :nothing } else { :wording }
}

fn have_same_items<T: Equal>(a: [T], b: [T]) -> Bool {
  a.all(item => b.has(item)) and b.all(item => a.has(item))
}

spec fn is_reworded(a: Procedure, b: Procedure) -> Bool {
  a.steps.any(x => b.steps.any(y => x.id == y.id and (x.text != y.text or x.reason != y.reason)))
    or a.false_steps.any(
      x => b.false_steps.any(y => x.id == y.id and (x.text != y.text or x.reason != y.reason))
    )
    or a.requirements.any(
      x => b.requirements.any(y => x.pair() == y.pair() and x.reason != y.reason)
    )
}

// This names no text or reason, so it also covers any words that a step or a requirement gains.
spec fn reads_alike(a: Procedure, b: Procedure) -> Bool { is_all_in(a, b) and is_all_in(b, a) }

spec fn is_all_in(part: Procedure, whole: Procedure) -> Bool {
  Procedure { steps, false_steps, requirements } = part
  steps.all(it => whole.steps.has(it))
    and false_steps.all(it => whole.false_steps.has(it))
    and requirements.all(it => whole.requirements.has(it))
}

// Whether the class now has every word of the draft that the job had.
spec fn is_delivered(before: State, after: State, id: Str) -> Bool {
  facts.draft(before, id) is some(draft)
    and after.jobs.row(id) is some(job)
    and facts.published(after, id, job.version) is some(current)
    and reads_alike(draft, current)
}

// Everyone starts a new version afresh. The first one opens the job.
// allow(mass-assignment): `seen` is only compared with the saved draft.
export mutation publish(user: User, edit db: State, id: Text, seen: Seen<Procedure>) {
  claim if succeeds { is_delivered(old db, db, id) }

  // Nobody has to start afresh unless what passes has changed, or some words have.
  claim if succeeds
      and (old db).jobs.row(id) is some(was)
      and was.version > 0
      and db.jobs.row(id)?.version != was.version {
    facts.draft(old db, id) is some(draft)
      and facts.published(old db, id, was.version) is some(current)
      and (not marking.mark_alike(draft, current) or is_reworded(draft, current))
  }

  (job, draft) = (access.taught_job(db, user, id), access.draft(db, user, id))
  seen.check_unchanged(draft)
  if draft.requirements.is_empty() {
    fail calls.invalid("Add a requirement first. Without one, every order would pass.")
  }

  if job.version > 0 and compare(draft, access.version(db, user, id, job.version)) == :nothing {
    return
  }

  version = job.version + 1
  db.versions.insert((id, version), Private(user.id, draft))
  db.jobs.put(id, Job { ..job, version, is_open: job.is_open or version == 1 })
}

// Corrects the current version's wording, which keeps everyone's marks.
// allow(mass-assignment): `seen` is only compared with the saved draft.
export mutation correct(user: User, edit db: State, id: Text, seen: Seen<Procedure>) {
  claim if succeeds { is_delivered(old db, db, id) }

  (job, draft) = (access.taught_job(db, user, id), access.draft(db, user, id))
  seen.check_unchanged(draft)
  if not marking.mark_alike(access.version(db, user, id, job.version), draft) {
    fail calls.invalid("More than the wording has changed, so this has to be a new version.")
  }

  db.versions.put((id, job.version), Private(user.id, draft))
}

// allow(mass-assignment): `seen` is only compared with the saved draft.
export mutation discard_changes(user: User, edit db: State, id: Text, seen: Seen<Procedure>) {
  job = access.taught_job(db, user, id)
  seen.check_unchanged(access.draft(db, user, id))
  db.drafts.put(id, Private(user.id, access.version(db, user, id, job.version)))
}

export mutation set_open(user: User, edit db: State, id: Text, is_open: Bool) {
  job = access.taught_job(db, user, id)
  if job.version == 0 { fail calls.invalid("This job hasn't been published yet.") }
  db.jobs.put(id, Job { ..job, is_open })
}
