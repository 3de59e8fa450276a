// The rules that every change to the saved data has to follow, whichever mutation, job or sign-up
// made it. Each is tested as the change is saved, and those that say `proved` are proved too.
part of state

pub State is saved_state.Stored {
  keeps_members = true
  keeps_jobs = true
  staff_role = Role.instructor.rank()  // The lowest rank for an export that takes `Staff`.

  fn rules(before: State, after: State, edit tx: saved_state.Tx) {
    // A new table won't compile until it's listed here, as a reminder to give it a rule.
    State { names, classes: _, enrollments: _, jobs: _, drafts: _, versions: _, attempts: _ } =
      after

    only_own_name = names.all_changes(before.names, (member_id, _, _) => member_id == tx.user_id)
    tx.guard_rule("only staff can set someone else's name", only_own_name or is_instructor(tx))

    kept_classes = tx.keeps_rule(
      "only its instructor can make or change a class",
      changes_own_classes(before, after, tx),
    )
    proved require kept_classes

    kept_enrollments = tx.keeps_rule(
      "apprentices join a class themselves, and only its instructor removes them",
      changes_own_enrollments(before, after, tx),
    )
    proved require kept_enrollments

    kept_jobs = tx.keeps_rule(
      "only a class's instructor can make or change its jobs",
      changes_own_jobs(before, after, tx),
    )
    proved require kept_jobs

    kept_owners = tx.keeps_rule(
      "a draft or a version belongs to the instructor who saves it",
      keeps_keys_private(before, after, tx),
    )
    proved require kept_owners

    kept_places = tx.keeps_rule(
      "a job stays in its class, which isn't deleted while it has jobs",
      keeps_jobs_in_their_classes(before, after),
    )
    proved require kept_places

    kept_current = tx.keeps_rule(
      "a job's version only ever moves on to the next",
      only_advances_versions(before, after),
    )
    proved require kept_current

    kept_versions = tx.keeps_rule(
      "once a version is published, only its wording can change",
      only_rewords_versions(before, after),
    )
    proved require kept_versions

    kept_attempts = tx.keeps_rule(
      "an attempt never changes, and goes only when its job does",
      keeps_attempts(before, after),
    )
    proved require kept_attempts

    kept_answering = tx.keeps_rule(
      "apprentices answer in their own name, and only their class's open jobs",
      adds_own_attempts(before, after, tx),
    )
    proved require kept_answering

    kept_marks = tx.keeps_rule(
      "an attempt is marked as passed exactly when it passes",
      marks_rightly(before, after),
    )
    proved require kept_marks
  }

  // These are true of the rows themselves, so a release also tests them on the rows that it finds.
  fn invariants(before: State, after: State, edit checks: saved_state.Checks) {
    State { jobs, versions, attempts, .. } = after
    has_versions = jobs.all_changes(before.jobs, (id, old_job, new_job) => {
      job = new_job else return true
      job.version <= 0 or job.version == old_job?.version or versions.has((id, job.version))
    })

    kept_has_versions = checks.keeps_rule("a published job has its current version", has_versions)
    proved require kept_has_versions

    // A start has no rows before, and the proof below needs it to walk them all.
    are_filed_rightly = if before.attempts.size() == 0 {
      after.has_attempts_filed_rightly()
    } else {
      attempts.all_changes(before.attempts, (key, _, new_row) => {
        after.is_filed_rightly(key, new_row else return true)
      })
    }

    kept_filing = checks.keeps_rule(
      "an attempt is its apprentice's, has its version, and is numbered in turn",
      are_filed_rightly,
    )
    proved require kept_filing

    proved require if before.is_valid()
        and has_versions
        and are_filed_rightly
        and checks.have_passed() {
      after.is_valid()
    }
  }
}

// What answering and reviewing take for granted.
pub spec fn State.is_valid(self) -> Bool {
  (every id: Text {
    if @jobs.row(id) is some(job) and job.version > 0 {
      @versions.row((id, job.version)) is not none
    }
  })
    and every key: AttemptKey {
      if @attempts.row(key) is some(stored) {
        stored.owner == key.1
          and @versions.row((key.0, key.2)) is not none
          and key.3 <= @attempts.count_in(:under((key.0, key.1, key.2)))
      }
    }
}

pub proof fn new_state_is_valid() { claim State {}.is_valid() }

fn State.is_filed_rightly(self, key: AttemptKey, stored: Private<Attempt>) -> Bool {
  (job_id, apprentice_id, version, number) = key
  stored.owner == apprentice_id
    and @versions.has((job_id, version))
    and number <= @attempts.count_under((job_id, apprentice_id, version))
}

fn State.has_attempts_filed_rightly(self) -> Bool {
  claim result == every key: AttemptKey {
    if @attempts.row(key) is some(stored) { @is_filed_rightly(key, stored) }
  }

  @attempts.all().to_list().all(((key, stored)) => @is_filed_rightly(key, stored))
}

fn changes_own_classes(before: State, after: State, tx: saved_state.Tx) -> Bool {
  after.classes.all_changes(before.classes, (_, old_class, new_class) => {
    is_instructor(tx)
      and (old_class?.instructor_id else tx.user_id) == tx.user_id
      and (new_class?.instructor_id else tx.user_id) == tx.user_id
  })
}

fn changes_own_enrollments(before: State, after: State, tx: saved_state.Tx) -> Bool {
  after.enrollments.all_changes(before.enrollments, (key, _, enrollment) => {
    (class_id, apprentice_id) = key
    if enrollment is none { before.teaches(tx, class_id) } else { apprentice_id == tx.user_id }
  })
}

fn changes_own_jobs(before: State, after: State, tx: saved_state.Tx) -> Bool {
  are_own_jobs = after.jobs.all_changes(before.jobs, (_, old_job, new_job) => {
    if old_job is some(job) and not before.teaches(tx, job.class_id) { return false }
    if new_job is some(job) and not before.teaches(tx, job.class_id) { return false }
    true
  })

  are_own_drafts = after.drafts.all_changes(before.drafts, (job_id, _, _) => {
    before.teaches_job(tx, job_id) or after.teaches_job(tx, job_id)
  })

  are_own_versions =
    after.versions.all_changes(before.versions, (key, _, _) => { before.teaches_job(tx, key.0) })

  are_own_jobs and are_own_drafts and are_own_versions
}

// Whoever owns a row can read it, so an answer key mustn't be saved in anyone else's name.
fn keeps_keys_private(before: State, after: State, tx: saved_state.Tx) -> Bool {
  after.drafts.all_new_values(before.drafts, row => row.owner, owner => owner == tx.user_id)
    and after.versions.all_new_values(
      before.versions,
      row => row.owner,
      owner => owner == tx.user_id,
    )
}

fn keeps_jobs_in_their_classes(before: State, after: State) -> Bool {
  stay = after.jobs.all_changes(before.jobs, (_, old_job, new_job) => {
    old_job is none or new_job is none or old_job?.class_id == new_job?.class_id
  })

  stay and after.classes.all_changes(before.classes, (id, _, new_class) => {
    new_class is not none or after.jobs.count_by(it => it.class, id) == 0
  })
}

fn only_advances_versions(before: State, after: State) -> Bool {
  after.jobs.all_changes(before.jobs, (_, old_job, new_job) => {
    job = new_job else return true
    was = old_job?.version else return job.version == 0
    job.version == was or (job.version > was and job.version - 1 == was)
  })
}

fn only_rewords_versions(before: State, after: State) -> Bool {
  after.versions.all_changes(before.versions, (key, old_row, new_row) => {
    published = old_row else return true
    reworded = new_row else return not after.jobs.has(key.0)
    marking.mark_alike(contents(published), contents(reworded))
  })
}

fn keeps_attempts(before: State, after: State) -> Bool {
  after.attempts.all_changes(before.attempts, (key, old_row, new_row) => {
    old_row is none or (new_row is none and not after.jobs.has(key.0))
  })
}

fn adds_own_attempts(before: State, after: State, tx: saved_state.Tx) -> Bool {
  after.attempts.all_changes(before.attempts, (key, _, new_row) => {
    stored = new_row else return true
    (job_id, apprentice_id, version, _) = key
    job = before.jobs.get(job_id) else return false
    apprentice_id == tx.user_id
      and stored.owner == tx.user_id
      and before.enrollments.has((job.class_id, apprentice_id))
      and job.is_open
      and job.version == version
  })
}

fn marks_rightly(before: State, after: State) -> Bool {
  after.attempts.all_changes(before.attempts, (key, _, new_row) => {
    stored = new_row else return true
    published = before.versions.get((key.0, key.2)) else return false
    contents(stored).is_passed == marking.passes(contents(published), contents(stored).answer)
  })
}

// The rules read everyone's rows. main.stet keeps any other code from calling this.
fn contents<T>(stored: Private<T>) -> read T {
  from stored

  stored.read(private_rows.read_as(stored.owner)) else never
}

fn is_instructor(tx: saved_state.Tx) -> Bool { tx.role >= Role.instructor.rank() }

fn State.teaches(self, tx: saved_state.Tx, class_id: Str) -> Bool {
  is_instructor(tx) and @classes.get(class_id)?.instructor_id == tx.user_id
}

fn State.teaches_job(self, tx: saved_state.Tx, job_id: Str) -> Bool {
  @jobs.get(job_id) is some(job) and @teaches(tx, job.class_id)
}
