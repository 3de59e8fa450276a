// What an instructor sees of her class's attempts at a job.
import calls
import server/backend { User }
import ../share/review { Review }
import ./access
import ./account
import ./facts
import ./practice { AttemptSummary }
import ./progress { Progress }
import ./state { State }
import ./tally { Answers, Tally }

pub data Standing { key id: Text, name: Text, progress: Progress }

// `safe_order_count` is how many different answers have passed.
pub data Results { version: Int, standings: List<Standing>, safe_order_count: Int, mistakes: Tally }

// The version is the current one, unless another is asked for. This is none until the job is
// published.
export query overview(user: User, db: State, id: Text, version: Int?) -> Results? {
  // The mistakes are those of everyone in the class, in all of their attempts at that version.
  claim if succeeds and result is some(found) {
    facts.is_taught(db, user, id)
      and db.jobs.row(id) is some(job)
      and found.version == (version else job.version)
      and facts.published(db, id, found.version) is some(published)
      and found.mistakes.is_of(published, facts.class_answers(db, job.class_id, id, found.version))
  }

  // Each apprentice in the class is listed once, with their own progress.
  claim if succeeds and result is some(found) and db.jobs.row(id) is some(job) {
    found.standings.map(it => it.id) == facts.enrollment_keys(db, job.class_id).map(key => key.1)
      and every it in found.standings {
        it.progress.is_of(facts.attempts(db, id, it.id, found.version))
      }
  }

  // She gets them for any version that she has published.
  claim if facts.is_taught(db, user, id)
      and db.jobs.row(id) is some(job)
      and job.version > 0
      and facts.published(db, id, version else job.version) is not none {
    succeeds and result is not none
  }

  job = access.taught_job(db, user, id)
  if job.version == 0 { return none }
  number = version else job.version
  published = access.version(db, user, id, number)

  var standings = List<Standing>(), class = List<Answers>(), safe_orders = Set<List<Text>>()
  for done, apprentice_id in access.roster(db, user, job.class_id) {
    invariant class == facts.class_answers(db, job.class_id, id, number)[..done]
    invariant standings.map(it => it.id)
      == facts.enrollment_keys(db, job.class_id).map(key => key.1)[..done]
    invariant every it in standings { it.progress.is_of(facts.attempts(db, id, it.id, number)) }

    attempts = access.attempts_by(db, user, id, apprentice_id, number)
    name = account.name_of(db, apprentice_id)
    standings.push(Standing { id: apprentice_id, name, progress: Progress(attempts) })
    class.push(attempts.map(attempt => attempt.answer))
    for attempt in attempts {
      if attempt.is_passed { _ = safe_orders.add(attempt.answer) }
    }
  }

  Results {
    version: number,
    standings,
    safe_order_count: safe_orders.size,
    mistakes: Tally(published, class),
  }
}

// `attempts` has the newest first.
pub data History { name: Text, attempts: List<AttemptSummary> }

export query history(user: User, db: State, id: Text, apprentice_id: Text) -> History {
  job = access.job_with_apprentice(db, user, id, apprentice_id)
  var attempts = List<AttemptSummary>()
  for version in 1..=job.version {
    published = access.version(db, user, id, version)
    for at, attempt in access.attempts_by(db, user, id, apprentice_id, version) {
      reviewed = review.review(published, attempt.answer)
      attempts.push(AttemptSummary(version, at + 1, attempt.made, reviewed))
    }
  }

  History { name: account.name_of(db, apprentice_id), attempts: attempts.reversed() }
}

export query review_of(
  user: User,
  db: State,
  id: Text,
  apprentice_id: Text,
  version: Int,
  number: Int,
) -> Review {
  _ = access.job_with_apprentice(db, user, id, apprentice_id)
  attempts = access.attempts_by(db, user, id, apprentice_id, version)
  if not (1 <= number <= attempts.size) { fail calls.not_found("There's no such attempt.") }
  review.review(access.version(db, user, id, version), attempts[number - 1].answer)
}
