// Searching an apprentice's jobs. It looks only in what they may already know, since even a match
// with no quote would let them spell out a reason that they haven't earned.
import server/backend { User }
import ../share/procedure { Reason }
import ./access
import ./appearance { looks_blank }
import ./earning
import ./facts
import ./matching { Quotes, Words }
import ./state { State }

pub type Phrase = Text where it.char_count() <= 100, "Search for up to 100 characters."

pub data Match { job_id: Text, quotes: Quotes }

// A phrase is blank if it has nothing to read.
pub type Findings = blank | found(List<Match>)

export query jobs(user: User, db: State, typed: Phrase) -> Findings {
  claim succeeds and (result is :blank) == looks_blank(typed)
  claim if succeeds and result is :found(listed) {
    identical(listed, find_all(known_jobs(db, user), typed))
  }

  // Each quote is a reason of its job's current version, which the user has earned, and it matches.
  claim if succeeds and result is :found(listed) {
    every it in listed {
      facts.is_assigned(db, user, it.job_id)
        and db.jobs.row(it.job_id) is some(job)
        and facts.published(db, it.job_id, job.version) is some(current)
        and every quote in it.quotes.shown {
          earning.has_reason(current, quote)
            and facts.has_earned(db, user, it.job_id, quote)
            and matching.matches(quote, typed)
        }
    }
  }

  if looks_blank(typed) { return :blank }
  :found(find_all(known_jobs(db, user), typed))
}

pub fn find_all(known: [(Text, Words)], typed: Str) -> List<Match> {
  claim every it in result {
    any (id, words) in known { id == it.job_id and matching.find(words, typed) == it.quotes }
  }

  claim every (id, words) in known {
    if matching.find(words, typed) returns some(quotes) { result.has(Match { job_id: id, quotes }) }
  }

  known.filter_map(((job_id, words)) => Match { job_id, quotes: try matching.find(words, typed) })
}

// Each of the user's jobs, by its id.
pub fn known_jobs(db: State, user: User) -> List<(Text, Words)> {
  claim succeeds and are_all_known(db, user, result)

  access.assigned_job_ids(db, user).map(id => (id, known_words(db, user, id)))
}

fn known_words(db: State, user: User, id: Str) -> Words {
  claim succeeds == facts.is_assigned(db, user, id)
  claim if succeeds { are_known(db, user, id, result) }

  job = access.assigned_job(db, user, id)
  Words {
    title: job.title,
    briefing: job.briefing,
    steps: access.choices(db, user, id),
    reasons: access.earned_reasons(db, user, id),
  }
}

// ## For proofs

pub spec fn are_all_known(db: State, user: User, known: [(Text, Words)]) -> Bool {
  ids = known.map(it => it.0)
  ids.strictly_sorted((a, b) => a < b)
    and (every id: Text { ids.has(id) == facts.is_assigned(db, user, id) })
    and every (id, words) in known { are_known(db, user, id, words) }
}

// This is all that a search looks in.
pub spec fn are_known(db: State, user: User, id: Str, words: Words) -> Bool {
  // A new field won't compile until it's accounted for here.
  Words { title, briefing, steps, reasons } = words
  db.jobs.row(id) is some(job)
    and (title, briefing) == (job.title, job.briefing)
    and facts.is_own_shuffle(db, user, id, steps)
    and reasons.strictly_sorted((a, b) => a < b)
    and every reason: Reason {
      reasons.has(reason) == facts.has_earned(db, user, id, reason)
    }
}
