// Searching an apprentice's jobs. It looks only in what they may already know, since even a match
// with no quote would let them spell out a reason that they haven't earned.
import server/backend { User }
import ./access
import ./appearance
import ./matching { Quotes, Words }
import ./state { State }

pub type Phrase = Text where it.char_count() <= 100, "Search for up to 100 characters."

pub data Match { job_id: Text, quotes: Quotes }

// A phrase is blank if there's nothing in it that can be seen.
pub type Findings = blank | found(List<Match>)

export query jobs(user: User, db: State, typed: Phrase) -> Findings {
  if appearance.as_read(typed).is_empty() { return :blank }
  matches = access.assigned_job_ids(db, user).filter_map(job_id => {
    Match { job_id, quotes: try matching.find(known_words(db, user, job_id), typed) }
  })

  :found(matches)
}

fn known_words(db: State, user: User, id: Str) -> Words {
  job = access.assigned_job(db, user, id)
  Words {
    title: job.title,
    briefing: job.briefing,
    steps: access.choices(db, user, id),
    reasons: access.earned_reasons(db, user, id),
  }
}
