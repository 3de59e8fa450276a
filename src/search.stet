// Searching an apprentice's jobs. It looks only in what they may already know, since even a match
// with no quote would let them spell out a reason that they haven't earned.
import server/backend { User }
import ./access
import ./matching { Quotes, Words }
import ./state { State }

pub type Phrase = Text where it.char_count() <= 100, "Search for up to 100 characters."

pub data Match { job_id: Text, quotes: Quotes }

export query jobs(user: User, db: State, typed: Phrase) -> List<Match> {
  access.assigned_job_ids(db, user).filter_map(job_id => {
    Match { job_id, quotes: try matching.find(known_words(db, user, job_id), typed) }
  })
}

fn known_words(db: State, user: User, id: Str) -> Words {
  job = access.assigned_job(db, user, id)
  Words {
    title: job.title,
    briefing: job.briefing,
    steps: access.choices(db, user, id),
    reasons: access.earned_reasons(db, user, id),
  }
}
