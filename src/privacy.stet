// Proves that what an apprentice is sent doesn't depend on anything that they haven't earned. Each
// proof makes one call on two copies of the saved data, and shows that the replies are the same, or
// the refusals are. Nothing calls this code.
import calls { Seen }
import server/backend { Tx, User }
import ../share/procedure { Procedure, Reason }
import ../share/review { Review }
import ./earning
import ./facts { contents, is_assigned }
import ./matching { Words }
import ./practice { AttemptSummary, Worksheet }
import ./search { Phrase }
import ./state { AttemptKey, State }

// What an apprentice may know of a job: whether it's set for them, and if it is, its heading, which
// steps it has, their own attempts, and what each of those earned. The copies may differ in all the
// rest, such as classmates and their attempts, drafts, other jobs, the order, which steps are
// false, and every reason that's unearned.
spec fn job_looks_alike(a: State, b: State, user: User, job_id: Str) -> Bool {
  is_assigned(a, user, job_id) == is_assigned(b, user, job_id)
    and if is_assigned(a, user, job_id) {
      identical(a.jobs.row(job_id), b.jobs.row(job_id))
        and (every key: AttemptKey {
          if key.0 == job_id and key.1 == user.id { attempt_looks_alike(a, b, key) }
        })
        and a.jobs.row(job_id) is some(job)
        and facts.published(a, job_id, job.version) is some(in_a)
        and facts.published(b, job_id, job.version) is some(in_b)
        and review.have_same_steps(in_a, in_b)
    }
}

spec fn attempt_looks_alike(a: State, b: State, key: AttemptKey) -> Bool {
  identical(a.attempts.row(key), b.attempts.row(key))
    and if a.attempts.row(key) is some(stored) {
      stored.owner == key.1
        and facts.published(a, key.0, key.2) is some(in_a)
        and facts.published(b, key.0, key.2) is some(in_b)
        and review.earn_the_same(in_a, in_b, contents(stored).answer)
    }
}

type Outcome<T, E> = replied(T) | refused(E)

fn outcome<T, E>(call: fn() -> T fails E) -> Outcome<T, E> {
  :replied(call() catch refusal { return :refused(refusal) })
}

// ## The calls

pub fn review_keeps_secrets(
  a: State,
  b: State,
  user: User,
  id: Text,
  version: Int,
  number: Int,
) -> ProofOnly<Bool> fails nothing {
  proved require job_looks_alike(a, b, user, id)
  claim result

  from_a = outcome(() => practice.review_of(user, a, id, version, number))
  from_b = outcome(() => practice.review_of(user, b, id, version, number))
  prove (from_a is :replied(_)) == (from_b is :replied(_))
  prove if from_a is :refused(x) and from_b is :refused(y) { identical(x, y) }
  proof if from_a is :replied(x) and from_b is :replied(y) {
    reviews_agree(a, b, user, (id, user.id, version, number), x, y)
  }

  proof_only(identical(from_a, from_b))
}

pub fn worksheet_keeps_secrets(a: State, b: State, user: User, id: Text) -> ProofOnly<Bool>
    fails nothing {
  proved require job_looks_alike(a, b, user, id)
  claim result

  from_a = outcome(() => practice.worksheet(user, a, id))
  from_b = outcome(() => practice.worksheet(user, b, id))
  prove (from_a is :replied(_)) == is_assigned(a, user, id)
  prove (from_b is :replied(_)) == is_assigned(a, user, id)
  prove if from_a is :refused(x) and from_b is :refused(y) { identical(x, y) }
  proof if from_a is :replied(x) and from_b is :replied(y) {
    worksheets_agree(a, b, user, id, x, y)
  }

  proof_only(identical(from_a, from_b))
}

// The mark that's saved may differ, and the apprentice has earned that. The reply may not.
pub fn submit_keeps_secrets(
  edit a: State,
  edit b: State,
  user: User,
  edit tx: Tx,
  id: Text,
  version: Seen<Int>,
  answer: List<Text>,
) -> ProofOnly<Bool> fails nothing {
  proved require job_looks_alike(a, b, user, id)
  proved require every number: Int {
    facts.attempt_count(a, id, user.id, number) == facts.attempt_count(b, id, user.id, number)
  }

  claim result

  proof if is_assigned(a, user, id)
      and a.jobs.row(id) is some(job)
      and facts.published(a, id, job.version) is some(in_a)
      and facts.published(b, id, job.version) is some(in_b) {
    review.shuffle_hides_the_key(in_a, in_b, user.id)
  }

  from_a = outcome(() => practice.submit(user, edit a, edit tx, id, version, answer))
  from_b = outcome(() => practice.submit(user, edit b, edit tx, id, version, answer))
  proof_only(identical(from_a, from_b))
}

// So no phrase finds, quotes or counts anything that's unearned.
pub fn search_keeps_secrets(a: State, b: State, user: User, typed: Phrase) -> ProofOnly<Bool>
    fails nothing {
  proved require every id: Text { job_looks_alike(a, b, user, id) }
  claim result

  known_in_a = search.known_jobs(a, user) catch _ { never }
  known_in_b = search.known_jobs(b, user) catch _ { never }
  proof known_jobs_agree(a, b, user, known_in_a, known_in_b)
  from_a = outcome(() => search.jobs(user, a, typed))
  from_b = outcome(() => search.jobs(user, b, typed))
  proof_only(identical(from_a, from_b))
}

// ## Lemmas

proof fn known_jobs_agree(
  a: State,
  b: State,
  user: User,
  from_a: [(Text, Words)],
  from_b: [(Text, Words)],
) {
  require every id: Text { job_looks_alike(a, b, user, id) }
  require search.are_all_known(a, user, from_a) and search.are_all_known(b, user, from_b)
  claim identical(from_a, from_b)

  same_members_sorted(from_a.map(it => it.0), from_b.map(it => it.0), (x, y) => x < y)
  prove every at in 0..from_a.size { identical(from_a[at], from_b[at]) } by {
    words_agree(a, b, user, from_a[at].0, from_a[at].1, from_b[at].1)
  }
}

proof fn words_agree(a: State, b: State, user: User, id: Str, from_a: Words, from_b: Words) {
  require job_looks_alike(a, b, user, id) and is_assigned(a, user, id)
  require search.are_known(a, user, id, from_a) and search.are_known(b, user, id, from_b)
  claim identical(from_a, from_b)

  if a.jobs.row(id) is some(job)
      and facts.published(a, id, job.version) is some(in_a)
      and facts.published(b, id, job.version) is some(in_b) {
    review.shuffle_hides_the_key(in_a, in_b, user.id)
    prove every key: AttemptKey {
      if key.0 == id
          and key.1 == user.id
          and key.2 == job.version
          and a.attempts.row(key) is some(stored) {
        every reason: Reason {
          earning.earns(in_a, contents(stored).answer, reason)
            == earning.earns(in_b, contents(stored).answer, reason)
        }
      }
    } by {
      if a.attempts.row(key) is some(stored) {
        earning.earnings_agree(in_a, in_b, contents(stored).answer)
      }
    }
  }

  prove every reason: Reason {
    facts.has_earned(a, user, id, reason) == facts.has_earned(b, user, id, reason)
  }

  same_members_sorted(from_a.reasons, from_b.reasons, (x, y) => x < y)
}

proof fn reviews_agree(
  a: State,
  b: State,
  user: User,
  key: AttemptKey,
  from_a: Review,
  from_b: Review,
) {
  require attempt_looks_alike(a, b, key)
  require facts.is_own_review(a, user, key, from_a) and facts.is_own_review(b, user, key, from_b)
  claim identical(from_a, from_b)

  if a.attempts.row(key) is some(stored)
      and facts.published(a, key.0, key.2) is some(in_a)
      and facts.published(b, key.0, key.2) is some(in_b) {
    review.review_hides_the_rest(in_a, in_b, contents(stored).answer, from_a, from_b)
  }
}

proof fn worksheets_agree(
  a: State,
  b: State,
  user: User,
  id: Str,
  from_a: Worksheet,
  from_b: Worksheet,
) {
  require job_looks_alike(a, b, user, id) and is_assigned(a, user, id)
  require from_a.is_for(a, user, id) and from_b.is_for(b, user, id)
  claim identical(from_a, from_b)

  keys_agree(a, b, user, id)
  keys = facts.own_keys(a, user, id)
  prove every at, key in keys { identical(from_a.attempts[at], from_b.attempts[at]) } by {
    summaries_agree(a, b, key, from_a.attempts[at], from_b.attempts[at])
  }

  if keys.first_where(key => key.2 == from_a.version) is some(key)
      and from_a.latest is some(x)
      and from_b.latest is some(y) {
    reviews_agree(a, b, user, key, x, y)
  }

  if facts.published(a, id, from_a.version) is some(in_a)
      and facts.published(b, id, from_a.version) is some(in_b) {
    review.shuffle_hides_the_key(in_a, in_b, user.id)
  }
}

proof fn summaries_agree(
  a: State,
  b: State,
  key: AttemptKey,
  from_a: AttemptSummary,
  from_b: AttemptSummary,
) {
  require attempt_looks_alike(a, b, key) and from_a.is_of(a, key) and from_b.is_of(b, key)
  claim identical(from_a, from_b)

  if a.attempts.row(key) is some(stored)
      and facts.published(a, key.0, key.2) is some(in_a)
      and facts.published(b, key.0, key.2) is some(in_b) {
    review.faults_agree(in_a, in_b, contents(stored).answer)
  }
}

proof fn keys_agree(a: State, b: State, user: User, id: Str) {
  require every key: AttemptKey {
    if key.0 == id and key.1 == user.id { identical(a.attempts.row(key), b.attempts.row(key)) }
  }

  claim facts.own_keys(a, user, id) == facts.own_keys(b, user, id)

  same_members_sorted(
    facts.oldest_keys(a, user, id),
    facts.oldest_keys(b, user, id),
    (x, y) => x < y,
  )
}
