// Proves that what an apprentice is sent doesn't depend on anything that they haven't earned. Each
// proof makes one call on two copies of the saved data, and shows that the replies are the same, or
// the refusals are. Nothing calls this code.
import calls { Seen }
import server/backend { Tx, User }
import ../share/procedure { Procedure }
import ../share/review { Review }
import ./facts { contents, is_assigned }
import ./practice { AttemptSummary, Worksheet }
import ./state { AttemptKey, State }

// What an apprentice may know of a job: whether it's set for them, and if it is, its heading, which
// steps it has, their own attempts, and what each of those earned. The copies may differ in all the
// rest, such as classmates and their attempts, drafts, other jobs, the order, which steps are
// false, and every reason that's unearned.
spec fn job_looks_alike(a: State, b: State, user: User, job_id: Str) -> Bool {
  is_assigned(a, user, job_id) == is_assigned(b, user, job_id)
    and if is_assigned(a, user, job_id) {
      identical(a.jobs.row(job_id), b.jobs.row(job_id))
        and (every key: AttemptKey {
          if key.0 == job_id and key.1 == user.id { attempt_looks_alike(a, b, key) }
        })
        and a.jobs.row(job_id) is some(job)
        and facts.published(a, job_id, job.version) is some(in_a)
        and facts.published(b, job_id, job.version) is some(in_b)
        and review.have_same_steps(in_a, in_b)
    }
}

spec fn attempt_looks_alike(a: State, b: State, key: AttemptKey) -> Bool {
  identical(a.attempts.row(key), b.attempts.row(key))
    and if a.attempts.row(key) is some(stored) {
      stored.owner == key.1
        and facts.published(a, key.0, key.2) is some(in_a)
        and facts.published(b, key.0, key.2) is some(in_b)
        and review.earn_the_same(in_a, in_b, contents(stored).answer)
    }
}

type Outcome<T, E> = replied(T) | refused(E)

fn outcome<T, E>(call: fn() -> T fails E) -> Outcome<T, E> {
  :replied(call() catch refusal { return :refused(refusal) })
}

// ## The calls

pub fn review_keeps_secrets(
  a: State,
  b: State,
  user: User,
  id: Text,
  version: Int,
  number: Int,
) -> ProofOnly<Bool> fails nothing {
  proved require job_looks_alike(a, b, user, id)
  claim result

  from_a = outcome(() => practice.review_of(user, a, id, version, number))
  from_b = outcome(() => practice.review_of(user, b, id, version, number))
  prove (from_a is :replied(_)) == (from_b is :replied(_))
  prove if from_a is :refused(x) and from_b is :refused(y) { identical(x, y) }
  proof if from_a is :replied(x) and from_b is :replied(y) {
    reviews_agree(a, b, user, (id, user.id, version, number), x, y)
  }

  proof_only(identical(from_a, from_b))
}

pub fn worksheet_keeps_secrets(a: State, b: State, user: User, id: Text) -> ProofOnly<Bool>
    fails nothing {
  proved require job_looks_alike(a, b, user, id)
  claim result

  from_a = outcome(() => practice.worksheet(user, a, id))
  from_b = outcome(() => practice.worksheet(user, b, id))
  prove (from_a is :replied(_)) == is_assigned(a, user, id)
  prove (from_b is :replied(_)) == is_assigned(a, user, id)
  prove if from_a is :refused(x) and from_b is :refused(y) { identical(x, y) }
  proof if from_a is :replied(x) and from_b is :replied(y) {
    worksheets_agree(a, b, user, id, x, y)
  }

  proof_only(identical(from_a, from_b))
}

// The mark that's saved may differ, and the apprentice has earned that. The reply may not.
pub fn submit_keeps_secrets(
  edit a: State,
  edit b: State,
  user: User,
  edit tx: Tx,
  id: Text,
  version: Seen<Int>,
  answer: List<Text>,
) -> ProofOnly<Bool> fails nothing {
  proved require job_looks_alike(a, b, user, id)
  proved require every number: Int {
    facts.attempt_count(a, id, user.id, number) == facts.attempt_count(b, id, user.id, number)
  }

  claim result

  proof if is_assigned(a, user, id)
      and a.jobs.row(id) is some(job)
      and facts.published(a, id, job.version) is some(in_a)
      and facts.published(b, id, job.version) is some(in_b) {
    review.shuffle_hides_the_key(in_a, in_b, user.id)
  }

  from_a = outcome(() => practice.submit(user, edit a, edit tx, id, version, answer))
  from_b = outcome(() => practice.submit(user, edit b, edit tx, id, version, answer))
  proof_only(identical(from_a, from_b))
}

// ## Lemmas

proof fn reviews_agree(
  a: State,
  b: State,
  user: User,
  key: AttemptKey,
  from_a: Review,
  from_b: Review,
) {
  require attempt_looks_alike(a, b, key)
  require facts.is_own_review(a, user, key, from_a) and facts.is_own_review(b, user, key, from_b)
  claim identical(from_a, from_b)

  if a.attempts.row(key) is some(stored)
      and facts.published(a, key.0, key.2) is some(in_a)
      and facts.published(b, key.0, key.2) is some(in_b) {
    review.review_hides_the_rest(in_a, in_b, contents(stored).answer, from_a, from_b)
  }
}

proof fn worksheets_agree(
  a: State,
  b: State,
  user: User,
  id: Str,
  from_a: Worksheet,
  from_b: Worksheet,
) {
  require job_looks_alike(a, b, user, id) and is_assigned(a, user, id)
  require from_a.is_for(a, user, id) and from_b.is_for(b, user, id)
  claim identical(from_a, from_b)

  keys_agree(a, b, user, id)
  keys = facts.own_keys(a, user, id)
  prove every at, key in keys { identical(from_a.attempts[at], from_b.attempts[at]) } by {
    summaries_agree(a, b, key, from_a.attempts[at], from_b.attempts[at])
  }

  if keys.first_where(key => key.2 == from_a.version) is some(key)
      and from_a.latest is some(x)
      and from_b.latest is some(y) {
    reviews_agree(a, b, user, key, x, y)
  }

  if facts.published(a, id, from_a.version) is some(in_a)
      and facts.published(b, id, from_a.version) is some(in_b) {
    review.shuffle_hides_the_key(in_a, in_b, user.id)
  }
}

proof fn summaries_agree(
  a: State,
  b: State,
  key: AttemptKey,
  from_a: AttemptSummary,
  from_b: AttemptSummary,
) {
  require attempt_looks_alike(a, b, key) and from_a.is_of(a, key) and from_b.is_of(b, key)
  claim identical(from_a, from_b)

  if a.attempts.row(key) is some(stored)
      and facts.published(a, key.0, key.2) is some(in_a)
      and facts.published(b, key.0, key.2) is some(in_b) {
    review.faults_agree(in_a, in_b, contents(stored).answer)
  }
}

proof fn keys_agree(a: State, b: State, user: User, id: Str) {
  require every key: AttemptKey {
    if key.0 == id and key.1 == user.id { identical(a.attempts.row(key), b.attempts.row(key)) }
  }

  claim facts.own_keys(a, user, id) == facts.own_keys(b, user, id)

  same_members_sorted(
    facts.oldest_keys(a, user, id),
    facts.oldest_keys(b, user, id),
    (x, y) => x < y,
  )
}
