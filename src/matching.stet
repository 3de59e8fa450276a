// Looks for a phrase in a job's words. Texts are compared as they read, just as two steps are.
import text_search
import ../share/procedure { Reason, Step }
import ./appearance { as_read }

const max_quotes = 3

// What a search may look in.
pub data Words { title: Text, briefing: Text, steps: List<Step>, reasons: List<Reason> }

// `more_count` is how many other reasons match.
pub data Quotes { shown: List<Reason> = [], more_count: Int = 0 }

// Returns none if the job doesn't match.
pub fn find(words: Words, typed: Str) -> Quotes? {
  phrase = as_read(typed)
  found = matching_reasons(words.reasons, phrase)
  is_match = not found.is_empty()
    or has_phrase(words.title, phrase)
    or has_phrase(words.briefing, phrase)
    or words.steps.any(step => has_phrase(step.text, phrase))
  if not is_match { return none }

  count = min(found.size, max_quotes)
  Quotes { shown: found[..count], more_count: found.size - count }
}

fn has_phrase(text: Str, phrase: Str) -> Bool { as_read(text).contains(phrase) }

// These are in alphabetical order, with only the first of any that read the same.
fn matching_reasons(reasons: [Reason], phrase: Str) -> List<Reason> {
  var found = reasons
    .filter(reason => has_phrase(reason, phrase))
    .map(reason => (place_in_alphabet(reason), reason))
    .sorted()
  found.dedup_by(it => it.0)
  found.map(it => it.1)
}

// An accented letter goes beside its plain one, and not after Z.
fn place_in_alphabet(text: Str) -> (Text, Text) {
  reading = as_read(text)
  (text_search.fold(reading), reading)
}
