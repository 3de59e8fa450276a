// Looks for a phrase in a job's words. Texts are compared as they read, just as two steps are.
import text_search
import ../share/procedure { Reason, Step }
import ./appearance { as_read }

const max_quotes = 3

// What a search may look in.
pub data Words { title: Text, briefing: Text, steps: List<Step>, reasons: List<Reason> }

// `more_count` is how many other reasons match.
pub data Quotes { shown: List<Reason> = [], more_count: Int = 0 }

// Returns none if the job doesn't match.
pub fn find(words: Words, typed: Str) -> Quotes? {
  claim (result is not none)
    == (matches(words.title, typed)
      or matches(words.briefing, typed)
      or words.steps.any(step => matches(step.text, typed))
      or words.reasons.any(reason => matches(reason, typed)))
  claim if result is some(quotes) {
    every quote in quotes.shown { words.reasons.has(quote) and matches(quote, typed) }
  }

  claim if result is some(quotes) {
    quotes.shown.size <= 3 and (quotes.more_count == 0 or quotes.shown.size == 3)
  }

  // Unless it says that there are more, every reason that matches is quoted.
  claim if result is some(quotes) and quotes.more_count == 0 {
    every reason in words.reasons {
      if as_read(reason) returns reading {
        if matches(reason, typed) { quotes.shown.any(quote => as_read(quote) == reading) }
      }
    }
  }

  phrase = as_read(typed)
  found = matching_reasons(words.reasons, phrase)
  is_match = not found.is_empty()
    or has_phrase(words.title, phrase)
    or has_phrase(words.briefing, phrase)
    or words.steps.any(step => has_phrase(step.text, phrase))
  if not is_match { return none }

  count = min(found.size, max_quotes)
  Quotes { shown: found[..count], more_count: found.size - count }
}

pub spec fn matches(text: Str, typed: Str) -> Bool { as_read(text).contains(as_read(typed)) }

fn has_phrase(text: Str, phrase: Str) -> Bool { as_read(text).contains(phrase) }

// These are in alphabetical order, with only the first of any that read the same.
fn matching_reasons(reasons: [Reason], phrase: Str) -> List<Reason> {
  claim every quote in result { reasons.has(quote) and as_read(quote).contains(phrase) }
  claim every reason in reasons {
    if as_read(reason) returns reading {
      if reading.contains(phrase) { result.any(quote => as_read(quote) == reading) }
    }
  }

  var found = reasons
    .filter(reason => has_phrase(reason, phrase))
    .map(reason => (place_in_alphabet(reason), reason))
    .sorted()
  prove every it in found { it.0.1 == as_read(it.1) }
  prove every reason in reasons {
    if has_phrase(reason, phrase) { found.any(it => it.1 == reason) }
  }

  proof dedup_keeps_places(found)
  found.dedup_by(it => it.0)
  prove every it in found { it.0.1 == as_read(it.1) }
  found.map(it => it.1)
}

// An accented letter goes beside its plain one, and not after Z.
fn place_in_alphabet(text: Str) -> (Text, Text) {
  claim result.1 == as_read(text)

  reading = as_read(text)
  (text_search.fold(reading), reading)
}

// Dropping the repeats leaves one reason at each place in the alphabet.
proof fn dedup_keeps_places(placed: [((Text, Text), Reason)]) {
  claim every item in placed { placed.deduped_by(it => it.0).any(kept => kept.0 == item.0) }

  if placed.size > 0 { dedup_keeps_places(placed[..placed.size - 1]) }
}
