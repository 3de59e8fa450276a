fn with_reasons(reasons: [Reason]) -> Words {
  steps = [Step { id: "1", text: "Open the doors" }, Step { id: "2", text: "Enter the pit" }]
  Words { title: "Weekly check", briefing: "Car 2 is\nnoisy (again).", steps, reasons }
}

test "a job that matches only by its name, its briefing or a step has no quotes" {
  typed = each("weekly", "EKLY CH", "is noisy", "(again)", "the doors", "pit")
  expect find(with_reasons(["It's dark."]), typed) == Quotes {}
}

test "a phrase has to be whole, within one text, and has no special characters" {
  typed =
    each("doors the", "theDoors", "doors enter", "check car", ".*", "p?t", "%", "\"pit\"", "wéekly")
  expect find(with_reasons(["It's dark."]), typed) is none
}

test "case, spaces, invisible characters and typeset marks make no difference on either side" {
  plain = "the car's \"lock-out\" café"
  typeset = " THE\u{a0} Car’s\t“lo\u{ad}ck\u{2011}out” \u{200b}CAFE\u{301} "
  (reason, typed) = (each(plain, typeset), each(plain, typeset))
  expect find(with_reasons(["See {reason}."]), typed) == Quotes { shown: ["See {reason}."] }
}

test "quotes are alphabetical, whatever their case or accents, and three at most" {
  reasons: List<Reason> = ["Zinc x", "Étage x", "apron x", "Buffer x", "fuse x", "Alarm"]
  expect find(with_reasons(reasons), "x")
    == Quotes { shown: ["apron x", "Buffer x", "Étage x"], more_count: 2 }
  expect find(with_reasons(reasons[..3]), "x") == Quotes { shown: ["apron x", "Étage x", "Zinc x"] }
}

test "reasons that read the same are quoted and counted once, in the same spelling" {
  reasons: List<Reason> = ["it’s  x", "It's x", "a x", "z x", "It's x", "Z X", "ít's x"]
  expect find(with_reasons(each(reasons, reasons.reversed())), "x")
    == Quotes { shown: ["a x", "It's x", "ít's x"], more_count: 1 }
}

// ## Against a plain model

table Piece | plain: Str | written: Str {
  a         | "a"        | "a"
  capital_a | "a"        | "A"
  b         | "b"        | "b\u{200b}"
  capital_b | "b"        | "B"
  quote     | "'"        | "’"
}

fn plain(pieces: [Piece]) -> Text { pieces.map(it => it.plain).join("") }

fn written(pieces: [Piece]) -> Text { pieces.map(it => it.written).join("") }

test "any reasons are quoted as a plain model quotes them" (
  drawn: List<[Piece; 3]>,
  typed: [Piece; 2],
) {
  phrase = typed[..each(1, 2)]
  words = with_reasons(drawn.map(it => Reason.of(written(it)) else never))
  expected =
    Set.of(drawn.map(it => plain(it))).keys().filter(it => it.contains(plain(phrase))).sorted()
  found = find(Words { ..words, title: "", briefing: "", steps: [] }, written(phrase))
  expect (found is none) == expected.is_empty()

  quotes = found else return
  expect quotes.shown.size == min(expected.size, 3)
  expect quotes.shown.size + quotes.more_count == expected.size
  for at, quote in quotes.shown {
    expect drawn.any(it => written(it) == quote and plain(it) == expected[at])
  }
}
