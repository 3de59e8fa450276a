// Search relies on this, since every text contains an empty phrase.
test "every character reads as nothing exactly when it looks blank" {
  set_time_limit(2m)
  for number in 0..=0x10ffff {
    text = "{Char.of(number) else continue}"
    expect (number, as_read(text).is_empty()) == (number, looks_blank(text))
  }
}
