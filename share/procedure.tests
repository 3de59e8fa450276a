fn as_json(requirements: Str) -> Text {
  steps = `[{"id":"a","text":"Stop"},{"id":"b","text":"Enter"}]`
  "\{\"steps\":{steps},\"requirements\":[{requirements}]\}"
}

const a_before_b = `{"earlier":"a","later":"b","reason":"Because."}`
const b_before_a = `{"earlier":"b","later":"a","reason":"Because."}`

test "a procedure that's circular can't even be read" {
  expect json.try_decode<Procedure>(as_json(a_before_b)) is not none
  expect json.try_decode<Procedure>(as_json("{a_before_b},{b_before_a}")) is none
}
