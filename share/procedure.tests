fn as_json(requirements: Str) -> Text {
  steps = `[{"id":"a","text":"Stop"},{"id":"b","text":"Enter"}]`
  "\{\"steps\":{steps},\"requirements\":[{requirements}]\}"
}

fn with_steps(real: Str, tempting: Str) -> Text {
  "\{\"steps\":[{real}],\"false_steps\":[{tempting}]\}"
}

const a_before_b = `{"earlier":"a","later":"b","reason":"Because."}`
const b_before_a = `{"earlier":"b","later":"a","reason":"Because."}`

test "a procedure that's circular can't even be read" {
  expect json.try_decode<Procedure>(as_json(a_before_b)) is not none
  expect json.try_decode<Procedure>(as_json("{a_before_b},{b_before_a}")) is none
}

test "a procedure can't be read if a real step has the id of any other step" {
  (real, tempting) = (`{"id":"a","text":"Stop"}`, `{"id":"b","text":"Jump","reason":"Ouch."}`)
  expect json.try_decode<Procedure>(with_steps(real, tempting)) is not none
  repeated =
    each(with_steps("{real},{real}", tempting), with_steps(real, tempting.replace(`"b"`, `"a"`)))
  expect json.try_decode<Procedure>(repeated) is none
}
