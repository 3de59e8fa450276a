test "a tab inside a step is kept" {
  expect steps_in("{each("", "1. ", "2)\t", "• ")}Set the gap\t2.5 mm") == ["Set the gap\t2.5 mm"]
}
