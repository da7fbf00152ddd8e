fn refusal(source: Str) -> Text {
  _ = parse(source) catch e { return e.reason }
  "accepted"
}

test "an empty pattern is refused, since it would match anywhere" {
  expect refusal(each("", " \t")) == "there's nothing to look for"
}
