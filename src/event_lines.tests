import ./sample_lines { adjustment, line }

fn refusal(text: Str) -> Text {
  _ = parse(text) catch e { return e.message() }
  "accepted"
}

test "an event has just its own fields, with values that a snapshot could have" {
  expect refusal(`{"event": "goal"`) == "must be JSON, but ends too soon"
  expect refusal(`{"home": "Ash", "away": "Birch"}`) == "event: is needed"
  expect refusal(line("corner", "")).starts_with("event: must be kick_off")
  expect refusal(line("goal", `"score": [3, 1]`)) == "minute: is needed"
  expect refusal(line("clock", `"minute": 256`)) == "minute: must be 0 to 255"
  expect refusal(line("full_time", `"score": [65536, 1]`)).starts_with("score[0]")
  expect refusal(line("dismissal", `"minute": 70, "dismissed": [1, 5]`)).starts_with("dismissed[1]")
  expect refusal(line("full_time", `"score": [2, 1], "minute": 95`)).starts_with("minute")
}

test "the reason for an extra field has no line number of its own" {
  expect refusal(line("kick_off", `"minute": 0`, "Elm", "Fir"))
    == "minute: the name at column 53 isn't allowed here"
}

test "an adjustment has just its three fields, and a total that a snapshot could have" {
  expect refusal(`{"event": "adjustment", "team": "Birch"}`) == "points_adjustment: is needed"
  expect refusal(`{"event": "adjustment", "points_adjustment": 1}`) == "team: is needed"
  expect refusal(adjustment("Ash", `1, "home": "Ash"`)).starts_with("home: ")
  total = each("-1.5", "null", `"1"`, "2147483648", "-2147483649")
  expect refusal(adjustment("Birch", total)).starts_with("points_adjustment: ")
}
