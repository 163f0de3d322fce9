import ./event_lines { parse }
import ./sample_lines { adjustment, line }

const sample = """
  \{
    "teams": [
      \{"name": "Ash", "scoring_rate": 1},
      \{"name": "Birch", "scoring_rate": 1, "points_adjustment": -3}
    ],
    "tiebreakers": [], "zones": [], "matches_per_team": 0,
    "results": [\{"home": "Birch", "away": "Ash", "score": [0, 0]}],
    "live": [
      \{"home": "Ash", "away": "Birch", "score": [2, 1], "minute": 60, "dismissed": [1, 1]},
      \{"home": "Cedar", "away": "Deal", "score": [0, 0], "minute": 10}
    ],
    "fixtures": [
      \{"home": "Elm", "away": "Fir"},
      \{"home": "Elm", "away": "Fir", "today": true},
      \{"home": "Fir", "away": "Elm"},
      \{"home": "Elm", "away": "Fir", "today": true}
    ]
  }
  """

fn opening() -> Snapshot { snapshot.decode<Snapshot>(sample) }

fn after(lines: [Text]) -> Snapshot {
  var state = opening()
  for text in lines { _ = parse(text).apply_to(edit state) }
  state
}

fn refusal(text: Text) -> Text {
  _ = after([text]) catch e {
    return match e {
      Invalid(mistake) => mistake.message()
      Contradiction(found) => found.message()
    }
  }

  "accepted"
}

test "a kick-off moves the first such fixture today to the end of the live matches" {
  var expected = opening()
  expected.fixtures.remove(1)
  expected.live.push(LiveEntry { home: "Elm", away: "Fir", score: (0, 0), minute: 0 })
  expect after([line("kick_off", "", " ELM", "fir")]) == expected
}

test "full time moves the match to the end of the results, with any goals that were missed" {
  (home, away) = each((u16(2), u16(1)), (4, 3))
  var expected = opening()
  expected.live.remove(0)
  expected.results.push(ResultEntry { home: "Ash", away: "Birch", score: (home, away) })
  expect after([line("full_time", "\"score\": [{home}, {away}]")]) == expected
}

test "a goal or a dismissal sets its totals, and a late one leaves the minute alone" {
  (sent, kept) = each((70, u8(70)), (60, 60), (50, 60))
  var scored = opening(), sent_off = opening()
  scored.live[0] = LiveEntry { ..scored.live[0], minute: kept, score: (3, 3) }
  sent_off.live[0] = LiveEntry { ..sent_off.live[0], minute: kept, dismissed: (1, 4) }
  expect after([line("goal", "\"minute\": {sent}, \"score\": [3, 3]", "ASH", "birch")]) == scored
  expect after([line("dismissal", "\"minute\": {sent}, \"dismissed\": [1, 4]")]) == sent_off
}

test "added time stays until it's given again, and a late clock can only raise it" {
  (fields, minute, added) = each(
    (`"minute": 92`, u8(92), u8(8)),
    (`"minute": 92, "added_minutes": null`, 92, 8),
    (`"minute": 90, "added_minutes": 0`, 90, 0),
    (`"minute": 89, "added_minutes": 0`, 90, 8),
    (`"minute": 89, "added_minutes": 9`, 90, 9),
  )

  var expected = opening()
  expected.live[0] = LiveEntry { ..expected.live[0], minute, added_minutes: added }
  announced = line("clock", `"minute": 90, "added_minutes": 8`)
  expect after([announced, line("clock", fields)]) == expected
}

test "no total may fall, and a goal or a dismissal has to raise one" {
  expect refusal(line("goal", `"minute": 70, "score": [2, 1]`)) == "score: is already 2-1"
  expect refusal(line("goal", `"minute": 70, "score": [1, 1]`))
    == "score: can't fall from 2-1 to 1-1"
  expect refusal(line("goal", `"minute": 70, "score": [1, 5]`))
    == "score: can't fall from 2-1 to 1-5, so it needs a fresh snapshot"
  expect refusal(line("full_time", `"score": [5, 0]`))
    == "score: can't fall from 2-1 to 5-0, so it needs a fresh snapshot"
  expect refusal(line("dismissal", `"minute": 70, "dismissed": [1, 1]`))
    == "dismissed: is already 1-1"
  expect refusal(line("dismissal", `"minute": 70, "dismissed": [3, 0]`))
    == "dismissed: can't fall from 1-1 to 3-0"
}

test "a kick-off needs a fixture today" {
  expect refusal(line("kick_off", "")) == "Ash v Birch isn't one of today's fixtures"
  expect refusal(line("kick_off", "", "Fir", "Elm")) == "Fir v Elm isn't one of today's fixtures"
}

test "an event in play needs a live match, which a lost kick-off gives a fixture today" {
  (home, away) = each(("Birch", "Ash"), ("Elm", "Fir"), ("Ash", "Deal"), ("Oak", "Birch"))
  (event, fields) = each(("clock", `"minute": 70`), ("full_time", `"score": [0, 0]`))
  sent = line(event, fields, home, away)
  expect refusal(sent) == "{home} v {away} isn't live"

  lost = parse(sent).lost_kick_off(opening(), ended: [])
  if home == "Elm" {
    kick_off = line("kick_off", "", home, away)
    expect lost == parse(kick_off)
    expect after([kick_off, sent]) succeeds
  } else {
    expect lost is none
  }
}

test "a full time for a finished match has to agree with one of those sides' results" {
  expect refusal(line("full_time", `"score": [9, 9]`, "BIRCH", "Ash"))
    == "score: BIRCH v Ash isn't live, and has no result of 9-9, so it needs a fresh snapshot"

  var state = opening()
  state.results.push(ResultEntry { home: "Birch", away: "Ash", score: (1, 0) })
  state.results.push(ResultEntry { home: "Ash", away: "Birch", score: (2, 2) })
  resent = line("full_time", each(`"score": [0, 0]`, `"score": [1, 0]`), "Birch", "Ash")
  expect parse(resent).apply_to(edit state) fails Invalid { .. }
  corrected = line("full_time", each(`"score": [0, 1]`, `"score": [2, 2]`), "Birch", "Ash")
  expect parse(corrected).apply_to(edit state) fails Contradiction { .. }
}

test "an adjustment replaces its team's total, and changes nothing else" {
  total = each(-2, 0, 3, -2_147_483_648, 2_147_483_647)
  var expected = opening()
  expected.teams[1].points_adjustment = i32(total)
  expect after([adjustment(" BIRCH", "{total}")]) == expected
  expect after([adjustment("Birch", "-9"), adjustment("birch", "{total}")]) == expected
}

test "an adjustment needs one of the teams, and a total that it doesn't have" {
  expect refusal(adjustment("Oak", "-3")) == "team: Oak isn't one of the teams"
  expect refusal(adjustment("Birch", "-3")) == "points_adjustment: is already -3"
  expect refusal(adjustment("Ash", "0")) == "points_adjustment: is already 0"
}
