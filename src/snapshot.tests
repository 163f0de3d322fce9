import random
import ./samples { random_pair }

const sample = """
  \{
    "teams": [
      \{"name": "Ash", "scoring_rate": 1.5, "conceding_factor": 0.8},
      \{"name": "Birch", "scoring_rate": 1, "points_adjustment": -2},
      \{"name": "Cedar", "scoring_rate": 0, "matches": 2}
    ],
    "matches_per_team": 3,
    "factors": \{"trailing": 1.3},
    "tiebreakers": ["head_to_head_points", "wins"],
    "reapply_head_to_head": true,
    "points": \{"win": 2},
    "zones": [\{"name": "Down", "places": [2, 3]}],
    "results": [\{"home": "Ash", "away": "Birch", "score": [2, 1]}],
    "live": [
      \{"home": "Cedar", "away": "ash", "score": [0, 3], "minute": 92, "added_minutes": 6, "dismissed": [1, 0]}
    ],
    "fixtures": [\{"home": "Birch", "away": "Cedar", "today": true}, \{"home": "Birch", "away": "Ash"}]
  }
  """

fn parse(source: Str) -> League { decode<Snapshot>(source).to_league() }

fn verdict(source: Str) -> Text {
  _ = parse(source) catch e { return "{e.path}: {e.reason}" }
  "accepted"
}

// Returns why the sample is refused after one edit.
fn refusal(before: Str, after: Str) -> Text { verdict(sample.replace(before, after)) }

test "every part of a snapshot is read" {
  league = parse(sample)
  expect league.teams.map(team => team.points_adjustment) == [0, -2, 0]
  expect league.tiebreakers == [:head_to_head_points, :wins] and league.reapply_head_to_head
  expect league.teams[0] == Team { name: "Ash", scoring_rate: 1.5, conceding_factor: 0.8 }
  expect league.factors == Factors { trailing: 1.3 }
  expect league.points == Points { win: 2, draw: 1, loss: 0 }
  expect league.zones == [Zone { name: "Down", places: Places { first: 2, last: 3 } }]

  progress = Progress { minute: 92, added_minutes: 6, home_dismissed: 1 }
  expect league.matches == [
    Match { home: 0, away: 1, score: Score { home: 2, away: 1 }, state: :finished },
    Match { home: 2, away: 0, score: Score { home: 0, away: 3 }, state: :live(progress) },
    Match { home: 1, away: 2, state: :later_today },
    Match { home: 1, away: 0, state: :scheduled },
  ]
}

test "each side's dismissals are its own" {
  progress = Progress { minute: 92, added_minutes: 6, home_dismissed: 2, away_dismissed: 4 }
  expect parse(sample.replace("[1, 0]", "[2, 4]")).matches[1].state == :live(progress)
}

test "teams have to be named once, and play someone else" {
  expect refusal(`"name": "Cedar"`, `"name": "ASH"`) == "teams[2].name: ASH is listed twice"
  expect refusal(`"name": "Cedar"`, `"name": " "`) == "teams[2].name: can't be blank"
  expect refusal(`"away": "Cedar"`, `"away": "Elm"`)
    == "fixtures[0].away: Elm isn't one of the teams"
  expect refusal(`"away": "Birch"`, `"away": "Ash"`) == "results[0]: Ash can't play itself"
  too_few = each("", `{"name": "Ash", "scoring_rate": 1}`)
  rest = `"tiebreakers": [], "zones": [], "matches_per_team": 0`
  expect parse("\{\"teams\": [{too_few}], {rest}}") fails Invalid { path: "teams", .. }
}

test "names are refused for zones just as they are for teams" (seed: u32) {
  var rng = random.new(seed)
  choices = ["", " ", `\u00a0`, "Up", " UP ", "U p", "Cafe", `Caf\u00e9`, `CAFE\u0301`, "Down"]
  names = List.filled_by(rng.between(2, 4), _ => choices[rng.below(choices.size)])
  teams = names.map(name => "\{\"name\": \"{name}\", \"scoring_rate\": 1, \"matches\": 0},")
  zones = names.map(name => "\{\"name\": \"{name}\", \"places\": [1, 1]}")
  expect refusal(`{"name": "Down", "places": [2, 3]}`, zones.join(", "))
    == refusal(`"teams": [`, "\"teams\": [{teams.join("")}").replace("teams[", "zones[")
}

test "a team can't be in two live matches" {
  second = `"live": [{"home": "Ash", "away": "Birch", "score": [0, 0], "minute": 1},`
  expect refusal(`"live": [`, second) == "live[1]: Ash is already playing"
}

test "a schedule is checked against matches_per_team" {
  expect refusal(`, "matches": 2`, "") == "matches_per_team: is 3, but Cedar has 2 matches"
  expect refusal(`"matches_per_team": 3`, `"matches_per_team": 2`)
    == "matches_per_team: is 2, but Ash has 3 matches"
  expect refusal(`"matches_per_team": 3`, `"matches_per_team": null`)
    .starts_with("matches_per_team")
  complete = sample
    .replace(`, "matches": 2`, "")
    .replace(`, {"home": "Birch", "away": "Ash"}`, "")
    .replace(`"matches_per_team": 3`, `"matches_per_team": 2`)
  expect parse(complete).matches.size == 3
}

test "a team's own number of matches takes the place of matches_per_team" {
  expect refusal(`"matches": 2`, `"matches": 3`)
    == "teams[2].matches: is 3, but Cedar has 2 matches"
  expect refusal(`"name": "Ash"`, `"name": "Ash", "matches": 0`)
    == "teams[0].matches: is 0, but Ash has 3 matches"
  expect refusal(`"teams": [`, `"teams": [{"name": "Elm", "scoring_rate": 1, "matches": 0},`)
    == "accepted"
  expect refusal(`"matches": 2`, "\"matches\": {each("-1", "2.5", `"2"`)}")
    .starts_with("teams[2].matches")
}

// Lists each pair of teams as a result or a fixture, or at most once as a live match.
fn listed_at_random(pairs: [(Int, Int)], edit rng: random.Rng) -> Text {
  var results = List<Text>(), live = List<Text>(), fixtures = List<Text>()
  for (home, away) in pairs {
    sides = "\"home\": \"T{home}\", \"away\": \"T{away}\""
    match rng.below(4) {
      0 if live.is_empty() => live.push("\{{sides}, \"score\": [0, 0], \"minute\": 9}")
      1 => results.push("\{{sides}, \"score\": [1, 0]}")
      else => fixtures.push("\{{sides}, \"today\": {rng.chance(0.5)}}")
    }
  }

  [("results", results), ("live", live), ("fixtures", fixtures)]
    .map(((field, entries)) => "\"{field}\": [{entries.join(", ")}]")
    .join(", ")
}

type Slip = no_slip | drop_a_match | double_a_match | leave_out_the_number

test "any whole season is read, and refused after any one slip" (seed: u32, slip: Slip) {
  var rng = random.new(seed)
  var season = List.filled(rng.between(2, 5), 0), pairs = List<(Int, Int)>()
  for _ in 0..rng.between(1, 8) {
    (home, away) = random_pair(season.size, edit rng)
    pairs.push((home, away))
    for team in [home, away] { season[team] += 1 }
  }

  usual = season[rng.below(season.size)]
  var teams = List<Text>()
  for id, count in season {
    own = if count != usual or rng.chance(0.3) { ", \"matches\": {count}" } else { "" }
    teams.push("\{\"name\": \"T{id}\", \"scoring_rate\": 1{own}}")
  }

  (home, away) = pairs[0]
  if slip is :drop_a_match { pairs.remove(0) }
  if slip is :double_a_match { pairs.push((home, away)) }
  number = if slip is :leave_out_the_number { "" } else { "\"matches_per_team\": {usual}," }
  source = """
    \{"teams": [{teams.join(", ")}], "tiebreakers": [], "zones": [], {number}
    {listed_at_random(pairs, edit rng)}}
    """

  first = min(home, away)
  match slip {
    :no_slip => expect parse(source).matches.size == pairs.size
    :leave_out_the_number => expect parse(source) fails Invalid { path: "matches_per_team", .. }
    :drop_a_match | :double_a_match => {
      found = season[first] + if slip is :drop_a_match { -1 } else { 1 }
      expect verdict(source).contains("is {season[first]}, but T{first} has {found} match")
    }
  }
}

test "numbers out of range and unknown words are refused" {
  expect refusal("[2, 1]", "[2, -1]").starts_with("results[0].score")
  expect refusal("[1, 0]", "[5, 0]").starts_with("live[0].dismissed")
  expect refusal("[2, 3]", each("[0, 1]", "[3, 2]", "[2, 4]")).starts_with("zones[0].places")
  expect refusal(`"win": 2`, `"win": 0`).starts_with("points")
  expect refusal(`"wins"`, `"luck"`).starts_with("tiebreakers[1]")
  expect refusal(`"head_to_head_points"`, `"wins"`) == "tiebreakers[1]: wins is listed twice"
  expect refusal(`"today"`, `"tday"`).starts_with("fixtures[0]")
}

test "points are read just when they're in order" (win: u8, draw: u8, loss: u8) {
  given = "\"win\": {win}, \"draw\": {draw}, \"loss\": {loss}"
  if loss <= draw <= win {
    expect parse(sample.replace(`"win": 2`, given)).points == Points { win, draw, loss }
  } else {
    expect refusal(`"win": 2`, given).starts_with("points")
  }
}

test "a rate that can't be played is refused" {
  too_high = "teams[0].scoring_rate: is more than a goal a minute once it's adjusted"
  expect refusal("1.5", each("150", "1e308")) == too_high
  expect refusal("1.3", "130") == too_high
  expect refusal(`"trailing": 1.3`, `"leading": 130`) == too_high
  expect refusal("1.5", "-1.5") == "teams[0].scoring_rate: can't be negative"
  expect refusal("1.3", "-1") == "factors.trailing: can't be negative"
}
