import random
import ./league { Points }
import ./samples { league_of, played }

// Ranks teams as if they were all level on points, by deducting whatever they earned.
fn order_when_level(take league: League, results: [Result]) -> List<TeamId> {
  for team, row in standings.add_up(league, results) {
    league.teams[team].points_adjustment = i32(-row.points)
  }

  standings.finishing_order(league, results, league.team_ids())
}

test "head to head can outrank a better goal difference" {
  results = [played(1, 1, 0, 0), played(0, 5, 0, 2)]
  league = League { ..league_of(3), tiebreakers: [:head_to_head_points, :goal_difference] }
  expect standings.finishing_order(league, results, [0, 1, 2]) == [1, 0, 2]

  swapped = League { ..league, tiebreakers: [:goal_difference, :head_to_head_points] }
  expect standings.finishing_order(swapped, results, [0, 1, 2]) == [0, 1, 2]
}

test "three teams that beat each other go to the mini table's goals" {
  // The rout of team 3 isn't in the mini table.
  results = [
    played(0, 1, 0, 1),
    played(1, 2, 0, 2),
    played(2, 4, 0, 0),
    played(0, 9, 0, 3),
    played(1, 1, 0, 3),
    played(2, 1, 0, 3),
  ]
  league = League {
    ..league_of(4),
    tiebreakers: [:head_to_head_points, :head_to_head_goal_difference],
  }

  expect standings.finishing_order(league, results, [0, 1, 2, 3]) == [2, 1, 0, 3]
}

test "teams that a mini table leaves level get their own only if the league says so" {
  // Teams 0 and 1 have 3 points each in the mini table, but team 1 won their match.
  results = [played(1, 1, 0, 0), played(0, 5, 0, 2), played(2, 1, 0, 1), played(2, 0, 0, 3)]
  var league = League { ..league_of(4), tiebreakers: [:head_to_head_points, :goal_difference] }
  expect order_when_level(league, results) == [2, 0, 1, 3]

  league.reapply_head_to_head = true
  expect order_when_level(league, results) == [2, 1, 0, 3]
}

test "a points deduction isn't held against a team in a mini table" {
  league = League { ..league_of(2), tiebreakers: [:head_to_head_points] }
  expect order_when_level(league, [played(1, 1, 0, 0)]) == [1, 0]
}

test "a mini table uses the league's own points" {
  // Against the others, team 0 has a win and two defeats, and team 3 has three draws.
  results = [
    played(0, 1, 0, 1),
    played(0, 0, 1, 2),
    played(2, 1, 0, 0),
    played(3, 0, 0, 1),
    played(1, 0, 0, 3),
    played(3, 0, 0, 2),
  ]
  league = League { ..league_of(4), tiebreakers: [:head_to_head_points] }
  expect order_when_level(League { ..league, points: Points { win: 4 } }, results) == [2, 0, 3, 1]
  expect order_when_level(League { ..league, points: Points { win: 2 } }, results) == [2, 3, 0, 1]
}

// A slow model, which compares two teams at a time and shares no code with the real ranking.
fn model_value(points: Points, name: Str, team: TeamId, games: [Result]) -> Int {
  games.filter(game => game.home == team or game.away == team).sum(game => {
    is_away = game.away == team
    (scored, conceded) = if is_away {
      (game.score.away, game.score.home)
    } else {
      (game.score.home, game.score.away)
    }

    match name.trim_prefix("head_to_head_") {
      "points" => Int([points.loss, points.draw, points.win][1 + (scored - conceded).sign()])
      "goal_difference" => scored - conceded
      "goals_for" => scored
      "away_goals" => if is_away { scored } else { 0 }
      "wins" => Int(scored > conceded)
      "away_wins" => Int(is_away and scored > conceded)
      else => panic("no model for {name}")
    }
  })
}

fn model_is_above(a: TeamId, b: TeamId, names: [Text], league: League, games: [Result]) -> Bool {
  var level = league.team_ids(), mini = List<TeamId>(), at = 0, mini_start = 0
  while at < names.size {
    name = names[at]
    is_mini = name.starts_with("head")
    if is_mini and mini.is_empty() { (mini, mini_start) = (copy level, at) }

    counted = games.filter(game => not is_mini or (mini.has(game.home) and mini.has(game.away)))
    values = league.team_ids().map(team => model_value(league.points, name, team, counted))
    if values[a] != values[b] { return values[a] > values[b] }
    level.retain(team => values[team] == values[a])

    at += 1
    if is_mini and (at == names.size or not names[at].starts_with("head")) {
      if league.reapply_head_to_head and level.size < mini.size { at = mini_start }
      mini.clear()
    }
  }

  a < b
}

// Tries a season in which about half of the matches have been played.
fn expect_model_order(team_count: u8, points: Points, reapplies: Bool, edit rng: random.Rng) {
  tiebreakers = rng.sample(Tiebreaker.all, rng.below(6))
  league = League { ..league_of(team_count), points, tiebreakers, reapply_head_to_head: reapplies }
  var games = List<Result>()
  for home in league.team_ids() {
    for away in league.team_ids() {
      if home != away and rng.chance(0.5) {
        games.push(played(home, rng.below(2), rng.below(3), away))
      }
    }
  }

  names: List<Text> = tiebreakers.map(tiebreaker => "{tiebreaker.name}")
  by_points = standings.finishing_order(league, games, league.team_ids())
  all_level = order_when_level(league, games)
  for at in 1..league.teams.size {
    expect model_is_above(by_points[at - 1], by_points[at], ["points"] + names, league, games)
    expect model_is_above(all_level[at - 1], all_level[at], names, league, games)
  }
}

test "the order matches a slow model" (seed: u32, reapplies: Bool) {
  var rng = random.new(seed)
  for _ in 0..10 { expect_model_order(5, Points {}, reapplies, edit rng) }
}

test "the order matches the model in a league of any size and points" (seed: u32, reapplies: Bool) {
  var rng = random.new(seed)
  points = Points {
    win: u8(rng.between(2, 4)),
    draw: u8(rng.between(1, 2)),
    loss: u8(rng.below(2)),
  }

  expect_model_order(u8(rng.between(2, 20)), points, reapplies, edit rng)
}
