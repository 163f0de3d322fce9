import random
import ./league { League, Match, Tiebreaker }
import ./samples { finished, league_of, live, random_league }

// Returns the home team and the zone of each match that matters to `team`.
fn matters_to(team: TeamId, points: [i32], take matches: List<Match>) -> List<(TeamId, Text)> {
  zones = [Zone { name: "Title", places: Places.only(1) }]
  var league = League { ..league_of(u8(points.size)), matches, zones }
  for id, start in points { league.teams[id].points_adjustment = start }
  forecast = Forecast.new(league, 4000, 1)
  biggest(forecast, team).map(stake => (stake.today.game.home, stake.zone.name))
}

test "a swing is the average move in a chance" {
  // From 50%, a quarter of the trials move up 30 points, and the rest move down 10.
  parts = [Estimate { hits: 80, trials: 100 }, Estimate { hits: 120, trials: 300 }]
  expect (swing(parts) - 0.15).abs() < 1e-12
  expect swing(parts[..1]) == 0.0
}

test "one lucky trial of a rare result isn't evidence" {
  common = Estimate { hits: 20, trials: 10_000 }
  expect evidence([common, Estimate { hits: 1, trials: 1 }]) < least_evidence
  expect evidence([common, Estimate { hits: 10, trials: 50 }]) > least_evidence
}

test "a swing under a tenth of a point is left out, however sure it is" {
  common = Estimate { hits: 0, trials: 100_000 }
  expect is_measurable([common, Estimate { hits: 51, trials: 51 }])
  expect not is_measurable([common, Estimate { hits: 49, trials: 49 }])
}

test "a rival's match matters, and one far below doesn't" {
  matches = [live(3, 0, 0, 4, 10), live(1, 0, 0, 2, 10)]
  expect matters_to(0, [30, 28, 10, 1, 0], matches) == [(1, "Title")]
}

test "a match that's all but over matters less than a close one" {
  matches = [live(0, 2, 0, 2, 70), live(1, 0, 0, 3, 40)]
  expect matters_to(0, [30, 31, 1, 0], matches) == [(1, "Title"), (0, "Title")]
}

test "a match that's as good as won matters while its goals can decide the title" {
  // Team 0 will draw level on points with team 1, and needs one more goal to pass it.
  league = League {
    ..league_of(3),
    matches: [finished(1, 6, 1, 2), live(0, 5, 0, 2, 70)],
    tiebreakers: [:goal_difference, :goals_for],
    zones: [Zone { name: "Title", places: Places.only(1) }],
  }

  listed = biggest(Forecast.new(league, 2000, 1), each(0, 1))
  expect listed.map(stake => stake.zone.name) == ["Title"]
  expect listed[0].swing > 0.3
}

test "the many scores of a match that can't affect a team don't pass for a swing" {
  var league = League { ..league_of(4), matches: [finished(0, 0, 0, 1), live(2, 0, 0, 3, 0)] }
  for team in [0, 1] { league.teams[team].points_adjustment = 10 }
  scoring_rate = each(1.4, 28.0)
  for team in [2, 3] { league.teams[team].scoring_rate = scoring_rate }
  expect biggest(Forecast.new(league, each(50, 500, 5000), each(1..=3)), 0).is_empty()
}

test "a team with no zone at stake is told what moves its place" {
  expect matters_to(3, [30, 28, 10, 2, 0], [live(1, 0, 0, 4, 10)]) == [(1, "Top 4")]
}

test "a zone comes before a bigger swing in place" {
  matches = [live(2, 0, 0, 4, 10), live(1, 0, 1, 3, 60)]
  expect matters_to(1, [32, 30, 28, 1, 0], matches) == [(1, "Title"), (2, "Top 2")]
}

test "only the three biggest are listed" {
  matches = [live(1, 0, 1, 5, 40), live(2, 0, 0, 6, 75), live(3, 1, 0, 7, 5), live(4, 0, 0, 8, 5)]
  expect matters_to(0, [30, 28, 28, 28, 28, 0, 0, 0, 0], matches).map(stake => stake.0) == [3, 4, 2]
}

test "of the zones that a match moves, the one with the biggest swing is shown" {
  // A win takes team 0 to the top, and it would take a defeat, which is rarer, to make it last.
  title = Zone { name: "Title", places: Places.only(1) }
  down = Zone { name: "Down", places: Places.only(3) }
  var league = League { ..league_of(3), matches: [live(0, 0, 0, 2, 10)] }
  for id, start in [i32(10), 12, 9] { league.teams[id].points_adjustment = start }
  league.teams[2].scoring_rate = 0.7
  league.zones = if each(false, true) { [title, down] } else { [down, title] }
  expect biggest(Forecast.new(league, 2000, 1), 0).map(stake => stake.zone) == [title]
}

// A slow model, which works on a table of counts. Returns its swing and its G statistic.
fn model_figures(tallies: [Tally], team: TeamId, places: Places) -> (F64, F64) {
  rows = tallies.map(tally => (F64(tally.hits(team, places)), F64(tally.trials)))
  total = rows.sum(((_, trials)) => trials)
  share = rows.sum(((hits, _)) => hits) / total
  var moved = 0.0, g_statistic = 0.0
  for (hits, trials) in rows {
    moved += (hits - share * trials).abs() / total
    for (seen, expected) in [(hits, share * trials), (trials - hits, (1.0 - share) * trials)] {
      if seen > 0.0 { g_statistic += 2.0 * seen * (seen / expected).ln() }
    }
  }

  (moved, g_statistic)
}

// It's 0 for a swing that should be left out.
fn model_swing(today: TodayMatch, team: TeamId, places: Places) -> F64 {
  outcomes = Outcome.all.map(outcome => today.odds_after(outcome).tally)
  (outcome_swing, outcome_g) = model_figures(outcomes, team, places)
  (score_swing, score_g) = model_figures(today.by_score, team, places)
  further_rows = today.by_score.size - outcomes.count(tally => tally.trials > 0)
  moved = if score_g >= outcome_g + F64(20 + 2 * further_rows) {
    score_swing
  } else if outcome_g >= 20.0 {
    outcome_swing
  } else {
    0.0
  }

  if moved >= 0.001 { moved } else { 0.0 }
}

// Returns whether each of the matches to list is for a zone, and its swing.
fn model_stakes(forecast: Forecast, team: TeamId) -> List<(Bool, F64)> {
  league = forecast.odds.league
  var found = List<(Bool, F64)>()
  for today in forecast.today {
    var for_zone = 0.0, for_place = 0.0
    for zone in league.zones {
      for_zone = max(for_zone, model_swing(today, team, zone.places))
    }

    for last in 1..=league.teams.size {
      for_place = max(for_place, model_swing(today, team, Places { first: 1, last }))
    }

    if for_zone > 0.0 {
      found.push((true, for_zone))
    } else if for_place > 0.0 {
      found.push((false, for_place))
    }
  }

  found.sorted_by(entry => entry).reversed().first_items(3)
}

test "the matches that matter agree with a slow model" (seed: u32, has_zones: Bool) {
  var league = random_league(seed)
  if not has_zones { league.zones.clear() }
  forecast = Forecast.new(league, 300, seed)
  for team in league.team_ids() {
    listed = biggest(forecast, team)
    expected = model_stakes(forecast, team)
    expect listed.size == expected.size
    for at, stake in listed {
      (is_for_zone, expected_swing) = expected[at]
      places = stake.zone.places
      expect (stake.swing - expected_swing).abs() < 1e-12
      expect (stake.swing - model_swing(stake.today, team, places)).abs() < 1e-12
      expect league.zones.has(stake.zone) == is_for_zone
      expect is_for_zone or (places.first == 1 and stake.zone.name == "Top {places.last}")
      for outcome in Outcome.all {
        expect stake.chance_after(outcome) == stake.today.odds_after(outcome).chance(team, places)
      }
    }
  }
}

// Four teams that are close on points and goals, an outsider, and one match left to finish. Lots
// never decide a place, since the last tiebreaker is away wins, where no team can catch another.
fn league_with_one_match_left(seed: u32) -> League {
  var rng = random.new(seed)
  var league = league_of(5)
  outsider = 4
  others = Tiebreaker.all.filter(tiebreaker => tiebreaker != :away_wins)
  league.tiebreakers = rng.sample(others, rng.between(1, 3)) + [:away_wins]
  for team in 0..outsider {
    away_wins = 2 * team
    for _ in 0..away_wins { league.matches.push(finished(outsider, 0, 1, team)) }
    league.matches.push(finished(team, 10 - away_wins + rng.below(5), rng.below(3), outsider))
    league.teams[team].points_adjustment = i32(3 * (rng.below(2) - away_wins))
  }

  league.teams[outsider].points_adjustment = -10
  home = rng.below(outsider)
  away = samples.random_opponent(home, league.teams.size, edit rng)
  league.matches.push(
    if rng.chance(0.8) {
      live(home, rng.below(5), rng.below(5), away, u8(rng.below(95)))
    } else {
      Match { home, away, state: :later_today }
    }
  )

  league
}

// This doesn't ask how a swing is worked out. The last match takes a chance of p to 1 or to 0,
// whichever tiebreaker does it, and so moves it by 2p(1 - p) on average.
test "the season's last match gets the credit for all that's still open" (seed: u32) {
  league = league_with_one_match_left(seed)
  forecast = Forecast.new(league, 2000, seed)
  tally = forecast.odds.tally
  for team in league.team_ids() {
    var still_open = 0.0
    for last in 1..=league.teams.size {
      chance = F64(tally.hits(team, Places { first: 1, last })) / F64(tally.trials)
      still_open = max(still_open, 2.0 * chance * (1.0 - chance))
    }

    // In this many trials, up to three points of a swing can pass for sampling noise.
    swing_shown = biggest(forecast, team).sum(stake => stake.swing)
    expect still_open - 0.03 < swing_shown < still_open + 1e-12
  }
}
