import ./league { League, Match }
import ./samples { league_of, live }

// Returns the home team and the zone of each match that matters to `team`.
fn matters_to(team: TeamId, points: [i32], take matches: List<Match>) -> List<(TeamId, Text)> {
  zones = [Zone { name: "Title", places: Places.only(1) }]
  var league = League { ..league_of(u8(points.size)), matches, zones }
  for id, start in points { league.teams[id].points_adjustment = start }
  forecast = Forecast.new(league, 4000, 1)
  biggest(forecast, team).map(stake => (stake.today.game.home, stake.zone.name))
}

test "a swing is the average move in a chance" {
  // From 50%, a quarter of the trials move up 30 points, and the rest move down 10.
  parts = [Estimate { hits: 80, trials: 100 }, Estimate { hits: 120, trials: 300 }]
  expect (swing(parts) - 0.15).abs() < 1e-12
  expect swing(parts[..1]) == 0.0
}

test "one lucky trial of a rare result isn't evidence" {
  common = Estimate { hits: 20, trials: 10_000 }
  expect evidence([common, Estimate { hits: 1, trials: 1 }]) < least_evidence
  expect evidence([common, Estimate { hits: 10, trials: 50 }]) > least_evidence
}

test "a rival's match matters, and one far below doesn't" {
  matches = [live(3, 0, 0, 4, 10), live(1, 0, 0, 2, 10)]
  expect matters_to(0, [30, 28, 10, 1, 0], matches) == [(1, "Title")]
}

test "a match that's all but over matters less than a close one" {
  matches = [live(0, 2, 0, 2, 70), live(1, 0, 0, 3, 40)]
  expect matters_to(0, [30, 31, 1, 0], matches) == [(1, "Title"), (0, "Title")]
}

test "a team with no zone at stake is told what moves its place" {
  expect matters_to(3, [30, 28, 10, 2, 0], [live(1, 0, 0, 4, 10)]) == [(1, "Top 4")]
}

test "a zone comes before a bigger swing in place" {
  matches = [live(2, 0, 0, 4, 10), live(1, 0, 1, 3, 60)]
  expect matters_to(1, [32, 30, 28, 1, 0], matches) == [(1, "Title"), (2, "Top 2")]
}

test "only the three biggest are listed" {
  matches = [live(1, 0, 1, 5, 40), live(2, 0, 0, 6, 75), live(3, 1, 0, 7, 5), live(4, 0, 0, 8, 5)]
  expect matters_to(0, [30, 28, 28, 28, 28, 0, 0, 0, 0], matches).map(stake => stake.0) == [3, 4, 2]
}
