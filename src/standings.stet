// Adds results up into a table, and puts its teams in order.
import ./league { League, Measure, Outcome, Points, Result, TeamId }
import ./tiebreaks

pub data Row {
  played: Int = 0,
  points: Int = 0,
  wins: Int = 0,
  away_wins: Int = 0,
  goals_for: Int = 0,
  goals_against: Int = 0,
  away_goals: Int = 0,
}

pub fn Row.goal_difference(self) -> Int { @goals_for - @goals_against }

// More is better.
pub fn Row.value(self, measure: Measure) -> Int {
  match measure {
    :points => @points
    :goal_difference => @goal_difference()
    :goals_for => @goals_for
    :away_goals => @away_goals
    :wins => @wins
    :away_wins => @away_wins
  }
}

fn Row.add(edit self, points: Points, scored: Int, conceded: Int, is_away: Bool) {
  @played += 1
  @points += points.earned(scored, conceded)
  @wins += Int(scored > conceded)
  @goals_for += scored
  @goals_against += conceded
  if is_away {
    @away_wins += Int(scored > conceded)
    @away_goals += scored
  }
}

// What one result is worth to a team, which is nothing if the team didn't play in it.
pub spec fn points_from(points: Points, game: Result, team: Int) -> Int {
  (for_home, for_away) = match game.score.outcome() {
    :home_win => (points.win, points.loss)
    :draw => (points.draw, points.draw)
    :away_win => (points.loss, points.win)
  }

  (if team == game.home { Int(for_home) } else { 0 })
    + (if team == game.away { Int(for_away) } else { 0 })
}

pub spec fn total_points(league: League, results: [Result], team: Int) -> Int {
  adjustment = if 0 <= team < league.teams.size { league.teams[team].points_adjustment } else { 0 }
  adjustment + results.sum(game => points_from(league.points, game, team))
}

// Returns a row for each team, by its id.
pub fn add_up(league: League, results: [Result]) -> List<Row> {
  claim result.size == league.teams.size
  claim every team, row in result { row.points == total_points(league, results, team) }

  var rows = league.teams.map(team => Row { points: team.points_adjustment })
  for at, game in results {
    invariant every team, row in rows { row.points == total_points(league, results[..at], team) }

    rows[game.home].add(league.points, game.score.home, game.score.away, is_away: false)
    rows[game.away].add(league.points, game.score.away, game.score.home, is_away: true)
  }

  rows
}

// Returns a row for each of these teams, in their order, from only the matches between them. A
// points adjustment belongs to no match, so it doesn't count here.
pub fn mini_table(points: Points, results: [Result], teams: [TeamId]) -> List<Row> {
  var rows = List.filled(teams.size, Row {})
  for game in results {
    home = teams.find(game.home) else continue
    away = teams.find(game.away) else continue
    rows[home].add(points, game.score.home, game.score.away, is_away: false)
    rows[away].add(points, game.score.away, game.score.home, is_away: true)
  }

  rows
}

pub spec fn fills_each_place_once(order: [TeamId], team_count: Int) -> Bool {
  order.size == team_count and is_permutation(order, range_list(0, team_count))
}

pub spec fn is_in_points_order(league: League, results: [Result], order: [TeamId]) -> Bool {
  every lower in 0..order.size {
    every higher in 0..lower {
      total_points(league, results, order[higher]) >= total_points(league, results, order[lower])
    }
  }
}

// Whether the season could end with these results and this order, under any tiebreakers at all.
pub spec fn is_possible_table(league: League, results: [Result], order: [TeamId]) -> Bool {
  league.can_end_as(results)
    and fills_each_place_once(order, league.teams.size)
    and is_in_points_order(league, results, order)
}

// Whether the match at this position in the results ended with this outcome.
pub spec fn has_outcome(results: [Result], match_at: Int, outcome: Outcome) -> Bool {
  0 <= match_at < results.size and results[match_at].score.outcome() == outcome
}

// Returns the teams from first place to last. `lots` lists every team, and decides the order of
// those that no tiebreaker separates.
pub fn finishing_order(league: League, results: [Result], lots: [TeamId]) -> List<TeamId> {
  claim fills_each_place_once(result, league.teams.size)
  claim is_in_points_order(league, results, result)

  rows = add_up(league, results)
  ranks = tiebreaks.ranks(league, results, rows, lots)
  var order = league.team_ids()
  order.sort_with((a, b) => {
    rows[a].points > rows[b].points or (rows[a].points == rows[b].points and ranks[a] < ranks[b])
  })

  order
}
