// Separates teams that are level on points.
import ./league { League, TeamId, Tiebreaker }
import ./standings { Row }

// Returns a rank for each team, by its id. Of two teams that are level on points, the one with the
// lower rank finishes higher.
pub fn ranks(league: League, rows: [Row], lots: [TeamId]) -> List<Int> {
  claim result.size == rows.size

  var order = copy lots
  order.sort_by_int(team => -rows[team].points)

  var by_team = List.filled(rows.size, 0)
  for level in order.chunks_by(team => rows[team].points) {
    for rank, team in separate(rows, level, league.tiebreakers) { by_team[team] = rank }
  }

  by_team
}

// Orders teams that are level so far. The sort is stable, so teams that stay level keep the order
// of their lots.
fn separate(rows: [Row], level: [TeamId], tiebreakers: [Tiebreaker]) -> List<TeamId> {
  if level.size == 1 or tiebreakers.is_empty() { return level }

  var order = copy level
  order.sort_by_int(team => -measure(rows[team], tiebreakers[0]))
  order
    .chunks_by(team => measure(rows[team], tiebreakers[0]))
    .flat_map(still_level => separate(rows, still_level, tiebreakers[1..]))
}

// More is better.
fn measure(row: Row, tiebreaker: Tiebreaker) -> Int {
  match tiebreaker {
    :goal_difference => row.goal_difference()
    :goals_for => row.goals_for
    :away_goals => row.away_goals
    :wins => row.wins
    :away_wins => row.away_wins
  }
}
