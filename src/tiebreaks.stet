// Separates teams that are level on points.
import ./league { League, Result, TeamId, Tiebreaker }
import ./standings { Row }

type Season { league: read League, results: [Result], rows: [Row] }

// Returns a rank for each team, by its id. Of two teams that are level on points, the one with the
// lower rank finishes higher.
pub fn ranks(league: League, results: [Result], rows: [Row], lots: [TeamId]) -> List<Int> {
  claim result.size == rows.size

  season = Season { league, results, rows }
  var order = copy lots
  order.sort_by_int(team => -rows[team].points)

  var by_team = List.filled(rows.size, 0)
  for level in order.chunks_by(team => rows[team].points) {
    for rank, team in season.separate(level, league.tiebreakers) { by_team[team] = rank }
  }

  by_team
}

// Returns the first of the tiebreakers that are read from one table. Head-to-head ones in a row
// share a mini table, even if the first of them separates some of its teams.
fn next_stage(tiebreakers: [Tiebreaker]) -> [Tiebreaker] {
  end = tiebreakers.find_where(later => later.is_head_to_head != tiebreakers[0].is_head_to_head)
  tiebreakers[..end else tiebreakers.size]
}

// Orders teams that are level so far. The sort is stable, so teams that stay level keep the order
// of their lots.
fn Season.separate(self, level: [TeamId], tiebreakers: [Tiebreaker]) -> List<TeamId> {
  if level.size == 1 or tiebreakers.is_empty() { return level }

  stage = next_stage(tiebreakers)
  is_head_to_head = stage[0].is_head_to_head
  rows = if is_head_to_head {
    standings.mini_table(@league.points, @results, level)
  } else {
    level.map(team => @rows[team])
  }

  var entries = List.filled_by(level.size, at => Entry {
    team: level[at],
    values: stage.map(tiebreaker => rows[at].value(tiebreaker.measure)),
  })

  entries.sort_with((a, b) => a.values > b.values)

  groups = entries.chunks_by(entry => entry.values[..])
  starts_again = is_head_to_head and @league.reapply_head_to_head and groups.size > 1
  remaining = if starts_again { tiebreakers } else { tiebreakers[stage.size..] }
  groups.flat_map(group => @separate(group.map(entry => entry.team), remaining))
}

// A team, with its value for each tiebreaker in a stage.
type Entry { team: TeamId, values: List<Int> }
