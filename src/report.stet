// Lays the odds out for a terminal.
import unicode
import ./league { League }
import ./standings

pub fn text(league: League) -> Text {
  results = league.results_so_far()
  rows = standings.add_up(league, results)
  var lines: List<List<Text>> = [["", "Team", "P", "GD", "Pts"]]
  for at, team in standings.finishing_order(league, results, league.team_ids()) {
    row = rows[team]
    lines.push([
      "{at + 1}",
      league.teams[team].name,
      "{row.played}",
      signed(row.goal_difference()),
      "{row.points}",
    ])
  }

  "Table, with live scores as they stand\n"
    + unicode.format_table(lines, [:right, :left, :right, :right, :right])
}

fn signed(number: Int) -> Text {
  if number > 0 { "+{number}" } else { "{number}" }
}
