// Proves that a team's possible places only narrow as the season goes on. Nothing here runs.
part of bounds

pub proof fn only_narrow(league: League, later: League) {
  require league.leads_to(later)
  claim never_widen(league, later)

  prove every team in 0..league.teams.size {
    points_if(league, team, league.points.loss) <= points_if(later, team, league.points.loss)
      and points_if(later, team, league.points.win) <= points_if(league, team, league.points.win)
  } by {
    reach_narrows(league.points, league.matches, later.matches, team)
  }
}

// Measured from losing every match, or from winning every one, an open match counts for nothing,
// so the order of the open matches doesn't matter.
proof fn reach_narrows(points: Points, before: [Match], after: [Match], team: Int) {
  require before.size == after.size
  require every at, game in before { game.state is not :finished or after[at] == game }

  spec extra = after.sum(game => Int(team == game.home) + Int(team == game.away))
    - before.sum(game => Int(team == game.home) + Int(team == game.away))
  claim before.sum(game => match_points_if(points, game, team, points.loss)) + extra * points.loss
    <= after.sum(game => match_points_if(points, game, team, points.loss))
  claim before.sum(game => match_points_if(points, game, team, points.win)) + extra * points.win
    >= after.sum(game => match_points_if(points, game, team, points.win))

  if not before.is_empty() {
    reach_narrows(points, before[..before.size - 1], after[..after.size - 1], team)
  }
}
