import ./league { Tiebreaker }
import ./samples { league_of, played }

fn order_by(tiebreakers: [Tiebreaker], results: [Result]) -> List<TeamId> {
  finishing_order(League { ..league_of(4), tiebreakers }, results, [0, 1, 2, 3])
}

test "a row adds up a team's matches at home and away" {
  rows = add_up(league_of(3), [played(0, 2, 2, 1), played(2, 1, 3, 0), played(1, 1, 0, 0)])
  expect rows[0] == Row {
    played: 3,
    points: 4,
    wins: 1,
    away_wins: 1,
    goals_for: 5,
    goals_against: 4,
    away_goals: 3,
  }
}

test "a league sets its own points, and can deduct some" {
  var league = League { ..league_of(2), points: Points { win: 2 } }
  league.teams[0].points_adjustment = -3
  expect add_up(league, [played(0, 1, 0, 1)]).map(row => row.points) == [-1, 0]
  expect finishing_order(league, [played(0, 1, 0, 1)], [0, 1]) == [1, 0]
}

test "tiebreakers apply in the league's order" {
  results = [played(0, 2, 0, 2), played(3, 3, 4, 1)]
  expect order_by([:goal_difference, :goals_for], results) == [0, 1, 3, 2]
  expect order_by([:goals_for, :goal_difference], results) == [1, 0, 3, 2]
  expect order_by([:wins, :away_wins], results) == [1, 0, 2, 3]
  expect order_by([:away_goals], results) == [1, 0, 2, 3]
}

test "lots decide only between teams that nothing else separates" {
  league = League { ..league_of(4), tiebreakers: [:goal_difference] }
  expect finishing_order(league, [played(0, 1, 0, 1)], [3, 1, 2, 0]) == [0, 3, 2, 1]
}
