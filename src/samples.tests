// Small leagues and results for tests to share.
import ./league { League, Result, Score, Team, TeamId }

// A league whose teams are named A, B, C and so on.
pub fn league_of(team_count: u8) -> League {
  League { teams: List.filled_by(team_count, id => Team { name: "{Char(u8(65 + id))}" }) }
}

pub fn played(home: TeamId, home_goals: Size, away_goals: Size, away: TeamId) -> Result {
  Result { home, away, score: Score { home: home_goals, away: away_goals } }
}
