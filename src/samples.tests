// Small leagues and results for tests to share.
import ./league { League, Match, Progress, Result, Score, Team, TeamId }

// A league whose teams are named A, B, C and so on.
pub fn league_of(team_count: u8) -> League {
  League {
    teams: List.filled_by(team_count, id => Team {
      name: "{Char(u8(65 + id))}",
      scoring_rate: 1.4,
    }),
  }
}

pub fn played(home: TeamId, home_goals: Size, away_goals: Size, away: TeamId) -> Result {
  Result { home, away, score: Score { home: home_goals, away: away_goals } }
}

pub fn finished(home: TeamId, home_goals: Size, away_goals: Size, away: TeamId) -> Match {
  Match { home, away, score: Score { home: home_goals, away: away_goals }, state: :finished }
}

pub fn live(home: TeamId, home_goals: Size, away_goals: Size, away: TeamId, minute: u8) -> Match {
  Match { ..finished(home, home_goals, away_goals, away), state: :live(Progress { minute }) }
}

pub fn fixture(home: TeamId, away: TeamId) -> Match { Match { home, away, state: :scheduled } }
