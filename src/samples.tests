// Small leagues and results for tests to share.
import random { Rng }
import ./league {
  League, Match, Places, Points, Progress, Result, Score, Team, TeamId, Tiebreaker, Zone,
}

// A league whose teams are named A, B, C and so on.
pub fn league_of(team_count: u8) -> League {
  League {
    teams: List.filled_by(team_count, id => Team {
      name: "{Char(u8(65 + id))}",
      scoring_rate: 1.4,
    }),
  }
}

pub fn played(home: TeamId, home_goals: Size, away_goals: Size, away: TeamId) -> Result {
  Result { home, away, score: Score { home: home_goals, away: away_goals } }
}

pub fn finished(home: TeamId, home_goals: Size, away_goals: Size, away: TeamId) -> Match {
  Match { home, away, score: Score { home: home_goals, away: away_goals }, state: :finished }
}

pub fn live(home: TeamId, home_goals: Size, away_goals: Size, away: TeamId, minute: u8) -> Match {
  Match { ..finished(home, home_goals, away_goals, away), state: :live(Progress { minute }) }
}

pub fn fixture(home: TeamId, away: TeamId) -> Match { Match { home, away, state: :scheduled } }

// Any other team. Counting on from this one, and around, can't come back to it.
pub fn random_opponent(team: Int, team_count: Int, edit rng: Rng) -> Int {
  (team + rng.between(1, team_count - 1)) % team_count
}

// A home team and a different away team.
pub fn random_pair(team_count: Int, edit rng: Rng) -> (Int, Int) {
  home = rng.below(team_count)
  (home, random_opponent(home, team_count, edit rng))
}

// Two to five teams, with their own points, adjustments and tiebreakers, and matches in any state.
pub fn random_league(seed: u32) -> League {
  var rng = random.new(seed)
  var league = league_of(u8(rng.between(2, 5)))
  team_count = league.teams.size
  loss = u8(rng.below(2))
  draw = loss + u8(rng.below(2))
  league.points = Points { win: draw + u8(rng.below(3)), draw, loss }
  league.tiebreakers = rng.sample(Tiebreaker.all, rng.below(4))
  league.zones = [
    Zone { name: "Title", places: Places.only(1) },
    Zone { name: "Down", places: Places { first: rng.between(2, team_count), last: team_count } },
  ]

  for edit team in league.teams { team.points_adjustment = i32(rng.between(-4, 2)) }

  open_count = rng.below(5)
  for at in 0..open_count + rng.below(8) {
    (home, away) = random_pair(team_count, edit rng)
    league.matches.push(match rng.below(3) {
      _ if at >= open_count => finished(home, rng.below(3), rng.below(3), away)
      0 => live(home, rng.below(4), rng.below(4), away, u8(rng.below(100)))
      1 => Match { home, away, state: :later_today }
      else => fixture(home, away)
    })
  }

  rng.shuffle(edit league.matches)
  league
}

// Every combination of wins, draws and losses in the matches that aren't finished.
pub fn every_ending(league: League) -> List<List<Result>> {
  var endings: List<List<Result>> = [[]]
  for game in league.matches {
    level = max(game.score.home, game.score.away)
    scores: List<(Size, Size)> = if game.state is :finished {
      [(game.score.home, game.score.away)]
    } else {
      [(level + 1, level), (level, level), (level, level + 1)]
    }

    endings = endings.flat_map(earlier => {
      scores.map(((home, away)) => earlier + [played(game.home, home, away, game.away)])
    })
  }

  endings
}
