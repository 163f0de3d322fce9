// Plays out what's left of one match, a minute at a time.
import random { Rng }
import ./league { Dismissed, Factors, League, Match, Progress, Score, State }

const regular_minutes = 90

// The time that's added at the end of a match, until the real figure is announced.
const usual_added_minutes = 5

// One side's chance of scoring in a minute, which depends on the score.
pub data GoalChances { leading: F64, level: F64, trailing: F64 }

pub fn GoalChances.are_probabilities(self) -> Bool {
  [@leading, @level, @trailing].all(chance => 0.0 <= chance <= 1.0)
}

fn GoalChances.with_lead(self, lead: Int) -> F64 {
  if lead > 0 { @leading } else if lead == 0 { @level } else { @trailing }
}

// What's left of a match. It's worked out once, and played in every trial.
pub data Rest { minutes: Size, home: GoalChances, away: GoalChances }

pub fn rest_of(league: League, game: Match) -> Rest {
  claim (result.minutes == 0) == (game.state is :finished)

  home = league.teams[game.home]
  away = league.teams[game.away]
  factors = league.factors
  home_rate = home.scoring_rate * away.conceding_factor * factors.home
  away_rate = away.scoring_rate * home.conceding_factor * factors.away
  progress = if game.state is :live(so_far) { so_far } else { Progress {} }
  Rest {
    minutes: minutes_left(game.state),
    home: goal_chances(factors, home_rate, progress.home_dismissed, progress.away_dismissed),
    away: goal_chances(factors, away_rate, progress.away_dismissed, progress.home_dismissed),
  }
}

fn minutes_left(state: State) -> Size {
  match state {
    :finished => 0
    :later_today | :scheduled => regular_minutes + usual_added_minutes
    :live(progress) => {
      added: Int = progress.added_minutes else usual_added_minutes

      // Until the final whistle there's time for a goal, whatever the clock says.
      max(regular_minutes + added - progress.minute, 1)
    }
  }
}

fn goal_chances(factors: Factors, rate: F64, own: Dismissed, opponents: Dismissed) -> GoalChances {
  per_match = rate * factors.own_dismissal.powi(own) * factors.opponent_dismissal.powi(opponents)
  level = per_match / F64(regular_minutes + usual_added_minutes)
  GoalChances { leading: level * factors.leading, level, trailing: level * factors.trailing }
}

// Returns the final score.
pub fn Rest.play(self, start: Score, edit rng: Rng) -> Score {
  claim start.home <= result.home <= start.home + @minutes
  claim start.away <= result.away <= start.away + @minutes

  var score = start
  for minute in 0..@minutes {
    // Each side keeps its goals, and adds at most one a minute.
    invariant start.home <= score.home <= start.home + minute
      and start.away <= score.away <= start.away + minute

    lead = score.home - score.away
    if rng.chance(@home.with_lead(lead)) { score.home += 1 }
    if rng.chance(@away.with_lead(-lead)) { score.away += 1 }
  }

  score
}
