// The odds as they stand, and as they would be after each result that's still open today.
import ./chance { Estimate }
import ./league { League, Match, Outcome }
import ./odds { Odds }
import ./trials { Split }

pub type TrialCount = Int where it >= 1

pub type TodayMatch { pub readonly game: Match, by_outcome: List<Odds> }

fn TodayMatch.new(league: League, split: Split) -> TodayMatch {
  by_outcome = Outcome.all.map(outcome => {
    // The bounds read only points, so any score with this outcome gives the same ones.
    var supposed = league
    supposed.matches[split.match_at].finish_with(outcome)
    Odds.new(supposed, split.by_outcome[Int(outcome)])
  })

  TodayMatch { game: league.matches[split.match_at], by_outcome }
}

pub fn TodayMatch.odds_after(self, outcome: Outcome) -> read Odds { @by_outcome[Int(outcome)] }

pub fn TodayMatch.chance_of(self, outcome: Outcome) -> Estimate {
  Estimate {
    hits: @odds_after(outcome).tally.trials,
    trials: @by_outcome.sum(odds => odds.tally.trials),
  }
}

pub data Forecast { odds: Odds, today: List<TodayMatch> }

pub fn Forecast.new(league: League, trial_count: TrialCount, seed: Int) -> Forecast {
  claim identical(result.odds.league, league)

  counts = trials.run(league, trial_count, seed)
  Forecast {
    odds: Odds.new(league, counts.overall),
    today: counts.today.map(split => TodayMatch.new(league, split)),
  }
}
