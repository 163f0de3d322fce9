// The odds as they stand, and as they would be after each result that's still open today.
import ./bounds
import ./chance { Chance, Estimate }
import ./league { League, Match, Outcome, Places, Result, TeamId }
import ./odds { Odds }
import ./standings
import ./trials { Split }

pub type TrialCount = Int where it >= 1

// `league` is the league as it stands, before any outcome is supposed.
pub type TodayMatch {
  pub readonly league: ProofOnly<League>,
  pub readonly match_at: Size,
  pub readonly game: Match,
  by_outcome: List<Odds>,
}
  claim @match_at < @league.matches.size and @game == @league.matches[@match_at]
  claim @by_outcome.size == Outcome.all.size and every outcome: Outcome {
    bounds.hold_after(@league, @match_at, outcome, @by_outcome[Int(outcome)].possible_places)
  }

fn TodayMatch.new(league: League, split: Split) -> TodayMatch {
  claim identical(result.league, league) and result.match_at == split.match_at

  TodayMatch {
    league: proof_only(league),
    match_at: split.match_at,
    game: league.matches[split.match_at],
    by_outcome: Outcome.all.map(outcome => odds_supposing(league, split, outcome)),
  }
}

fn odds_supposing(league: League, split: Split, outcome: Outcome) -> Odds {
  claim bounds.hold_after(league, split.match_at, outcome, result.possible_places)

  var supposed = league
  supposed.matches[split.match_at].finish_with(outcome)
  odds = Odds.new(supposed, split.by_outcome[Int(outcome)])
  proof bounds.one_score_stands_for_all(league, odds.league, split.match_at, odds.possible_places)
  odds
}

pub fn TodayMatch.odds_after(self, outcome: Outcome) -> read Odds { @by_outcome[Int(outcome)] }

// No ending in which the match has this outcome, by any score, can make the label false.
pub spec fn TodayMatch.is_safe_after(
  self,
  outcome: Outcome,
  label: Chance,
  team: TeamId,
  places: Places,
) -> Bool {
  every results: [Result] {
    every order: [TeamId] {
      if standings.is_possible_table(@league, results, order)
          and standings.has_outcome(results, @match_at, outcome) {
        odds.survives(label, team, places, order)
      }
    }
  }
}

pub fn TodayMatch.chance_after(self, outcome: Outcome, team: TeamId, places: Places) -> Chance {
  claim @is_safe_after(outcome, result, team, places)

  @odds_after(outcome).chance(team, places)
}

pub fn TodayMatch.chance_of(self, outcome: Outcome) -> Estimate {
  Estimate {
    hits: @odds_after(outcome).tally.trials,
    trials: @by_outcome.sum(odds => odds.tally.trials),
  }
}

pub type Forecast { pub readonly odds: Odds, pub readonly today: List<TodayMatch> }
  claim every today in @today { identical(today.league, @odds.league) }

pub fn Forecast.new(league: League, trial_count: TrialCount, seed: Int) -> Forecast {
  claim identical(result.odds.league, league)

  counts = trials.run(league, trial_count, seed)
  Forecast {
    odds: Odds.new(league, counts.overall),
    today: counts.today.map(split => TodayMatch.new(league, split)),
  }
}
