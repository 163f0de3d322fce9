// The odds as they stand, and as they would be after each result that's still open today.
part lemmas/fair_words

import ./bounds
import ./chance { Chance, Estimate }
import ./league { League, Match, Outcome, Places, Result, TeamId }
import ./odds { Odds }
import ./standings
import ./tally { Tally, Trial, TrialCount }
import ./trials { Split }

// A result that fewer trials had gives a chance that's mostly noise.
pub const least_trials_after_result = 100

// `league` and `played` are the league and its trials, before any outcome is supposed. `by_score`
// has a tally for each final score that a trial had.
pub type TodayMatch {
  pub readonly league: ProofOnly<League>,
  pub readonly played: ProofOnly<List<Trial>>,
  pub readonly match_at: Size,
  pub readonly game: Match,
  pub readonly by_score: List<Tally>,
  by_outcome: List<Odds>,
}
  claim @match_at < @league.matches.size and @game == @league.matches[@match_at]
  claim trials.are_possible(@league, @played)
  claim @by_outcome.size == Outcome.all.size and every outcome: Outcome {
    bounds.hold_after(@league, @match_at, outcome, @by_outcome[Int(outcome)].possible_places)
      and @by_outcome[Int(outcome)].tally.counted
        == trials.with_outcome(@played, @match_at, outcome)
      and @by_outcome[Int(outcome)].least_trials == least_trials_after_result
  }

fn TodayMatch.new(league: League, played: ProofOnly<List<Trial>>, split: Split) -> TodayMatch {
  proved require trials.are_possible(league, played) and split.divides(played)
  claim identical(result.league, league) and result.played == played
  claim result.match_at == split.match_at

  TodayMatch {
    league: proof_only(league),
    played,
    match_at: split.match_at,
    game: league.matches[split.match_at],
    by_score: split.by_score.values(),
    by_outcome: Outcome.all.map(outcome => odds_supposing(league, split, outcome)),
  }
}

fn odds_supposing(league: League, split: Split, outcome: Outcome) -> Odds {
  claim bounds.hold_after(league, split.match_at, outcome, result.possible_places)
  claim identical(result.tally, split.by_outcome[Int(outcome)])
  claim result.least_trials == least_trials_after_result

  var supposed = league
  supposed.matches[split.match_at].finish_with(outcome)
  odds = Odds.new(supposed, split.by_outcome[Int(outcome)], least_trials_after_result)
  proof bounds.one_score_stands_for_all(league, odds.league, split.match_at, odds.possible_places)
  odds
}

pub fn TodayMatch.odds_after(self, outcome: Outcome) -> read Odds { @by_outcome[Int(outcome)] }

// The trials in which the match had this outcome.
pub spec fn TodayMatch.played_with(self, outcome: Outcome) -> [Trial] {
  trials.with_outcome(@played, @match_at, outcome)
}

// No ending in which the match has this outcome, by any score, can make the label false.
pub spec fn TodayMatch.is_safe_after(
  self,
  outcome: Outcome,
  label: Chance,
  team: TeamId,
  places: Places,
) -> Bool {
  every results: [Result] {
    every order: [TeamId] {
      if standings.is_possible_table(@league, results, order)
          and standings.has_outcome(results, @match_at, outcome) {
        odds.survives(label, team, places, order)
      }
    }
  }
}

// What the bounds settle is always shown, and anything else just when at least 100 trials had the
// outcome. The number is written out, so that a slip in the code's own can't carry over.
pub spec fn TodayMatch.is_founded_after(
  self,
  outcome: Outcome,
  chance: Chance,
  team: TeamId,
  places: Places,
) -> Bool {
  is_settled = @by_outcome[Int(outcome)].settles(team, places)
  match chance {
    :certain | :eliminated => is_settled
    :estimated(_) => not is_settled and @played_with(outcome).size >= 100
    :too_few_trials => not is_settled and @played_with(outcome).size < 100
  }
}

pub fn TodayMatch.chance_after(self, outcome: Outcome, team: TeamId, places: Places) -> Chance {
  claim @is_founded_after(outcome, result, team, places)
  claim @is_safe_after(outcome, result, team, places)
  claim odds.reports(result, @played_with(outcome), team, places)

  @odds_after(outcome).chance(team, places)
}

pub fn TodayMatch.chance_of(self, outcome: Outcome) -> Estimate {
  claim result.hits == @played_with(outcome).size
  claim result.trials == @played.size

  proof outcomes_add_up(@played, @match_at)
  Estimate {
    hits: @odds_after(outcome).tally.trials,
    trials: @by_outcome.sum(odds => odds.tally.trials),
  }
}

proof fn outcomes_add_up(played: [Trial], match_at: Size) {
  require every trial in played { match_at < trial.results.size }
  claim played.size
    == trials.with_outcome(played, match_at, :home_win).size
      + trials.with_outcome(played, match_at, :draw).size
      + trials.with_outcome(played, match_at, :away_win).size
}

pub type Forecast { pub readonly odds: Odds, pub readonly today: List<TodayMatch> }
  claim @odds.tally.trials >= @odds.least_trials
  claim trials.are_possible(@odds.league, @odds.tally.counted)
  claim every today in @today {
    identical(today.league, @odds.league) and today.played == @odds.tally.counted
  }

pub fn Forecast.new(league: League, trial_count: TrialCount, seed: Int) -> Forecast uses nothing {
  claim identical(result.odds.league, league)
  claim result.odds.tally.trials == trial_count
  claim result.odds.tally.counted == trials.run(league, trial_count, seed).overall.counted

  counts = trials.run(league, trial_count, seed)
  Forecast {
    odds: Odds.new(league, counts.overall, least_trials: 1),
    today: counts.today.map(split => TodayMatch.new(league, counts.overall.counted, split)),
  }
}
