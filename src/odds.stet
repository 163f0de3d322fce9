// Gives any team's chance of any places, from what the bounds prove and what the trials saw.
import ./bounds
import ./chance { Chance, Estimate }
import ./league { League, Places, Result, TeamId }
import ./standings
import ./tally { Tally, Trial, TrialCount }

// `least_trials` is the fewest trials that an estimate may rest on.
pub type Odds {
  pub readonly league: League,
  pub readonly tally: Tally,
  pub readonly least_trials: TrialCount,
  pub readonly possible_places: List<Places>,
}
  claim bounds.always_hold(@league, @possible_places)
  claim bounds.are_pairwise(@league, @possible_places)

pub fn Odds.new(take league: League, take tally: Tally, least_trials: TrialCount) -> Odds {
  claim identical(result.league, old league) and identical(result.tally, old tally)
  claim result.least_trials == least_trials

  possible_places = bounds.possible_places(league)
  Odds { league, tally, least_trials, possible_places }
}

spec fn agrees_with_finish(label: Chance, places: Places, place: Int) -> Bool {
  if places.first <= place <= places.last {
    label is not :eliminated
  } else {
    label is not :certain
  }
}

// Whether a team's label for these places is still true if the season ends in this order.
pub spec fn survives(label: Chance, team: TeamId, places: Places, order: [TeamId]) -> Bool {
  every at, finisher in order {
    if finisher == team { agrees_with_finish(label, places, at + 1) }
  }
}

// Whether a chance that's estimated is the share of these trials that had the finish.
pub spec fn reports(chance: Chance, trials: [Trial], team: TeamId, places: Places) -> Bool {
  match chance {
    :certain | :eliminated | :too_few_trials => true
    :estimated(estimate) => {
      estimate.trials == trials.size
        and estimate.hits == trials.count(trial => trial.has_finish(team, places))
    }
  }
}

// Whether the bounds put the team wholly inside these places, or wholly outside them.
pub spec fn Odds.settles(self, team: TeamId, places: Places) -> Bool {
  possible = @possible_places.get(team) else return false
  is_inside = places.first <= possible.first and possible.last <= places.last
  is_inside or possible.last < places.first or places.last < possible.first
}

pub fn Odds.chance(self, team: TeamId, places: Places) -> Chance {
  spec best = @possible_places[team].first
  spec worst = @possible_places[team].last
  claim (result is :certain) == (places.first <= best and worst <= places.last)
  claim if result is :eliminated { worst < places.first or places.last < best }
  claim (result is :too_few_trials)
    == (not @settles(team, places) and @tally.trials < @least_trials)
  claim if result is :estimated(estimate) {
    estimate.hits == @tally.hits(team, places) and estimate.trials == @tally.trials
  }

  claim reports(result, @tally.counted, team, places)

  // No later result, and no way of breaking a tie, can make either label false.
  claim every results: [Result] {
    every order: [TeamId] {
      if standings.is_possible_table(@league, results, order) {
        survives(result, team, places, order)
      }
    }
  }

  possible = @possible_places[team]
  if places.first <= possible.first and possible.last <= places.last { return :certain }
  if possible.last < places.first or places.last < possible.first { return :eliminated }
  if @tally.trials < @least_trials { return :too_few_trials }
  :estimated(Estimate { hits: @tally.hits(team, places), trials: @tally.trials })
}

// What's certain or eliminated stays so at every later moment, whatever the trials saw.
pub proof fn labels_stay(before: Odds, after: Odds, team: TeamId, places: Places) {
  require bounds.never_widen(before.league, after.league), team < before.league.teams.size
  claim if before.chance(team, places) returns was {
    if after.chance(team, places) returns now { was is not :certain | :eliminated or now == was }
  }
}
