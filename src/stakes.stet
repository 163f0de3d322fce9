// Finds which of today's matches matter most to a team.
import ./chance { Chance, Estimate }
import ./forecast { Forecast, TodayMatch }
import ./league { Outcome, Places, TeamId, Zone }
import ./odds
import ./tally { Tally }

const stakes_per_team = 3

// A smaller swing wouldn't show in a percentage with one decimal.
const least_swing = 0.001

// A match that makes no difference reaches this G statistic by luck about once in 20,000 tests.
const least_evidence = 20.0

// Luck adds about 1 to a G statistic for each further part that the trials are divided into. Asking
// for twice that keeps a false alarm about as rare, however many scores a match can end with.
const evidence_per_part = 2.0

// What a match puts at stake. `swing` is how far its final score will move the team's chance of
// finishing in the zone, on average.
pub data Stake { today: read TodayMatch, team: TeamId, zone: Zone, swing: F64 }

pub fn Stake.chance_after(self, outcome: Outcome) -> Chance {
  claim @today.is_founded_after(outcome, result, @team, @zone.places)
  claim @today.is_safe_after(outcome, result, @team, @zone.places)
  claim odds.reports(result, @today.played_with(outcome), @team, @zone.places)

  @today.chance_after(outcome, @team, @zone.places)
}

// Returns the matches that matter most, first those that move the team's chance of one of the
// league's zones, and then those that only move it up or down the table.
pub fn biggest(forecast: Forecast, team: TeamId) -> List<Stake> {
  league = forecast.odds.league
  top_places = List.filled_by(league.teams.size - 1, at => Zone {
    name: "Top {at + 1}",
    places: Places { first: 1, last: at + 1 },
  })

  var for_zones = List<Stake>(), for_places = List<Stake>()
  for today in forecast.today {
    if biggest_in(today, team, league.zones) is some(stake) {
      for_zones.push(stake)
    } else if biggest_in(today, team, top_places) is some(stake) {
      for_places.push(stake)
    }
  }

  var ranked =
    for_zones.sorted_by(stake => -stake.swing) + for_places.sorted_by(stake => -stake.swing)
  ranked.truncate(stakes_per_team)
  ranked
}

fn biggest_in(today: TodayMatch, team: TeamId, zones: [Zone]) -> Stake? {
  from today

  var stakes = List<Stake>()
  for zone in zones {
    estimates = estimates_by_ending(today, team, zone.places)
    if is_measurable(estimates) {
      stakes.push(Stake { today, team, zone, swing: swing(estimates) })
    }
  }

  stakes.max_by(stake => stake.swing)
}

// Returns the team's chance after each way that the match ended. Goals can decide a tiebreaker, so
// that's each final score where the trials show that they count. Elsewhere it's each outcome, since
// so many small parts would only add noise.
fn estimates_by_ending(today: TodayMatch, team: TeamId, places: Places) -> List<Estimate> {
  by_outcome =
    Outcome.all.filter_map(outcome => estimate_from(today.odds_after(outcome).tally, team, places))
  by_score = today.by_score.filter_map(tally => estimate_from(tally, team, places))
  needed = least_evidence + evidence_per_part * F64(by_score.size - by_outcome.size)
  if evidence(by_score) - evidence(by_outcome) >= needed { by_score } else { by_outcome }
}

// Returns none for an ending that no trial had.
fn estimate_from(tally: Tally, team: TeamId, places: Places) -> Estimate? {
  if tally.trials == 0 { return none }
  Estimate { hits: tally.hits(team, places), trials: tally.trials }
}

fn is_measurable(parts: [Estimate]) -> Bool {
  swing(parts) >= least_swing and evidence(parts) >= least_evidence
}

fn pooled(parts: [Estimate]) -> Estimate {
  Estimate { hits: parts.sum(part => part.hits), trials: parts.sum(part => part.trials) }
}

fn swing(parts: [Estimate]) -> F64 {
  whole = pooled(parts)
  parts.sum(part => F64(part.trials) * (part.fraction() - whole.fraction()).abs())
    / F64(whole.trials)
}

// The G statistic, which measures how unlikely it is that the parts differ only by sampling noise.
fn evidence(parts: [Estimate]) -> F64 {
  2.0 * (parts.sum(log_likelihood) - log_likelihood(pooled(parts)))
}

fn log_likelihood(estimate: Estimate) -> F64 {
  [estimate.hits, estimate.trials - estimate.hits].sum(count => {
    if count == 0 { 0.0 } else { F64(count) * (F64(count) / F64(estimate.trials)).ln() }
  })
}
