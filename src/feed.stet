// Writes the odds as JSON, for the provider's own programs.
import json { Json }
import ./chance { Chance }
import ./forecast { Forecast }
import ./league { League, Outcome, Places, TeamId }
import ./stakes { Stake }

data Feed { trials: Int, today: List<MatchEntry>, teams: List<TeamEntry> }

Feed is Json

data MatchEntry { home: Text, away: Text, outcomes: ByOutcome }
data ZoneEntry { name: Text, chance: ChanceEntry }
data StakeEntry { home: Text, away: Text, zone: Text, swing: F64, chance_after: ByOutcome }
data ByOutcome { home_win: ChanceEntry, draw: ChanceEntry, away_win: ChanceEntry }

data TeamEntry {
  name: Text,
  zones: List<ZoneEntry>,
  places: List<ChanceEntry>,
  matters_most: List<StakeEntry>,
}

// Only a percentage has a `probability`, so a reader can't take "unlikely" for a chance of zero.
data ChanceEntry { label: Text, probability: F64? }

fn chance_entry(chance: Chance) -> ChanceEntry {
  var entry = ChanceEntry { label: chance.text(), probability: none }
  if chance is :estimated(estimate) and estimate.is_percentage() {
    entry.probability = estimate.fraction()
  }

  entry
}

fn by_outcome(chance: fn(Outcome) -> Chance) -> ByOutcome {
  ByOutcome {
    home_win: chance_entry(chance(:home_win)),
    draw: chance_entry(chance(:draw)),
    away_win: chance_entry(chance(:away_win)),
  }
}

fn stake_entry(league: League, stake: Stake) -> StakeEntry {
  StakeEntry {
    home: league.teams[stake.today.game.home].name,
    away: league.teams[stake.today.game.away].name,
    zone: stake.zone.name,
    swing: stake.swing,
    chance_after: by_outcome(outcome => stake.chance_after(outcome)),
  }
}

fn team_entry(forecast: Forecast, team: TeamId) -> TeamEntry {
  odds = forecast.odds
  league = odds.league
  TeamEntry {
    name: league.teams[team].name,
    zones: league.zones.map(zone => ZoneEntry {
      name: zone.name,
      chance: chance_entry(odds.chance(team, zone.places)),
    }),
    places: List.filled_by(league.teams.size, at => {
      chance_entry(odds.chance(team, Places.only(at + 1)))
    }),
    matters_most: stakes.biggest(forecast, team).map(stake => stake_entry(league, stake)),
  }
}

pub fn text(forecast: Forecast) -> Text uses nothing {
  league = forecast.odds.league
  feed = Feed {
    trials: forecast.odds.tally.trials,
    today: forecast.today.map(today => MatchEntry {
      home: league.teams[today.game.home].name,
      away: league.teams[today.game.away].name,
      outcomes: by_outcome(outcome => :estimated(today.chance_of(outcome))),
    }),
    teams: league.team_ids().map(team => team_entry(forecast, team)),
  }

  "{json.encode(feed)}\n"
}
