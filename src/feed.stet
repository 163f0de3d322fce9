// Writes the odds as JSON, for the provider's own programs.
import json { Json }
import ./chance { Chance }
import ./forecast { Forecast }
import ./league { League, Outcome, Places, TeamId }
import ./moves { Move }
import ./stakes { Stake }

data Feed { trials: Int, today: List<MatchEntry>, teams: List<TeamEntry> }

Feed is Json

data Update { line: Int, moves: List<MoveEntry>, odds: Feed }

Update is Json

data MoveEntry { team: Text, zone: Text, before: ChanceEntry, after: ChanceEntry }
data MatchEntry { home: Text, away: Text, outcomes: ByOutcome }
data ZoneEntry { name: Text, chance: ChanceEntry }
data StakeEntry { home: Text, away: Text, zone: Text, swing: F64, chance_after: ByOutcome }
data ByOutcome { home_win: ChanceEntry, draw: ChanceEntry, away_win: ChanceEntry }

data TeamEntry {
  name: Text,
  zones: List<ZoneEntry>,
  places: List<ChanceEntry>,
  matters_most: List<StakeEntry>,
}

// Only a percentage has a `probability`, so a reader can't take "unlikely" for a chance of zero.
data ChanceEntry { label: Text, probability: F64? }

fn chance_entry(chance: Chance) -> ChanceEntry {
  var entry = ChanceEntry { label: chance.text(), probability: none }
  if chance is :estimated(estimate) and estimate.is_percentage() {
    entry.probability = estimate.fraction()
  }

  entry
}

fn by_outcome(chance: fn(Outcome) -> Chance) -> ByOutcome {
  ByOutcome {
    home_win: chance_entry(chance(:home_win)),
    draw: chance_entry(chance(:draw)),
    away_win: chance_entry(chance(:away_win)),
  }
}

fn stake_entry(league: League, stake: Stake) -> StakeEntry {
  StakeEntry {
    home: league.teams[stake.today.game.home].name,
    away: league.teams[stake.today.game.away].name,
    zone: stake.zone.name,
    swing: stake.swing,
    chance_after: by_outcome(outcome => stake.chance_after(outcome)),
  }
}

fn team_entry(forecast: Forecast, team: TeamId) -> TeamEntry {
  odds = forecast.odds
  league = odds.league
  TeamEntry {
    name: league.teams[team].name,
    zones: league.zones.map(zone => ZoneEntry {
      name: zone.name,
      chance: chance_entry(odds.chance(team, zone.places)),
    }),
    places: List.filled_by(league.teams.size, at => {
      chance_entry(odds.chance(team, Places.only(at + 1)))
    }),
    matters_most: stakes.biggest(forecast, team).map(stake => stake_entry(league, stake)),
  }
}

fn Feed.new(forecast: Forecast) -> Feed {
  league = forecast.odds.league
  Feed {
    trials: forecast.odds.tally.trials,
    today: forecast.today.map(today => MatchEntry {
      home: league.teams[today.game.home].name,
      away: league.teams[today.game.away].name,
      outcomes: by_outcome(outcome => :estimated(today.chance_of(outcome))),
    }),
    teams: league.team_ids().map(team => team_entry(forecast, team)),
  }
}

pub fn text(forecast: Forecast) -> Text uses nothing { "{json.encode(Feed.new(forecast))}\n" }

// The odds after a line of events, or the opening odds as line 0.
pub fn update(forecast: Forecast, line: Int, moves: [Move]) -> Text uses nothing {
  entries = moves.map(move => MoveEntry {
    team: forecast.odds.league.teams[move.team].name,
    zone: move.zone.name,
    before: chance_entry(move.before),
    after: chance_entry(move.after),
  })

  "{json.encode(Update { line, moves: entries, odds: Feed.new(forecast) })}\n"
}
