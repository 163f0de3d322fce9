// Proves that the word that's shown for a chance says what the trials saw. Nothing here runs.
part of forecast

// A finish is unlikely or eliminated just when no trial had it, and likely or certain just when
// every trial had it.
spec fn is_fair_word(word: Str, played: [Trial], team: TeamId, places: Places) -> Bool {
  never_seen = every trial in played { not trial.has_finish(team, places) }
  always_seen = every trial in played { trial.has_finish(team, places) }
  (word == "unlikely" or word == "eliminated") == never_seen
    and (word == "likely" or word == "certain") == always_seen
}

pub proof fn words_match_the_trials(forecast: Forecast, team: TeamId, places: Places) {
  spec team_count = forecast.odds.league.teams.size

  require team < team_count, 1 <= places.first <= places.last <= team_count

  spec played = forecast.odds.tally.counted
  claim if forecast.odds.chance(team, places) returns shown {
    if shown.text() returns word {
      word != "too few trials" and is_fair_word(word, played, team, places)
    }
  }

  if forecast.odds.chance(team, places) returns shown {
    is_worded_fairly(shown, played, team_count, team, places)
  }
}

// The same under "If home win" and the like, of the trials that had that outcome, unless they
// were too few.
pub proof fn words_after_an_outcome_match_its_trials(
  forecast: Forecast,
  number: Int,
  outcome: Outcome,
  team: TeamId,
  places: Places,
) {
  spec team_count = forecast.odds.league.teams.size

  require team < team_count, 1 <= places.first <= places.last <= team_count
  require 0 <= number < forecast.today.size

  spec today = forecast.today[number]
  spec played = trials.with_outcome(forecast.odds.tally.counted, today.match_at, outcome)

  require not played.is_empty()

  claim if today.chance_after(outcome, team, places) returns shown {
    if shown.text() returns word {
      if word == "too few trials" {
        played.size < 100
      } else {
        is_fair_word(word, played, team, places)
      }
    }
  }

  if today.chance_after(outcome, team, places) returns shown {
    is_worded_fairly(shown, played, team_count, team, places)
  }
}

proof fn is_worded_fairly(
  chance: Chance,
  played: [Trial],
  team_count: Int,
  team: TeamId,
  places: Places,
) {
  require not played.is_empty(), team < team_count, odds.reports(chance, played, team, places)
  require every trial in played {
    standings.fills_each_place_once(trial.order, team_count)
      and odds.survives(chance, team, places, trial.order)
  }

  claim if chance.text() returns word {
    chance is :too_few_trials or is_fair_word(word, played, team, places)
  }

  prove every trial in played { trial.order.has(team) } by { has_every_team(trial.order) }
}

proof fn has_every_team(order: [TeamId]) {
  require standings.fills_each_place_once(order, order.size)
  claim every team in 0..order.size { order.has(team) }
}
