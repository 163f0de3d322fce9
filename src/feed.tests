import ./chance { Estimate }
import ./league { Match, Zone }
import ./samples { finished, league_of, live, random_league }

fn entry_for(hits: Size) -> ChanceEntry { chance_entry(:estimated(Estimate { hits, trials: 4 })) }

test "only a percentage comes with a number" {
  expect entry_for(1) == ChanceEntry { label: "25.0%", probability: 0.25 }
  expect entry_for(0) == ChanceEntry { label: "unlikely", probability: none }
  expect entry_for(4) == ChanceEntry { label: "likely", probability: none }
}

test "the feed has today's matches, and each team's zones, places and stakes" {
  var league = League { ..league_of(2), zones: [Zone { name: "Title", places: Places.only(1) }] }
  league.teams[0].points_adjustment = 1
  league.matches = [live(0, 0, 0, 1, 30)]
  feed = json.decode<Feed>(text(Forecast.new(league, 500, 1)))
  expect feed.trials == 500
  expect feed.today.map(game => "{game.home} v {game.away}") == ["A v B"]

  // B takes the title just when it wins.
  chaser = feed.teams[1]
  away_win = feed.today[0].outcomes.away_win
  expect chaser.name == "B" and chaser.zones == [ZoneEntry { name: "Title", chance: away_win }]
  expect chaser.places[0] == away_win and feed.teams[0].places[1] == away_win

  after = chaser.matters_most[0].chance_after
  expect [after.home_win, after.draw, after.away_win].map(entry => entry.label)
    == ["eliminated", "eliminated", "certain"]
}

test "a team that's sure to finish last is certain to go down" {
  league = League {
    ..league_of(3),
    matches: [finished(0, 1, 0, 2), finished(0, 1, 0, 1), finished(1, 1, 0, 2)],
    zones: [Zone { name: "Down", places: Places { first: 2, last: 3 } }],
  }

  feed = json.decode<Feed>(text(Forecast.new(league, 10, 1)))
  expect feed.teams.map(team => team.zones[0].chance.label) == ["eliminated", "certain", "certain"]
}

test "a draw has its own chance, and a swing is a fraction" {
  var league = League { ..league_of(2), zones: [Zone { name: "Title", places: Places.only(1) }] }
  league.matches = [live(0, 0, 0, 1, 80)]
  feed = json.decode<Feed>(text(Forecast.new(league, 500, 1)))
  outcomes = feed.today[0].outcomes
  [some(home_win), some(draw), some(away_win)] = [
    outcomes.home_win,
    outcomes.draw,
    outcomes.away_win,
  ].map(entry => entry.probability) else {
    panic("500 trials have every outcome")
  }

  expect draw > 0.5 and (home_win + draw + away_win - 1.0).abs() < 1e-12

  // A win decides the title, and a draw leaves it to lots.
  stake = feed.teams[0].matters_most[0]
  expect stake.chance_after.home_win.label == "certain"
  expect stake.chance_after.away_win.label == "eliminated"
  expect stake.chance_after.draw.probability is some(by_lots) and 0.4 < by_lots < 0.6
  expect 0.1 < stake.swing < 0.2
}

// The next test reads fields by name, as a provider would, so it also notices one that's renamed.
fn expect_chance(node: json.Node, chance: Chance) {
  label = chance.text()
  expect node.at("label").text() == label
  expect node.at("probability").opt_float() == match chance {
    :estimated(estimate) if label.ends_with("%") => some(F64(estimate.hits) / F64(estimate.trials))
    else => none
  }
}

fn expect_sides(node: json.Node, league: League, game: Match) {
  expect node.at("home").text() == league.teams[game.home].name
  expect node.at("away").text() == league.teams[game.away].name
}

fn expect_team(node: json.Node, forecast: Forecast, team: TeamId) {
  league = forecast.odds.league
  expect node.at("name").text() == league.teams[team].name
  expect node.at("zones").items().count() == league.zones.size
  for at, zone in league.zones {
    entry = node.at("zones").item(at)
    expect entry.at("name").text() == zone.name
    expect_chance(entry.at("chance"), forecast.odds.chance(team, zone.places))
  }

  expect node.at("places").items().count() == league.teams.size
  for place in 1..=league.teams.size {
    expect_chance(node.at("places").item(place - 1), forecast.odds.chance(team, Places.only(place)))
  }

  biggest = stakes.biggest(forecast, team)
  expect node.at("matters_most").items().count() == biggest.size
  for at, stake in biggest {
    entry = node.at("matters_most").item(at)
    expect_sides(entry, league, stake.today.game)
    expect entry.at("zone").text() == stake.zone.name
    expect entry.at("swing").float() == stake.swing
    for outcome in Outcome.all {
      chance = stake.today.chance_after(outcome, team, stake.zone.places)
      expect_chance(entry.at("chance_after").at(outcome.name), chance)
    }
  }
}

test "every field of the feed has the forecast's own figure" (seed: u32) {
  league = random_league(seed)
  forecast = Forecast.new(league, 600, seed)
  feed = json.parse(text(forecast))
  expect feed.at("trials").int() == 600
  expect feed.at("today").items().count() == forecast.today.size
  for at, today in forecast.today {
    entry = feed.at("today").item(at)
    expect_sides(entry, league, today.game)
    for outcome in Outcome.all {
      expect_chance(entry.at("outcomes").at(outcome.name), :estimated(today.chance_of(outcome)))
    }
  }

  expect feed.at("teams").items().count() == league.teams.size
  for team in league.team_ids() { expect_team(feed.at("teams").item(team), forecast, team) }
}
