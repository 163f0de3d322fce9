import ./league { Places }
import ./samples { every_ending, finished, fixture, league_of, live, random_league }
import ./standings

test "today's matches are the live ones and those that start later" {
  later = Match { home: 2, away: 3, state: :later_today }
  matches = [finished(0, 1, 0, 2), live(0, 0, 0, 1, 5), fixture(1, 2), later]
  forecast = Forecast.new(League { ..league_of(4), matches }, 10, 1)
  expect forecast.today.map(today => today.game) == [matches[1], later]
}

test "a result that no trial had still has its bounds, but no estimate" {
  forecast = Forecast.new(League { ..league_of(2), matches: [live(0, 9, 0, 1, 94)] }, 100, 1)
  today = forecast.today[0]
  expect Outcome.all.map(outcome => today.chance_of(outcome).text())
    == ["likely", "unlikely", "unlikely"]
  expect Outcome.all.map(outcome => today.odds_after(outcome).chance(0, Places.only(1)))
    == [:certain, :untried, :eliminated]
}

test "no ending with a result breaks the bounds that suppose it" (seed: u32) {
  league = random_league(seed)
  forecast = Forecast.new(league, 5, 1)
  open_today = List
    .filled_by(league.matches.size, at => at)
    .filter(at => league.matches[at].state.is_open_today())
  for results in every_ending(league) {
    for lots in [league.team_ids(), league.team_ids().reversed()] {
      order = standings.finishing_order(league, results, lots)
      for number, match_at in open_today {
        odds = forecast.today[number].odds_after(results[match_at].score.outcome())
        for at, team in order { expect odds.chance(team, Places.only(at + 1)) != :eliminated }
      }
    }
  }
}
