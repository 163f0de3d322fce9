import ./samples { every_ending, finished, league_of, live, random_league }
import ./trials

fn odds_of(league: League) -> Odds {
  Odds.new(league, trials.run(league, 50, 1).overall, least_trials: 1)
}

fn title_chances(league: League) -> List<Text> {
  odds = odds_of(league)
  league.team_ids().map(team => odds.chance(team, Places.only(1)).text())
}

test "a title is certain at the final whistle, and not before" {
  expect title_chances(League { ..league_of(2), matches: [live(0, 9, 0, 1, 94)] })
    == ["likely", "unlikely"]
  expect title_chances(League { ..league_of(2), matches: [finished(0, 9, 0, 1)] })
    == ["certain", "eliminated"]
}

test "a title that's won on a tiebreaker isn't called certain" {
  matches = [finished(0, 5, 0, 2), finished(1, 1, 0, 2)]
  league = League { ..league_of(3), matches, tiebreakers: [:goal_difference] }
  expect title_chances(league) == ["likely", "unlikely", "eliminated"]
  expect odds_of(league).chance(1, Places { first: 1, last: 2 }) == :certain
}

test "no ending contradicts a label, whichever way the lots fall" (seed: u32) {
  league = random_league(seed)
  odds = odds_of(league)
  for results in every_ending(league) {
    for lots in [league.team_ids(), league.team_ids().reversed()] {
      for at, team in standings.finishing_order(league, results, lots) {
        expect odds.chance(team, Places.only(at + 1)) != :eliminated
        for zone in league.zones {
          is_inside = zone.places.first <= at + 1 <= zone.places.last
          expect odds.chance(team, zone.places) != if is_inside { :eliminated } else { :certain }
        }
      }
    }
  }
}
