import ./samples { every_ending, finished, fixture, league_of, live, random_league }

fn best_and_worst(league: League) -> List<(Int, Int)> {
  possible_places(league).map(places => (places.first, places.last))
}

test "a lead is safe only when it can't even be equaled" {
  var league = League { ..league_of(3), matches: [finished(0, 9, 0, 2), fixture(1, 2)] }
  expect best_and_worst(league) == [(1, 3), (1, 3), (1, 3)]

  league.teams[0].points_adjustment = 1
  expect best_and_worst(league) == [(1, 1), (2, 3), (2, 3)]
}

test "a rout in added time settles nothing until the final whistle" {
  expect best_and_worst(League { ..league_of(2), matches: [live(0, 9, 0, 1, 99)] })
    == [(1, 2), (1, 2)]
  expect best_and_worst(League { ..league_of(2), matches: [finished(0, 9, 0, 1)] })
    == [(1, 1), (2, 2)]
}

test "the bounds rule out just the overtaking that no ending allows" (seed: u32) {
  league = random_league(seed)
  tables = every_ending(league).map(results => standings.add_up(league, results))
  teams = league.team_ids()
  for team, places in possible_places(league) {
    above = teams.count(other => tables.all(rows => rows[other].points > rows[team].points))
    below = teams.count(other => tables.all(rows => rows[other].points < rows[team].points))
    expect places == Places { first: 1 + above, last: teams.size - below }
  }
}

test "a place is regained just when it's within the later bounds and outside the earlier" {
  runs =
    [(1, 1), (1, 2), (1, 3), (2, 2), (2, 3), (3, 3)].map(((first, last)) => Places { first, last })
  (had, has) = (each(runs), each(runs))
  regained = [1, 2, 3].filter(place => {
    has.first <= place <= has.last and not (had.first <= place <= had.last)
  })

  expect match regained_place([Places.only(4), had], [Places.only(4), has]) {
    some((team, place)) => team == 1 and regained.has(place)
    none => regained.is_empty()
  }
}
