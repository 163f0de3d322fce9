// How one snapshot may follow another, for the claims about events. Nothing here runs.
import ./league { League }
import ./snapshot { LiveEntry, Snapshot }

// Whether the later snapshot is of the same league, with as many matches, and keeps every result.
pub spec fn leads_to(earlier: Snapshot, later: Snapshot) -> Bool {
  identical(later, Snapshot {
    ..earlier,
    results: later.results,
    live: later.live,
    fixtures: later.fixtures,
  })
    and later.match_count() == earlier.match_count()
    and later.results.size >= earlier.results.size
    and every at, entry in earlier.results { later.results[at] == entry }
}

// Whether each live match has at least its goals in the later snapshot, live or as a new result.
pub spec fn keeps_goals(earlier: Snapshot, later: Snapshot) -> Bool {
  every game in earlier.live {
    (any now in later.live { can_become(game, now.home, now.away, now.score) })
      or (any at, now in later.results {
        at >= earlier.results.size and can_become(game, now.home, now.away, now.score)
      })
  }
}

spec fn can_become(game: LiveEntry, home: Str, away: Str, score: (u16, u16)) -> Bool {
  home == game.home and away == game.away and score.0 >= game.score.0 and score.1 >= game.score.1
}

// A later snapshot is read as a later moment of the same season.
pub proof fn reads_as_later(before: Snapshot, after: Snapshot, league: League, later: League) {
  require leads_to(before, after), before.describes(league), after.describes(later)
  claim league.leads_to(later)

  prove every team in 0..league.teams.size {
    later.matches_of(team) == league.matches_of(team)
  } by {
    // The earlier schedule was checked against the team's number of matches.
    counts_each_match_once(league, team)

    // The later one was checked against the same number.
    counts_each_match_once(later, team)
  }
}

proof fn counts_each_match_once(league: League, team: Int) {
  require every game in league.matches { game.home != game.away }
  claim league.matches_of(team)
    == league.matches.count(game => game.home == team or game.away == team)
}
