// Works out which places a team can still finish in, from points alone.
part lemmas/narrowing, lemmas/within_bounds

import ./league { League, Match, Outcome, Places, Points, Result, TeamId }
import ./standings { total_points }

// Returns each team's best and worst place, by its id.
pub fn possible_places(league: League) -> List<Places> {
  claim always_hold(league, result)
  claim are_pairwise(league, result)

  reaches = league.team_ids().map(team => reach(league, team))
  bounds = reaches.map(own => places_within(reaches, own))
  prove every results: [Result] {
    every order: [TeamId] {
      if standings.is_possible_table(league, results, order) { is_within(order, bounds) }
    }
  } by {
    finishes_within(league, results, order, reaches)
  }

  prove every own in reaches { own.least <= own.most }
  prove every team, own in bounds { own.first <= own.last } by { leaves_a_place(reaches, team) }

  bounds
}

// Finds a team that's eliminated from a place by the first bounds, but not by the second.
pub fn regained_place(before: [Places], after: [Places]) -> (TeamId, Int)? {
  require before.size == after.size
  claim (result is none) == every team, had in before {
    had.first <= after[team].first and after[team].last <= had.last
  }

  for team, had in before {
    if after[team].first < had.first { return (team, after[team].first) }
    if after[team].last > had.last { return (team, after[team].last) }
  }

  none
}

// The fewest and the most points that a team can end with.
data Reach { least: Int, most: Int }

fn reach(league: League, team: TeamId) -> Reach {
  claim result.least <= result.most
  claim result.least == points_if(league, team, league.points.loss)
  claim result.most == points_if(league, team, league.points.win)
  claim every results: [Result] {
    if league.can_end_as(results) {
      result.least <= total_points(league, results, team) <= result.most
    }
  }

  adjustment = league.teams[team].points_adjustment
  var total = Reach { least: adjustment, most: adjustment }
  for at, game in league.matches {
    // However the matches so far end, the points from them are within the total.
    invariant every results: [Result] {
      if league.can_end_as(results) {
        total.least <= total_points(league, results[..at], team) <= total.most
      }
    }

    part = reach_in(league.points, game, team)
    total.least += part.least
    total.most += part.most
  }

  total
}

// A live match can still end in any way, whatever its score and minute.
fn reach_in(points: Points, game: Match, team: Int) -> Reach {
  if game.state is :finished {
    at_home = if team == game.home { points.earned(game.score.home, game.score.away) } else { 0 }
    away = if team == game.away { points.earned(game.score.away, game.score.home) } else { 0 }
    return Reach { least: at_home + away, most: at_home + away }
  }

  sides = Int(team == game.home) + Int(team == game.away)
  Reach { least: sides * points.loss, most: sides * points.win }
}

// A team that could end level with another could finish on either side of it.
fn places_within(reaches: [Reach], own: Reach) -> Places {
  Places {
    first: 1 + reaches.count(other => other.least > own.most),
    last: reaches.size - reaches.count(other => other.most < own.least),
  }
}

// The rest of this file defines the terms that claims use. None of it runs.

// Whether each team finishes within its bounds.
spec fn is_within(order: [TeamId], bounds: [Places]) -> Bool {
  every at, team in order {
    team < bounds.size and bounds[team].first <= at + 1 <= bounds[team].last
  }
}

// However the season ends, and however its ties are broken, each team finishes within its bounds.
pub spec fn always_hold(league: League, bounds: [Places]) -> Bool {
  bounds.size == league.teams.size and every results: [Result] {
    every order: [TeamId] {
      if standings.is_possible_table(league, results, order) { is_within(order, bounds) }
    }
  }
}

// The same, in each ending in which one match has this outcome, by any score.
pub spec fn hold_after(league: League, match_at: Int, outcome: Outcome, bounds: [Places]) -> Bool {
  bounds.size == league.teams.size and every results: [Result] {
    every order: [TeamId] {
      if standings.is_possible_table(league, results, order)
          and standings.has_outcome(results, match_at, outcome) {
        is_within(order, bounds)
      }
    }
  }
}

// Whether the bounds are just what comparing two teams at a time gives.
pub spec fn are_pairwise(league: League, bounds: [Places]) -> Bool {
  bounds.size == league.teams.size and every team, own in bounds {
    own.first == 1 + surely_above(league, team)
      and own.last == league.teams.size - surely_below(league, team)
      and own.first <= own.last
  }
}

// Whether no team can reach a place in the later league that it couldn't in the earlier one.
pub spec fn never_widen(league: League, later: League) -> Bool {
  later.teams.size == league.teams.size and every team in 0..league.teams.size {
    surely_above(league, team) <= surely_above(later, team)
      and surely_below(league, team) <= surely_below(later, team)
  }
}

spec fn surely_above(league: League, team: Int) -> Int {
  range_list(0, league.teams.size).count(other => stays_above(league, other, team))
}

spec fn surely_below(league: League, team: Int) -> Int {
  range_list(0, league.teams.size).count(other => stays_above(league, team, other))
}

// Whether one team has more points than another, even if it loses every open match and the other
// wins every one.
spec fn stays_above(league: League, higher: Int, lower: Int) -> Bool {
  points_if(league, higher, league.points.loss) > points_if(league, lower, league.points.win)
}

// A team's points if each of its open matches is worth `earned` to it.
spec fn points_if(league: League, team: Int, earned: Int) -> Int {
  adjustment = if 0 <= team < league.teams.size { league.teams[team].points_adjustment } else { 0 }
  adjustment + league.matches.sum(game => match_points_if(league.points, game, team, earned))
}

spec fn match_points_if(points: Points, game: Match, team: Int, earned: Int) -> Int {
  if game.state is :finished {
    standings.points_from(
      points,
      Result { home: game.home, away: game.away, score: game.score },
      team,
    )
  } else {
    (if team == game.home { earned } else { 0 }) + (if team == game.away { earned } else { 0 })
  }
}
