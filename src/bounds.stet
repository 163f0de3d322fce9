// Works out which places a team can still finish in, from points alone.
part narrowing

import ./league { League, Match, Outcome, Places, Points, Result, TeamId }
import ./standings { total_points }

// The fewest and the most points that a team can end with.
data Reach { least: Int, most: Int }

// A live match can still end in any way, whatever its score and minute.
fn reach_in(points: Points, game: Match, team: Int) -> Reach {
  if game.state is :finished {
    at_home = if team == game.home { points.earned(game.score.home, game.score.away) } else { 0 }
    away = if team == game.away { points.earned(game.score.away, game.score.home) } else { 0 }
    return Reach { least: at_home + away, most: at_home + away }
  }

  sides = Int(team == game.home) + Int(team == game.away)
  Reach { least: sides * points.loss, most: sides * points.win }
}

// A team's points if each of its open matches is worth `earned` to it.
spec fn points_if(league: League, team: Int, earned: Int) -> Int {
  adjustment = if 0 <= team < league.teams.size { league.teams[team].points_adjustment } else { 0 }
  adjustment + league.matches.sum(game => match_points_if(league.points, game, team, earned))
}

spec fn match_points_if(points: Points, game: Match, team: Int, earned: Int) -> Int {
  if game.state is :finished {
    standings.points_from(
      points,
      Result { home: game.home, away: game.away, score: game.score },
      team,
    )
  } else {
    (if team == game.home { earned } else { 0 }) + (if team == game.away { earned } else { 0 })
  }
}

fn reach(league: League, team: TeamId) -> Reach {
  claim result.least <= result.most
  claim result.least == points_if(league, team, league.points.loss)
  claim result.most == points_if(league, team, league.points.win)
  claim every results: [Result] {
    if league.can_end_as(results) {
      result.least <= total_points(league, results, team) <= result.most
    }
  }

  adjustment = league.teams[team].points_adjustment
  var total = Reach { least: adjustment, most: adjustment }
  for at, game in league.matches {
    // However the matches so far end, the points from them are within the total.
    invariant every results: [Result] {
      if league.can_end_as(results) {
        total.least <= total_points(league, results[..at], team) <= total.most
      }
    }

    part = reach_in(league.points, game, team)
    total.least += part.least
    total.most += part.most
  }

  total
}

// A team that could end level with another could finish on either side of it.
fn places_within(reaches: [Reach], own: Reach) -> Places {
  Places {
    first: 1 + reaches.count(other => other.least > own.most),
    last: reaches.size - reaches.count(other => other.most < own.least),
  }
}

// However the season ends, and however its ties are broken, each team finishes within its bounds.
pub spec fn always_hold(league: League, bounds: [Places]) -> Bool {
  bounds.size == league.teams.size and every results: [Result] {
    every order: [TeamId] {
      if standings.is_possible_table(league, results, order) {
        every at, team in order { bounds[team].first <= at + 1 <= bounds[team].last }
      }
    }
  }
}

// The same, in each ending in which one match has this outcome, by any score.
pub spec fn hold_after(league: League, match_at: Int, outcome: Outcome, bounds: [Places]) -> Bool {
  bounds.size == league.teams.size and every results: [Result] {
    every order: [TeamId] {
      if standings.is_possible_table(league, results, order)
          and standings.has_outcome(results, match_at, outcome) {
        every at, team in order { bounds[team].first <= at + 1 <= bounds[team].last }
      }
    }
  }
}

// Bounds that suppose one score hold for every other score with its outcome, since only the
// outcome earns points.
pub proof fn one_score_stands_for_all(
  league: League,
  supposed: League,
  match_at: Int,
  bounds: [Places],
) {
  require 0 <= match_at < league.matches.size, supposed.matches.size == league.matches.size
  require identical(supposed, League { ..league, matches: supposed.matches })
  require every at, game in league.matches { at == match_at or supposed.matches[at] == game }

  spec game = supposed.matches[match_at]

  require game.home == league.matches[match_at].home, game.away == league.matches[match_at].away
  require always_hold(supposed, bounds)

  claim hold_after(league, match_at, game.score.outcome(), bounds)

  spec stand_in = Result { home: game.home, away: game.away, score: game.score }
  prove every results: [Result] {
    every order: [TeamId] {
      if standings.is_possible_table(league, results, order)
          and standings.has_outcome(results, match_at, game.score.outcome()) {
        every at, team in order { bounds[team].first <= at + 1 <= bounds[team].last }
      }
    }
  } by {
    // So the same order could end the supposed league, where the bounds are known to hold.
    prove standings.is_possible_table(supposed, results.with_item_at(match_at, stand_in), order)
  }
}

// Whether one team has more points than another, even if it loses every open match and the other
// wins every one.
spec fn stays_above(league: League, higher: Int, lower: Int) -> Bool {
  points_if(league, higher, league.points.loss) > points_if(league, lower, league.points.win)
}

// Whether the bounds are just what comparing two teams at a time gives.
pub spec fn are_pairwise(league: League, bounds: [Places]) -> Bool {
  ids = range_list(0, league.teams.size)
  bounds.size == ids.size and every team, own in bounds {
    own.first == 1 + ids.count(other => stays_above(league, other, team))
      and own.last == ids.size - ids.count(other => stays_above(league, team, other))
      and own.first <= own.last
  }
}

// Returns each team's best and worst place, by its id.
pub fn possible_places(league: League) -> List<Places> {
  claim always_hold(league, result)
  claim are_pairwise(league, result)

  reaches = league.team_ids().map(team => reach(league, team))
  bounds = reaches.map(own => places_within(reaches, own))
  prove every results: [Result] {
    every order: [TeamId] {
      if standings.is_possible_table(league, results, order) {
        every at, team in order { bounds[team].first <= at + 1 <= bounds[team].last }
      }
    }
  } by {
    finishes_within(league, results, order, reaches)
  }

  prove every own in reaches { own.least <= own.most }
  prove every team, own in bounds { own.first <= own.last } by { leaves_a_place(reaches, team) }

  bounds
}

// Finds a team that's eliminated from a place by the first bounds, but not by the second.
pub fn regained_place(before: [Places], after: [Places]) -> (TeamId, Int)? {
  require before.size == after.size
  claim (result is none) == every team, had in before {
    had.first <= after[team].first and after[team].last <= had.last
  }

  for team, had in before {
    if after[team].first < had.first { return (team, after[team].first) }
    if after[team].last > had.last { return (team, after[team].last) }
  }

  none
}

proof fn leaves_a_place(reaches: [Reach], team: Int) {
  require 0 <= team < reaches.size, every own in reaches { own.least <= own.most }
  claim reaches.count(other => other.least > reaches[team].most)
      + reaches.count(other => other.most < reaches[team].least)
    < reaches.size
}

proof fn finishes_within(league: League, results: [Result], order: [TeamId], reaches: [Reach]) {
  require standings.is_possible_table(league, results, order), reaches.size == order.size
  require every team, own in reaches {
    own.least <= total_points(league, results, team) <= own.most
  }

  claim every at, team in order {
    reaches.count(other => other.least > reaches[team].most) <= at
      and reaches.count(other => other.most < reaches[team].least) < order.size - at
  } by {
    reordered(reaches, order)
    counts_around(reaches, in_order(reaches, order), at)
  }
}

spec fn in_order(reaches: [Reach], order: [Int]) -> [Reach] {
  order.map(id => reaches.get(id) else Reach { least: 0, most: 0 })
}

proof fn reordered(reaches: [Reach], order: [Int]) {
  require is_permutation(order, range_list(0, reaches.size))
  claim is_permutation(in_order(reaches, order), reaches)
  claim every at, id in order {
    0 <= id < reaches.size and in_order(reaches, order)[at] == reaches[id]
  }

  prove in_order(reaches, range_list(0, reaches.size)) == reaches
}

// The teams that are out of a team's reach all finish above it, and those that can't reach it all
// finish below it.
proof fn counts_around(reaches: [Reach], ranked: [Reach], at: Int) {
  require is_permutation(ranked, reaches), 0 <= at < ranked.size
  require every lower in at..ranked.size { ranked[lower].least <= ranked[at].most }
  require every higher in 0..=at { ranked[higher].most >= ranked[at].least }
  claim reaches.count(other => other.least > ranked[at].most) <= at
  claim reaches.count(other => other.most < ranked[at].least) < ranked.size - at

  count_join(ranked[..at], ranked[at..], other => other.least > ranked[at].most)
  count_join(ranked[..at + 1], ranked[at + 1..], other => other.most < ranked[at].least)
}
