// Proves that each team finishes within its bounds. Nothing here runs.
part of bounds

// Bounds that suppose one score hold for every other score with its outcome, since only the
// outcome earns points.
pub proof fn one_score_stands_for_all(
  league: League,
  supposed: League,
  match_at: Int,
  bounds: [Places],
) {
  require 0 <= match_at < league.matches.size, supposed.matches.size == league.matches.size
  require identical(supposed, League { ..league, matches: supposed.matches })
  require every at, game in league.matches { at == match_at or supposed.matches[at] == game }

  spec game = supposed.matches[match_at]

  require game.home == league.matches[match_at].home, game.away == league.matches[match_at].away
  require always_hold(supposed, bounds)

  claim hold_after(league, match_at, game.score.outcome(), bounds)

  spec stand_in = Result { home: game.home, away: game.away, score: game.score }
  prove every results: [Result] {
    every order: [TeamId] {
      if standings.is_possible_table(league, results, order)
          and standings.has_outcome(results, match_at, game.score.outcome()) {
        is_within(order, bounds)
      }
    }
  } by {
    // So the same order could end the supposed league, where the bounds are known to hold.
    prove standings.is_possible_table(supposed, results.with_item_at(match_at, stand_in), order)
  }
}

proof fn leaves_a_place(reaches: [Reach], team: Int) {
  require 0 <= team < reaches.size, every own in reaches { own.least <= own.most }
  claim reaches.count(other => other.least > reaches[team].most)
      + reaches.count(other => other.most < reaches[team].least)
    < reaches.size
}

proof fn finishes_within(league: League, results: [Result], order: [TeamId], reaches: [Reach]) {
  require standings.is_possible_table(league, results, order), reaches.size == order.size
  require every team, own in reaches {
    own.least <= total_points(league, results, team) <= own.most
  }

  claim every at, team in order {
    reaches.count(other => other.least > reaches[team].most) <= at
      and reaches.count(other => other.most < reaches[team].least) < order.size - at
  } by {
    reordered(reaches, order)
    counts_around(reaches, in_order(reaches, order), at)
  }
}

spec fn in_order(reaches: [Reach], order: [Int]) -> [Reach] {
  order.map(id => reaches.get(id) else Reach { least: 0, most: 0 })
}

proof fn reordered(reaches: [Reach], order: [Int]) {
  require is_permutation(order, range_list(0, reaches.size))
  claim is_permutation(in_order(reaches, order), reaches)
  claim every at, id in order {
    0 <= id < reaches.size and in_order(reaches, order)[at] == reaches[id]
  }

  prove in_order(reaches, range_list(0, reaches.size)) == reaches
}

// The teams that are out of a team's reach all finish above it, and those that can't reach it all
// finish below it.
proof fn counts_around(reaches: [Reach], ranked: [Reach], at: Int) {
  require is_permutation(ranked, reaches), 0 <= at < ranked.size
  require every lower in at..ranked.size { ranked[lower].least <= ranked[at].most }
  require every higher in 0..=at { ranked[higher].most >= ranked[at].least }
  claim reaches.count(other => other.least > ranked[at].most) <= at
  claim reaches.count(other => other.most < ranked[at].least) < ranked.size - at

  count_join(ranked[..at], ranked[at..], other => other.least > ranked[at].most)
  count_join(ranked[..at + 1], ranked[at + 1..], other => other.most < ranked[at].least)
}
