import ./league { Places }
import ./samples { finished, fixture, league_of, live, random_league }

test "each trial is counted once for every team, and once for every place" (seed: u32) {
  league = random_league(seed)
  teams = league.team_ids()
  tally = run(league, 37, seed).overall
  expect tally.trials == 37
  for team in teams {
    expect tally.hits(team, Places { first: 1, last: teams.size }) == 37
  }

  for place in 1..=teams.size {
    expect teams.sum(team => tally.hits(team, Places.only(place))) == 37
  }
}

test "the counts for an outcome's scores add up to its own" (seed: u32) {
  league = random_league(seed)
  for split in run(league, 37, seed).today {
    for outcome in Outcome.all {
      tallies = split.by_score.filter((score, _) => score.outcome() == outcome).values()
      for team in league.team_ids() {
        for place in 1..=league.teams.size {
          expect tallies.sum(tally => tally.hits(team, Places.only(place)))
            == split.by_outcome[Int(outcome)].hits(team, Places.only(place))
        }
      }
    }
  }
}

test "a finished season has one table" {
  league = League { ..league_of(3), matches: [finished(1, 1, 0, 0), finished(1, 0, 0, 2)] }
  tally = run(league, 50, 1).overall
  for at, team in [1, 2, 0] { expect tally.hits(team, Places.only(at + 1)) == 50 }
}

test "trials break ties by the league's own rules" {
  // Teams 0, 1 and 2 end on 3 points. A mini table puts team 2 first and leaves the others level,
  // but team 1 won their match.
  var league = League {
    ..league_of(3),
    matches: [
      finished(1, 1, 0, 0),
      finished(0, 5, 0, 2),
      finished(2, 1, 0, 1),
      finished(2, 1, 0, 0),
    ],
    tiebreakers: [:head_to_head_points, :goal_difference],
    reapply_head_to_head: each(false, true),
  }

  league.teams[2].points_adjustment = -3
  tally = run(league, 50, 1).overall
  order = if league.reapply_head_to_head { [2, 1, 0] } else { [2, 0, 1] }
  for at, team in order { expect tally.hits(team, Places.only(at + 1)) == 50 }
}

test "teams that nothing separates share a place evenly" {
  league = League { ..league_of(2), matches: [finished(0, 1, 1, 1)] }
  expect 4800 < run(league, 10_000, 1).overall.hits(0, Places.only(1)) < 5200
}

// Lists every count of a three-team league, since a Tally's proof-only field leaves it without
// `==`.
fn figures(counts: Counts) -> List<Int> {
  var all: List<Int> = counts.today.map(split => split.match_at)
  parts = counts.today.flat_map(split => split.by_outcome + split.by_score.values())
  for tally in [counts.overall] + parts {
    all.push(tally.trials)
    for team in 0..3 {
      for place in 1..=3 { all.push(tally.hits(team, Places.only(place))) }
    }
  }

  all
}

test "a seed repeats its trials, and another seed doesn't" {
  league = League { ..league_of(3), matches: [live(0, 1, 0, 1, 20), fixture(1, 2)] }
  expect figures(run(league, 500, 1)) == figures(run(league, 500, 1))
  expect figures(run(league, 500, 1)) != figures(run(league, 500, 2))
}

test "the clock of a match that can't affect a team leaves its odds alone" {
  var league = League { ..league_of(4), matches: [live(2, 0, 0, 3, 20), fixture(0, 1)] }
  for team in [0, 1] { league.teams[team].points_adjustment = 10 }
  before = run(league, 500, 1).overall
  league.matches[0] = each(live(2, 0, 0, 3, 21), finished(2, 1, 0, 3))
  expect run(league, 500, 1).overall.hits(0, Places.only(1)) == before.hits(0, Places.only(1))
}

test "each trial is played once, however the batches fall" {
  league = League { ..league_of(3), matches: [live(0, 1, 0, 1, 20), fixture(1, 2)] }
  count = each(1, batch_size, 2 * batch_size + 1)
  rests = league.matches.map(game => play.rest_of(league, game))
  var one_by_one = Counts.new(league)
  for number in 0..count { one_by_one.record(play_trial(league, rests, 9, number)) }
  expect figures(run(league, count, 9)) == figures(one_by_one)
}
