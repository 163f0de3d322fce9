import ./chance { Chance }
import ./league { Factors, Places, Progress, State, Team, TeamId }
import ./samples { every_ending, finished, fixture, league_of, live, random_league }
import ./standings

test "today's matches are the live ones and those that start later" {
  later = Match { home: 2, away: 3, state: :later_today }
  matches = [finished(0, 1, 0, 2), live(0, 0, 0, 1, 5), fixture(1, 2), later]
  forecast = Forecast.new(League { ..league_of(4), matches }, 10, 1)
  expect forecast.today.map(today => today.game) == [matches[1], later]
}

test "a result that no trial had still has its bounds, but no estimate" {
  forecast = Forecast.new(League { ..league_of(2), matches: [live(0, 9, 0, 1, 94)] }, 100, 1)
  today = forecast.today[0]
  expect Outcome.all.map(outcome => today.chance_of(outcome).text())
    == ["likely", "unlikely", "unlikely"]
  expect Outcome.all.map(outcome => today.odds_after(outcome).chance(0, Places.only(1)))
    == [:certain, :too_few_trials, :eliminated]
}

test "a chance after a result needs 100 trials, and a team's own needs only one" {
  // Neither side can score, so every trial is a draw, and lots decide the title.
  var league = League { ..league_of(2), matches: [live(0, 0, 0, 1, 80)] }
  for edit team in league.teams { team.scoring_rate = 0.0 }
  trial_count = each(1, 99, 100, 101)
  forecast = Forecast.new(league, trial_count, 1)
  own = forecast.odds.chance(0, Places.only(1))
  expect own is :estimated(estimate) and estimate.trials == trial_count
  expect Outcome.all.map(outcome => forecast.today[0].chance_after(outcome, 0, Places.only(1)))
    == [:certain, if trial_count < 100 { :too_few_trials } else { own }, :eliminated]
}

test "no ending with a result breaks the bounds that suppose it" (seed: u32) {
  league = random_league(seed)
  forecast = Forecast.new(league, 5, 1)
  open_today = List
    .filled_by(league.matches.size, at => at)
    .filter(at => league.matches[at].state.is_open_today())
  var runs = List<Places>()
  for last in 1..=league.teams.size {
    for first in 1..=last { runs.push(Places { first, last }) }
  }

  for results in every_ending(league) {
    for lots in [league.team_ids(), league.team_ids().reversed()] {
      order = standings.finishing_order(league, results, lots)
      for number, match_at in open_today {
        today = forecast.today[number]
        outcome = results[match_at].score.outcome()
        for at, team in order {
          for places in runs {
            wrong: Chance = if places.first <= at + 1 <= places.last {
              :eliminated
            } else {
              :certain
            }

            expect today.chance_after(outcome, team, places) != wrong
          }
        }
      }
    }
  }
}

// An exact model of a small season, written from README.md. It shares no code with the trials.
fn exact_goal_chance(league: League, game: Match, is_home: Bool, lead: Int) -> F64 {
  factors = league.factors
  (side, other) = if is_home { (game.home, game.away) } else { (game.away, game.home) }
  var rate = league.teams[side].scoring_rate * league.teams[other].conceding_factor
  rate *= if is_home { factors.home } else { factors.away }
  if lead > 0 { rate *= factors.leading }
  if lead < 0 { rate *= factors.trailing }
  if game.state is :live(progress) {
    (own, opponents) = (factors.own_dismissal, factors.opponent_dismissal)
    for _ in 0..progress.home_dismissed {
      rate *= if is_home { own } else { opponents }
    }

    for _ in 0..progress.away_dismissed {
      rate *= if is_home { opponents } else { own }
    }
  }

  rate / 95.0
}

// Returns the chances of a home win, a draw and an away win.
fn exact_outcomes(league: League, game: Match) -> List<F64> {
  minutes = match game.state {
    :finished => 0
    :live(progress) => 95 - Int(progress.minute)
    :later_today | :scheduled => 95
  }

  var leads = Map.of_pairs([(game.score.home - game.score.away, 1.0)])
  for _ in 0..minutes {
    var next = Map<Int, F64>()
    for lead, chance in leads {
      home = exact_goal_chance(league, game, true, lead)
      away = exact_goal_chance(league, game, false, -lead)
      next.get_or_insert(lead + 1, 0.0) += chance * home * (1.0 - away)
      next.get_or_insert(lead - 1, 0.0) += chance * away * (1.0 - home)
      next.get_or_insert(lead, 0.0) += chance * (home * away + (1.0 - home) * (1.0 - away))
    }

    leads = next
  }

  var outcomes = List.filled(3, 0.0)
  for lead, chance in leads { outcomes[1 - lead.sign()] += chance }
  outcomes
}

// `outcomes` has each match's chances. Teams that end level share their places evenly.
fn exact_chance(league: League, outcomes: [List<F64>], team: TeamId, place: Int) -> F64 {
  every_ending(league).sum(results => {
    var points = List.filled(league.teams.size, 0), chance = 1.0
    for at, game in results {
      outcome = 1 - (game.score.home - game.score.away).sign()
      points[game.home] += [3, 1, 0][outcome]
      points[game.away] += [0, 1, 3][outcome]
      chance *= outcomes[at][outcome]
    }

    above = points.count(other => other > points[team])
    level = points.count(other => other == points[team])
    if above < place <= above + level { chance / F64(level) } else { 0.0 }
  })
}

// An estimate may be four standard errors out.
fn expect_near(chance: Chance, exact: F64) {
  :estimated(estimate) = chance else {
    expect chance == if exact > 0.5 { :certain } else { :eliminated }
    expect (exact - exact.round()).abs() < 1e-9
    return
  }

  variance = (exact * (1.0 - exact)).abs() / F64(estimate.trials)
  expect (estimate.fraction() - exact).abs() <= 4.0 * variance.sqrt() + 1e-9
}

fn expect_places_near(odds: Odds, league: League, outcomes: [List<F64>]) {
  for team in league.team_ids() {
    for place in 1..=league.teams.size {
      exact = exact_chance(league, outcomes, team, place)
      expect_near(odds.chance(team, Places.only(place)), exact)
    }
  }
}

test "a season with a match in each state has the odds that an exact model gives" {
  state: State = :live(Progress { minute: 35, home_dismissed: 1 })
  league = League {
    teams: [
      Team { name: "A", scoring_rate: 2.1, conceding_factor: 0.7 },
      Team { name: "B", scoring_rate: 1.5, conceding_factor: 1.4 },
      Team { name: "C", scoring_rate: 0.9 },
    ],
    factors: Factors { home: 1.3, away: 0.8, leading: 0.6, trailing: 1.5, own_dismissal: 0.5 },
    matches: [
      fixture(0, 2),
      Match { ..live(1, 1, 0, 0, 0), state },
      finished(2, 1, 0, 1),
      Match { home: 2, away: 1, state: :later_today },
      fixture(1, 0),
    ],
  }

  forecast = Forecast.new(league, 10_000, 1)
  outcomes = league.matches.map(game => exact_outcomes(league, game))
  expect_places_near(forecast.odds, league, outcomes)
  for number, match_at in [1, 3] {
    today = forecast.today[number]
    for at, outcome in [Outcome.home_win, :draw, :away_win] {
      expect_near(:estimated(today.chance_of(outcome)), outcomes[match_at][at])

      var supposed = copy outcomes
      supposed[match_at] = List.filled_by(3, other => if other == at { 1.0 } else { 0.0 })
      expect_places_near(today.odds_after(outcome), league, supposed)
    }
  }
}
