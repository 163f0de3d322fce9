import ./league { Team }
import ./samples { fixture, league_of, live }

fn scores(league: League, game: Match) -> List<Score> {
  var rng = random.new(7)
  rest = rest_of(league, game)
  List.filled_by(20_000, _ => rest.play(game.score, edit rng))
}

fn mean(values: [Int]) -> F64 { F64(values.sum()) / F64(values.size) }

test "a match lasts until its added time is up, and a live one is never over" {
  expect minutes_left(:finished) == 0
  expect minutes_left(each(State.scheduled, State.later_today)) == 95
  expect minutes_left(:live(Progress { minute: 70 })) == 25
  expect minutes_left(:live(Progress { minute: 91, added_minutes: 9 })) == 8
  expect minutes_left(:live(Progress { minute: each(94, 95, 255) })) == 1
}

test "sides average their rates, adjusted for the ground and the opponent" {
  var league = League { ..league_of(2), factors: Factors { leading: 1.0, trailing: 1.0 } }
  league.teams[0].scoring_rate = 2.0
  league.teams[0].conceding_factor = 0.5
  played = scores(league, fixture(0, 1))

  // Each tolerance is four standard errors.
  expect (mean(played.map(score => score.home)) - 2.0 * 1.1).abs() < 0.042
  expect (mean(played.map(score => score.away)) - 1.4 * 0.5 * 0.9).abs() < 0.023
}

test "each dismissal lowers a side's rate and raises its opponent's" {
  state: State = :live(Progress { home_dismissed: 2, away_dismissed: 1 })
  full = rest_of(league_of(2), fixture(0, 1))
  short = rest_of(league_of(2), Match { home: 0, away: 1, state })
  expect (short.home.level / full.home.level - 0.7 * 0.7 * 1.25).abs() < 1e-12
  expect (short.away.level / full.away.level - 0.7 * 1.25 * 1.25).abs() < 1e-12
}

test "each side's rate has every one of the snapshot's factors, and no other" {
  // With a prime for each factor, a product shows which of them went into it.
  var league = league_of(2)
  league.teams[0] = Team { name: "A", scoring_rate: 2.0, conceding_factor: 3.0 }
  league.teams[1] = Team { name: "B", scoring_rate: 5.0, conceding_factor: 7.0 }
  league.factors = Factors {
    home: 11.0,
    away: 13.0,
    leading: 17.0,
    trailing: 19.0,
    own_dismissal: 23.0,
    opponent_dismissal: 29.0,
  }

  state: State = :live(Progress { home_dismissed: 2, away_dismissed: 1 })
  rest = rest_of(league, Match { home: 0, away: 1, state })
  home = 2 * 7 * 11 * 23 * 23 * 29
  away = 5 * 3 * 13 * 23 * 29 * 29
  for (chances, level) in [(rest.home, home), (rest.away, away)] {
    expect [chances.leading, chances.level, chances.trailing].map(chance => (95.0 * chance).round())
      == [F64(17 * level), F64(level), F64(19 * level)]
  }
}

test "both sides can score in the same minute" {
  when_level = GoalChances { leading: 0.0, level: 1.0, trailing: 0.0 }
  var rng = random.new(1)
  expect Rest { minutes: 3, home: when_level, away: when_level }.play(Score {}, edit rng)
    == Score { home: 3, away: 3 }
}

test "rates follow the score as it changes" {
  never_scores = GoalChances { leading: 0.0, level: 0.0, trailing: 0.0 }
  until_ahead = GoalChances { leading: 0.0, level: 1.0, trailing: 1.0 }
  var rng = random.new(1)
  at_home = Rest { minutes: 30, home: until_ahead, away: never_scores }
  expect at_home.play(Score { away: 2 }, edit rng) == Score { home: 3, away: 2 }

  out_of_time = Rest { minutes: 2, home: never_scores, away: until_ahead }
  expect out_of_time.play(Score { home: 4 }, edit rng) == Score { home: 4, away: 2 }
}

// Works out the chance of each final lead exactly, for two teams of `league_of`.
fn exact_leads(start: Int, minutes: Int) -> Map<Int, F64> {
  by_sign = [1.1, 1.0, 0.9]
  var leads = Map.of_pairs([(start, 1.0)])
  for _ in 0..minutes {
    var next = Map<Int, F64>()
    for lead, chance in leads {
      home = 1.4 * 1.1 * by_sign[1 + lead.sign()] / 95.0
      away = 1.4 * 0.9 * by_sign[1 - lead.sign()] / 95.0
      next.get_or_insert(lead + 1, 0.0) += chance * home * (1.0 - away)
      next.get_or_insert(lead - 1, 0.0) += chance * away * (1.0 - home)
      next.get_or_insert(lead, 0.0) += chance * (home * away + (1.0 - home) * (1.0 - away))
    }

    leads = next
  }

  leads
}

test "final margins match their exact chances" {
  (home, away, minute) = each((0, 0, 0), (0, 1, 30), (3, 1, 80))
  played = scores(league_of(2), live(0, home, away, 1, u8(minute)))
  exact = exact_leads(home - away, 95 - minute)
  for lead in home - away - 2..=home - away + 2 {
    chance = exact.get(lead) else panic("two goals either way are possible")
    seen = mean(played.map(score => Int(score.home - score.away == lead)))
    expect (seen - chance).abs() < 4.0 * (chance * (1.0 - chance) / F64(played.size)).sqrt()
  }
}
