import random { Rng }
import ./event_model { Model, Pairing, Sent, settled_labels }
import ./sample_lines { adjustment, line }
import ./samples { league_of, random_pair }
import ./snapshot { FixtureEntry, Invalid, ZoneEntry }

// A league in which every match is still to be played today.
fn all_today(team_count: u8, pairs: [(Int, Int)]) -> Snapshot {
  var teams = league_of(team_count).teams
  for id in 0..teams.size {
    teams[id].matches = pairs.count(pair => pair.0 == id or pair.1 == id)
  }

  Snapshot {
    teams,
    tiebreakers: [:goal_difference],
    zones: [ZoneEntry { name: "Top two", places: (1, 2) }],
    matches_per_team: 0,
    fixtures: pairs.map(((home, away)) => {
      FixtureEntry { home: teams[home].name, away: teams[away].name, today: true }
    }),
  }
}

test "an event that would make a refused snapshot changes nothing" {
  var opening = all_today(3, [(0, 1), (2, 0)])
  opening.teams[0].scoring_rate = 70.0
  var day = MatchDay.new(opening)
  _ = day.follow(line("kick_off", "", "A", "B"))
  before = copy day
  expect day.follow(line("kick_off", "", "C", "A")) fails Invalid {
    reason: "A is already playing",
    ..,
  }

  expect day.follow(line("dismissal", `"minute": 9, "dismissed": [0, 1]`, "A", "B")) fails Invalid {
    path: "teams[0].scoring_rate",
    ..,
  }

  expect day == before
}

test "no event starts a match for a team that's already playing" {
  var day = MatchDay.new(all_today(3, [(0, 1), (2, 0)]))
  _ = day.follow(line("clock", `"minute": 9`, "A", "B"))
  before = copy day
  second_match =
    each(line("clock", `"minute": 9`, "C", "A"), line("full_time", `"score": [1, 0]`, "C", "A"))

  expect day.follow(second_match) fails Invalid { reason: "A is already playing", .. }
  expect day == before
}

test "an adjustment is refused from the point at which it would undo a label" {
  var day = MatchDay.new(all_today(2, [(0, 1)]))
  _ = day.follow(adjustment("A", "5"))
  _ = day.follow(adjustment("A", "4"))
  before = copy day

  // B could now draw level, by winning.
  expect day.follow(each(adjustment("A", "3"), adjustment("B", "1"))) fails events.Contradiction {
    reason: "would undo A's elimination from place 2",
    ..,
  }

  expect day == before
}

test "an adjustment can't undo another team's label, even for a place that's in no zone" {
  var opening = all_today(3, [(0, 1), (0, 1), (0, 1)])
  opening.zones = []
  opening.teams[2].points_adjustment = 10
  var day = MatchDay.new(opening)
  expect day.follow(adjustment("C", "9")) fails events.Contradiction {
    reason: "would undo A's elimination from place 1",
    ..,
  }
}

fn random_opening(edit rng: Rng) -> Snapshot {
  team_count = rng.between(2, 6)
  pairs = List.filled_by(rng.between(1, 8), _ => random_pair(team_count, edit rng))
  var opening = all_today(u8(team_count), pairs)
  opening.points = samples.random_league(u32(rng.below(1000))).points
  for edit team in opening.teams { team.points_adjustment = i32(rng.between(-4, 2)) }
  for edit game in opening.fixtures { game.today = rng.chance(0.8) }
  opening
}

// Many of these are refused, for each of the reasons.
fn random_events(opening: Snapshot, edit rng: Rng) -> List<Sent> {
  List.filled_by(96, _ => {
    game = opening.fixtures[rng.below(opening.fixtures.size)]
    random_event(Pairing { home: game.home, away: game.away }, edit rng)
  })
}

fn random_event(pairing: Pairing, edit rng: Rng) -> Sent {
  minute = u8(rng.below(100))
  added: u8? = if rng.chance(0.5) { u8(rng.below(10)) } else { none }
  score = (u16(rng.below(6)), u16(rng.below(6)))
  match rng.below(6) {
    0 => :kick_off(pairing)
    1 => :in_play(pairing, :clock(minute, added))
    2 => :in_play(pairing, :goal(minute, score))
    3 => :in_play(pairing, :dismissal(minute, (rng.below(6), rng.below(6))))
    4 => :in_play(pairing, :full_time(score))
    else => :adjustment(pairing.home, i32(rng.between(-6, 4)))
  }
}

fn expect_subject(league: League, subject: Subject, sent: Sent) {
  match sent {
    :adjustment(team, _) => expect subject is :team(id) and league.teams[id].name == team
    :kick_off(pairing) | :in_play(pairing, _) => {
      :match_at(at) = subject else panic("the subject should be a match")
      game = league.matches[at]
      expect league.teams[game.home].name == pairing.home
      expect league.teams[game.away].name == pairing.away
      has_ended = sent is :in_play(_, :full_time(_))
      expect if has_ended { game.state is :finished } else { game.state is :live(_) }
      if sent is :in_play(_, :goal(_, score) | :full_time(score)) {
        expect game.score.home == score.0 and game.score.away == score.1
      }
    }
  }
}

test "after any events, the league is that of a snapshot that was edited by hand" (seed: u32) {
  var rng = random.new(seed)
  opening = random_opening(edit rng)
  var day = MatchDay.new(opening), model = Model { snapshot: opening }
  for sent in random_events(opening, edit rng) {
    // A new run has results and live matches that came from its snapshot.
    if rng.chance(0.05) {
      day = MatchDay.new(model.snapshot)
      model.ended.clear()
    }

    match model.follow(sent) {
      :accepted => {
        applied = day.follow(sent.line())
        expect_subject(day.league, applied.subject, sent)
      }
      :refused => expect day.follow(sent.line()) fails Invalid { .. }
      :needs_fresh_snapshot => expect day.follow(sent.line()) fails events.Contradiction { .. }
    }

    expect day.snapshot == model.snapshot and day.league == model.snapshot.to_league()
  }
}

fn MatchDay.with_lines(self, lines: [Text]) -> MatchDay? {
  var day = copy self
  for text in lines {
    _ = day.follow(text) catch _ { return none }
  }

  day
}

test "a run's first event for a fixture does the same with or without a kick-off" (seed: u32) {
  var rng = random.new(seed)
  var day = MatchDay.new(random_opening(edit rng))
  for sent in random_events(day.snapshot, edit rng) {
    if sent is :in_play(pairing, _) and pairing.find_live(day.snapshot) is none {
      fresh = MatchDay.new(day.snapshot)
      kick_off = Sent.kick_off(pairing)
      expect fresh.with_lines([sent.line()]) == fresh.with_lines([kick_off.line(), sent.line()])
    }

    day = day.with_lines([sent.line()]) else continue
  }
}

test "what's certain or eliminated stays so" (seed: u32) {
  var rng = random.new(seed)
  var day = MatchDay.new(random_opening(edit rng))
  var settled = settled_labels(day.league)
  for sent in random_events(day.snapshot, edit rng) {
    _ = day.follow(sent.line()) catch _ { continue }
    now = settled_labels(day.league)
    expect now.has_all(settled)
    settled = now
  }
}
