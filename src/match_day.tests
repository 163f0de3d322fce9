import random { Rng }
import ./forecast { Forecast }
import ./league { Places }
import ./sample_lines { adjustment, line }
import ./samples { league_of, random_pair }
import ./snapshot { FixtureEntry, Invalid, LiveEntry, ResultEntry, ZoneEntry }

// A league in which every match is still to be played today.
fn all_today(team_count: u8, pairs: [(Int, Int)]) -> Snapshot {
  var teams = league_of(team_count).teams
  for id in 0..teams.size {
    teams[id].matches = pairs.count(pair => pair.0 == id or pair.1 == id)
  }

  Snapshot {
    teams,
    tiebreakers: [:goal_difference],
    zones: [ZoneEntry { name: "Top two", places: (1, 2) }],
    matches_per_team: 0,
    fixtures: pairs.map(((home, away)) => {
      FixtureEntry { home: teams[home].name, away: teams[away].name, today: true }
    }),
  }
}

test "an event that would make a refused snapshot changes nothing" {
  var opening = all_today(3, [(0, 1), (2, 0)])
  opening.teams[0].scoring_rate = 70.0
  var day = MatchDay.new(opening)
  _ = day.follow(line("kick_off", "", "A", "B"))
  before = copy day
  expect day.follow(line("kick_off", "", "C", "A")) fails Invalid {
    reason: "A is already playing",
    ..,
  }

  expect day.follow(line("dismissal", `"minute": 9, "dismissed": [0, 1]`, "A", "B")) fails Invalid {
    path: "teams[0].scoring_rate",
    ..,
  }

  expect day == before
}

test "no event starts a match for a team that's already playing" {
  var day = MatchDay.new(all_today(3, [(0, 1), (2, 0)]))
  _ = day.follow(line("clock", `"minute": 9`, "A", "B"))
  before = copy day
  second_match =
    each(line("clock", `"minute": 9`, "C", "A"), line("full_time", `"score": [1, 0]`, "C", "A"))

  expect day.follow(second_match) fails Invalid { reason: "A is already playing", .. }
  expect day == before
}

test "an adjustment is refused from the point at which it would undo a label" {
  var day = MatchDay.new(all_today(2, [(0, 1)]))
  _ = day.follow(adjustment("A", "5"))
  _ = day.follow(adjustment("A", "4"))
  before = copy day

  // B could now draw level, by winning.
  expect day.follow(each(adjustment("A", "3"), adjustment("B", "1"))) fails Contradiction {
    reason: "would undo A's elimination from place 2",
    ..,
  }

  expect day == before
}

test "an adjustment can't undo another team's label, even for a place that's in no zone" {
  var opening = all_today(3, [(0, 1), (0, 1), (0, 1)])
  opening.zones = []
  opening.teams[2].points_adjustment = 10
  var day = MatchDay.new(opening)
  expect day.follow(adjustment("C", "9")) fails Contradiction {
    reason: "would undo A's elimination from place 1",
    ..,
  }
}

type Kind = kick_off | clock | goal | dismissal | full_time | adjustment

// An event for the model. `totals` is its score or its dismissals. An adjustment gives `points` to
// the home team.
data Sent {
  kind: Kind,
  home: Text,
  away: Text,
  minute: u8,
  added: u8?,
  totals: (Int, Int),
  points: i32,
}

fn Sent.line(self) -> Text {
  if @kind is :adjustment { return adjustment(@home.lower_ascii(), "{@points}") }
  var fields = List<Text>()
  if @kind is :clock | :goal | :dismissal { fields.push("\"minute\": {@minute}") }
  if @kind is :clock and @added is some(added) { fields.push("\"added_minutes\": {added}") }
  if @kind is :goal | :full_time { fields.push("\"score\": [{@totals.0}, {@totals.1}]") }
  if @kind is :dismissal { fields.push("\"dismissed\": [{@totals.0}, {@totals.1}]") }
  line(@kind.name, fields.join(", "), @home.lower_ascii(), @away)
}

// Whether the event has to start its match. `ended` has the sides whose match this run has ended.
fn lacks_kick_off(given: Snapshot, sent: Sent, ended: Set<(Text, Text)>) -> Bool {
  (home, away) = (sent.home, sent.away)
  sent.kind is :clock | :goal | :dismissal | :full_time
    and given.fixtures.has(FixtureEntry { home, away, today: true })
    and not given.live.any(game => game.home == home and game.away == away)
    and not ended.has((home, away))
}

// A plain model of a provider who edits the snapshot by hand. It's none if the event is refused.
fn edited_by_hand(take given: Snapshot, sent: Sent) -> Snapshot? {
  (home, away) = (sent.home, sent.away)
  if sent.kind is :adjustment { return adjusted_by_hand(given, home, sent.points) }
  if sent.kind is :kick_off {
    given.fixtures.remove(try given.fixtures.find(FixtureEntry { home, away, today: true }))
    if given.live.any(game => [game.home, game.away].any(team => team == home or team == away)) {
      return none
    }

    given.live.push(LiveEntry { home, away, score: (0, 0), minute: 0 })
    return given
  }

  at = try given.live.find_where(game => game.home == home and game.away == away)
  var game = given.live[at]
  had: (Int, Int) = if sent.kind is :dismissal {
    game.dismissed
  } else {
    (Int(game.score.0), Int(game.score.1))
  }

  rises = [sent.totals.0 - had.0, sent.totals.1 - had.1]
  if sent.kind is not :clock and rises.any(rise => rise < 0) { return none }
  if sent.kind is :goal | :dismissal and rises.sum() == 0 { return none }
  if sent.kind is :dismissal and max(sent.totals.0, sent.totals.1) > 4 { return none }

  if sent.kind is :clock and sent.added is some(added) {
    lowers = game.added_minutes is some(announced) and added < announced
    if not (lowers and sent.minute < game.minute) { game.added_minutes = added }
  }

  if sent.minute > game.minute { game.minute = sent.minute }
  if sent.kind is :goal | :full_time { game.score = (u16(sent.totals.0), u16(sent.totals.1)) }
  if sent.kind is :dismissal { game.dismissed = (sent.totals.0, sent.totals.1) }
  given.live[at] = game
  if sent.kind is :full_time {
    given.results.push(ResultEntry { home, away, score: given.live.remove(at).score })
  }

  given
}

fn adjusted_by_hand(given: Snapshot, name: Str, total: i32) -> Snapshot? {
  var adjusted = given
  for edit team in adjusted.teams {
    if team.name == name { team.points_adjustment = total }
  }

  keeps_labels = settled_labels(adjusted.to_league()).has_all(settled_labels(given.to_league()))
  if adjusted != given and keeps_labels { adjusted } else { none }
}

// Whether an event that the model refuses also ends the run.
fn needs_fresh_snapshot(given: Snapshot, sent: Sent) -> Bool {
  if sent.kind is :adjustment {
    return given.teams.any(team => team.name == sent.home and team.points_adjustment != sent.points)
  }

  if given.live.first_where(game => game.home == sent.home and game.away == sent.away)
      is some(live) {
    rises = [sent.totals.0 - live.score.0, sent.totals.1 - live.score.1]
    return sent.kind is :full_time or (sent.kind is :goal and rises[0] * rises[1] < 0)
  }

  scores = given.results
    .filter(game => game.home == sent.home and game.away == sent.away)
    .map(game => (Int(game.score.0), Int(game.score.1)))
  sent.kind is :full_time and not scores.is_empty() and not scores.has(sent.totals)
}

fn random_opening(edit rng: Rng) -> Snapshot {
  team_count = rng.between(2, 6)
  pairs = List.filled_by(rng.between(1, 8), _ => random_pair(team_count, edit rng))
  var opening = all_today(u8(team_count), pairs)
  opening.points = samples.random_league(u32(rng.below(1000))).points
  for edit team in opening.teams { team.points_adjustment = i32(rng.between(-4, 2)) }
  for edit game in opening.fixtures { game.today = rng.chance(0.8) }
  opening
}

// Many of these are refused, for each of the reasons.
fn random_events(opening: Snapshot, edit rng: Rng) -> List<Sent> {
  List.filled_by(96, _ => {
    game = opening.fixtures[rng.below(opening.fixtures.size)]
    Sent {
      kind: Kind.all[rng.below(Kind.all.size)],
      home: game.home,
      away: game.away,
      minute: u8(rng.below(100)),
      added: if rng.chance(0.5) { u8(rng.below(10)) } else { none },
      totals: (rng.below(6), rng.below(6)),
      points: i32(rng.between(-6, 4)),
    }
  })
}

fn expect_subject(league: League, subject: Subject, sent: Sent) {
  expect (subject is :team(_)) == (sent.kind is :adjustment)
  match subject {
    :team(id) => expect league.teams[id].name == sent.home
    :match_at(at) => {
      game = league.matches[at]
      expect league.teams[game.home].name == sent.home and league.teams[game.away].name == sent.away
      expect if sent.kind is :full_time { game.state is :finished } else { game.state is :live(_) }
      if sent.kind is :goal | :full_time {
        expect (game.score.home, game.score.away) == sent.totals
      }
    }
  }
}

test "after any events, the league is that of a snapshot that was edited by hand" (seed: u32) {
  var rng = random.new(seed)
  var model = random_opening(edit rng)
  var day = MatchDay.new(model), ended = Set<(Text, Text)>()
  for sent in random_events(model, edit rng) {
    // A new run has results and live matches that came from its snapshot.
    if rng.chance(0.05) {
      day = MatchDay.new(model)
      ended.clear()
    }

    starts = lacks_kick_off(model, sent, ended)
    ready: Snapshot? = if starts {
      edited_by_hand(model, Sent { ..sent, kind: :kick_off })
    } else {
      model
    }

    if ready is some(given) and edited_by_hand(given, sent) is some(edited) {
      model = edited
      if sent.kind is :full_time { ended.add((sent.home, sent.away)) }
      (_, subject) = day.follow(sent.line())
      expect_subject(day.league, subject, sent)
    } else if not starts and needs_fresh_snapshot(model, sent) {
      expect day.follow(sent.line()) fails Contradiction { .. }
    } else {
      expect day.follow(sent.line()) fails Invalid { .. }
    }

    expect day.snapshot == model and day.league == model.to_league()
  }
}

fn MatchDay.with_lines(self, lines: [Text]) -> MatchDay? {
  var day = copy self
  for text in lines {
    _ = day.follow(text) catch _ { return none }
  }

  day
}

test "a run's first event for a fixture does the same with or without a kick-off" (seed: u32) {
  var rng = random.new(seed)
  var day = MatchDay.new(random_opening(edit rng))
  for sent in random_events(day.snapshot, edit rng) {
    is_live = day.snapshot.live.any(game => game.home == sent.home and game.away == sent.away)
    if not is_live and sent.kind is not :kick_off | :adjustment {
      fresh = MatchDay.new(day.snapshot)
      kick_off = Sent { ..sent, kind: :kick_off }
      expect fresh.with_lines([sent.line()]) == fresh.with_lines([kick_off.line(), sent.line()])
    }

    day = day.with_lines([sent.line()]) else continue
  }
}

// Each team's chances of a place or a zone that are certain or eliminated.
fn settled_labels(league: League) -> Set<Text> {
  odds = Forecast.new(league, 1, 1).odds
  targets = league.team_ids().map(at => Places.only(at + 1)) + league.zones.map(zone => zone.places)
  var labels = Set<Text>()
  for team in league.team_ids() {
    for places in targets {
      chance = odds.chance(team, places)
      if chance is :certain | :eliminated { labels.add("{team} {places} {chance.text()}") }
    }
  }

  labels
}

test "what's certain or eliminated stays so" (seed: u32) {
  var rng = random.new(seed)
  var day = MatchDay.new(random_opening(edit rng))
  var settled = settled_labels(day.league)
  for sent in random_events(day.snapshot, edit rng) {
    _ = day.follow(sent.line()) catch _ { continue }
    now = settled_labels(day.league)
    expect now.has_all(settled)
    settled = now
  }
}
