// A slow, plain model of a provider who edits the snapshot by hand after each event. It has to stay
// apart from events.stet and match_day.stet, which it checks.
import json
import ./forecast { Forecast }
import ./league { League, Places }
import ./sample_lines { adjustment, line }
import ./snapshot { FixtureEntry, LiveEntry, ResultEntry, Snapshot }

// An event as it's sent, which may have values that no snapshot could.
pub type Sent = kick_off(Pairing) | in_play(Pairing, Play) | adjustment(team: Text, total: i32)

pub data Pairing { home: Text, away: Text }

pub type Play =
  | clock(minute: u8, added: u8?)
  | goal(minute: u8, score: (u16, u16))
  | dismissal(minute: u8, dismissed: (Int, Int))
  | full_time(score: (u16, u16))

// One name in each line is in lower case, which mustn't matter.
pub fn Sent.line(self) -> Text {
  match self {
    :kick_off(pairing) => pairing.line("kick_off", "")
    :in_play(pairing, :clock(minute, none)) => pairing.line("clock", "\"minute\": {minute}")
    :in_play(pairing, :clock(minute, some(added))) => {
      pairing.line("clock", "\"minute\": {minute}, \"added_minutes\": {added}")
    }
    :in_play(pairing, :goal(minute, score)) => {
      pairing.line("goal", "\"minute\": {minute}, \"score\": {json.encode(score)}")
    }
    :in_play(pairing, :dismissal(minute, dismissed)) => {
      pairing.line("dismissal", "\"minute\": {minute}, \"dismissed\": {json.encode(dismissed)}")
    }
    :in_play(pairing, :full_time(score)) => {
      pairing.line("full_time", "\"score\": {json.encode(score)}")
    }
    :adjustment(team, total) => adjustment(team.lower_ascii(), "{total}")
  }
}

fn Pairing.line(self, event: Str, fields: Str) -> Text {
  line(event, fields, @home.lower_ascii(), @away)
}

pub type Verdict = accepted | refused | needs_fresh_snapshot

// `ended` has the sides whose match this run has ended.
pub data Model { snapshot: Snapshot, ended: Set<Pairing> = Set() }

// Only an event that's accepted changes the model.
pub fn Model.follow(edit self, sent: Sent) -> Verdict {
  var edited = copy self
  verdict = match sent {
    :kick_off(pairing) => edited.kick_off(pairing)
    :in_play(pairing, play) => edited.play(pairing, play)
    :adjustment(team, total) => edited.adjust(team, total)
  }

  if verdict is :accepted { self = edited }
  verdict
}

pub fn Pairing.find_live(self, given: Snapshot) -> Size? {
  given.live.find_where(game => game.home == @home and game.away == @away)
}

fn Pairing.find_fixture(self, given: Snapshot) -> Size? {
  given.fixtures.find(FixtureEntry { home: @home, away: @away, today: true })
}

fn Model.kick_off(edit self, pairing: Pairing) -> Verdict {
  at = pairing.find_fixture(@snapshot) else return :refused
  (home, away) = (pairing.home, pairing.away)
  if @snapshot.live.any(game => [game.home, game.away].any(team => team == home or team == away)) {
    return :refused
  }

  @snapshot.fixtures.remove(at)
  @snapshot.live.push(LiveEntry { home, away, score: (0, 0), minute: 0 })
  :accepted
}

fn Model.play(edit self, pairing: Pairing, play: Play) -> Verdict {
  if pairing.find_live(@snapshot) is some(at) { return @edit_live(at, play) }
  if pairing.find_fixture(@snapshot) is not none and not @ended.has(pairing) {
    if @kick_off(pairing) is not :accepted { return :refused }
    return @edit_live(@snapshot.live.size - 1, play)
  }

  :full_time(score) = play else return :refused
  scores = @snapshot.results
    .filter(game => game.home == pairing.home and game.away == pairing.away)
    .map(game => game.score)
  if scores.is_empty() or scores.has(score) { :refused } else { :needs_fresh_snapshot }
}

fn Model.edit_live(edit self, at: Size, play: Play) -> Verdict {
  game = copy @snapshot.live[at]
  match play {
    :clock(minute, added) => {
      lowers = added is some(sent) and game.added_minutes is some(announced) and sent < announced
      if added is not none and not (lowers and minute < game.minute) {
        @snapshot.live[at].added_minutes = added
      }
    }
    :goal(_, score) => {
      (home, away) = rises(game.score, score)
      if home * away < 0 { return :needs_fresh_snapshot }
      if home + away <= 0 { return :refused }
      @snapshot.live[at].score = score
    }
    :dismissal(_, dismissed) => {
      (home, away) = rises(game.dismissed, dismissed)
      if min(home, away) < 0 or home + away == 0 { return :refused }
      if max(dismissed.0, dismissed.1) > 4 { return :refused }
      @snapshot.live[at].dismissed = (dismissed.0, dismissed.1)
    }
    :full_time(score) => {
      (home, away) = rises(game.score, score)
      if min(home, away) < 0 { return :needs_fresh_snapshot }
      @snapshot.live.remove(at)
      @snapshot.results.push(ResultEntry { home: game.home, away: game.away, score })
      @ended.add(Pairing { home: game.home, away: game.away })
    }
  }

  if play is :clock(minute, _) | :goal(minute, _) | :dismissal(minute, _) and minute > game.minute {
    @snapshot.live[at].minute = minute
  }

  :accepted
}

// How much each side's total has gone up.
fn rises(had: (Int, Int), sent: (Int, Int)) -> (Int, Int) { (sent.0 - had.0, sent.1 - had.1) }

fn Model.adjust(edit self, name: Str, total: i32) -> Verdict {
  before = copy @snapshot
  for edit team in @snapshot.teams {
    if team.name == name { team.points_adjustment = total }
  }

  if @snapshot == before { return :refused }
  keeps_labels = settled_labels(@snapshot.to_league()).has_all(settled_labels(before.to_league()))
  if keeps_labels { :accepted } else { :needs_fresh_snapshot }
}

// Each team's chances of a place or a zone that are certain or eliminated.
pub fn settled_labels(league: League) -> Set<Text> {
  odds = Forecast.new(league, 1, 1).odds
  targets = league.team_ids().map(at => Places.only(at + 1)) + league.zones.map(zone => zone.places)
  var labels = Set<Text>()
  for team in league.team_ids() {
    for places in targets {
      chance = odds.chance(team, places)
      if chance is :certain | :eliminated { labels.add("{team} {places} {chance.text()}") }
    }
  }

  labels
}
