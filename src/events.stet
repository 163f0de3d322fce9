// What can happen on a match day, and what it does to the provider's snapshot.
import format { Flat }
import json { Json }
import unicode { name_key }
import ./league { Dismissed, Team, TeamId }
import ./snapshot { Invalid, LiveEntry, ResultEntry, Snapshot }
import ./succession

pub type Event =
  | kick_off(Sides)
  | clock(ClockReading)
  | goal(Goal)
  | dismissal(Dismissal)
  | full_time(FullTime)
  | adjustment(Adjustment)

pub Event is Json { tag = :member("event") }

pub data Sides { home: Text, away: Text }

// `score` and `dismissed` are the match's totals.
pub data ClockReading { sides: Flat<Sides>, minute: u8, added_minutes: u8? = none }
pub data Goal { sides: Flat<Sides>, minute: u8, score: (u16, u16) }
pub data Dismissal { sides: Flat<Sides>, minute: u8, dismissed: (Dismissed, Dismissed) }
pub data FullTime { sides: Flat<Sides>, score: (u16, u16) }

// `points_adjustment` is the team's total for the season.
pub data Adjustment { team: Text, points_adjustment: i32 }

// What an event changed. A match's position counts the results and then the live matches.
pub type Subject = match_at(Size) | team(TeamId)

// A refusal that shows that the run no longer matches the real league, so it can't go on.
pub data Contradiction { path: Text, reason: Text }

pub fn Contradiction.message(self) -> Text { "{@path}: {@reason}, so it needs a fresh snapshot" }

pub fn parse(line: [u8]) -> Event uses nothing {
  snapshot.decode<Event>(line) catch e {
    // The decoder sees one line at a time, so its own line number would be wrong.
    fail Invalid { path: e.path, reason: e.reason.trim_prefix("line 1: ") }
  }
}

// The sides whose match has to be live for this event.
pub fn Event.live_sides(self) -> Sides? {
  match self {
    :clock(clock) => clock.sides.value
    :goal(goal) => goal.sides.value
    :dismissal(dismissal) => dismissal.sides.value
    :full_time(full_time) => full_time.sides.value
    :kick_off(_) | :adjustment(_) => none
  }
}

// Checks only the event's own rules, and leaves those that need the league to `MatchDay.follow`.
pub fn Event.apply_to(self, edit snapshot: Snapshot) -> Subject uses nothing {
  claim if succeeds { succession.keeps_goals(old snapshot, snapshot) }
  claim if succeeds { @may_change(old snapshot, snapshot) }
  claim if succeeds { @keeps_added_time(old snapshot, snapshot) }
  claim if fails Invalid { .. } { @is_safe_to_skip(old snapshot) }

  match self {
    :kick_off(sides) => sides.start_match(edit snapshot)
    :clock(clock) => clock.sides.value.change_live(edit snapshot, clock.minute, game => {
      game.added_minutes = clock.added_time_for(game)
    })
    :goal(goal) => goal.sides.value.change_live(edit snapshot, goal.minute, game => {
      check_goal(game.score, goal.score)
      game.score = goal.score
    })
    :dismissal(dismissal) => dismissal.sides.value.change_live(
      edit snapshot,
      dismissal.minute,
      game => {
        check_rise("dismissed", game.dismissed, dismissal.dismissed)
        game.dismissed = dismissal.dismissed
      },
    )
    :full_time(full_time) => full_time.sides.value.finish_match(edit snapshot, full_time.score)
    :adjustment(adjustment) => adjustment.set_total(edit snapshot)
  }
}

// An adjustment sets one team's total and nothing else, and no other event touches a team.
pub spec fn Event.may_change(self, before: Snapshot, after: Snapshot) -> Bool {
  :adjustment(adjustment) = self else return succession.leads_to(before, after)
  identical(after, Snapshot { ..before, teams: after.teams }) and any id, team in before.teams {
    adjusted = Team { ..team, points_adjustment: adjustment.points_adjustment }
    name_key(team.name) == name_key(adjustment.team)
      and identical(after.teams[..], before.teams.with_item_at(id, adjusted))
  }
}

// A match keeps the added time that it was given, until its own full time or a clock of its own
// that isn't late.
spec fn Event.keeps_added_time(self, before: Snapshot, after: Snapshot) -> Bool {
  every game in before.live {
    may_shorten = match self {
      :clock(clock) => clock.sides.value.are(game.home, game.away) and clock.minute >= game.minute
      :full_time(full_time) => full_time.sides.value.are(game.home, game.away)
      else => false
    }

    if game.added_minutes is some(given) and not may_shorten {
      any now in after.live {
        now.home == game.home
          and now.away == game.away
          and now.added_minutes is some(kept)
          and kept >= given
      }
    }
  }
}

// Whether going on without this event loses no goal of a live match, and no final score of a match
// that has kicked off.
spec fn Event.is_safe_to_skip(self, snapshot: Snapshot) -> Bool {
  match self {
    :goal(goal) => {
      live = snapshot.live.filter(game => goal.sides.value.are(game.home, game.away))
      live.is_empty()
        or live.any(game => game.score.0 >= goal.score.0 and game.score.1 >= goal.score.1)
    }
    :full_time(full_time) => {
      sides = full_time.sides.value
      results = snapshot.results.filter(game => sides.are(game.home, game.away))
      not snapshot.live.any(game => sides.are(game.home, game.away))
        and (results.is_empty() or results.any(game => game.score == full_time.score))
    }
    else => true
  }
}

// A clock that's late may be from before more time was added.
fn ClockReading.added_time_for(self, game: LiveEntry) -> u8? {
  sent = @added_minutes else return game.added_minutes
  if @minute < game.minute and game.added_minutes is some(given) { max(sent, given) } else { sent }
}

fn Adjustment.set_total(self, edit snapshot: Snapshot) -> Subject {
  id = snapshot.teams.find_where(team => name_key(team.name) == name_key(@team))
    else fail Invalid { path: "team", reason: "{@team} isn't one of the teams" }
  if snapshot.teams[id].points_adjustment == @points_adjustment {
    fail Invalid { path: "points_adjustment", reason: "is already {@points_adjustment}" }
  }

  snapshot.teams[id].points_adjustment = @points_adjustment
  :team(id)
}

fn Sides.start_match(self, edit snapshot: Snapshot) -> Subject {
  at = @find_fixture_today(snapshot)
    else fail Invalid { path: "", reason: "{@home} v {@away} isn't one of today's fixtures" }
  game = snapshot.fixtures.remove(at)
  snapshot.live.push(LiveEntry { home: game.home, away: game.away, score: (0, 0), minute: 0 })
  :match_at(snapshot.results.size + snapshot.live.size - 1)
}

fn Sides.change_live(
  self,
  edit snapshot: Snapshot,
  minute: u8,
  change: fn(edit LiveEntry) fails Invalid | Contradiction,
) -> Subject {
  at = @find_live(snapshot) else fail @not_live()
  edit game = snapshot.live[at]
  change(edit game)
  game.minute = max(game.minute, minute)  // An event that arrives late doesn't turn the clock back.
  :match_at(snapshot.results.size + at)
}

fn Sides.finish_match(self, edit snapshot: Snapshot, score: (u16, u16)) -> Subject {
  at = @find_live(snapshot) else {
    @check_against_results(snapshot.results, score)
    fail @not_live()
  }

  if fall(snapshot.live[at].score, score) is some(reason) {
    fail Contradiction { path: "score", reason }
  }

  game = snapshot.live.remove(at)
  snapshot.results.push(ResultEntry { home: game.home, away: game.away, score })
  :match_at(snapshot.results.size - 1)
}

// A full time that's resent has the score of a result, and one that's corrected doesn't.
fn Sides.check_against_results(self, results: [ResultEntry], score: (u16, u16)) {
  played = results.filter(game => @are(game.home, game.away))
  if not played.is_empty() and not played.any(game => game.score == score) {
    fail Contradiction {
      path: "score",
      reason: "{@home} v {@away} isn't live, and has no result of {score.0}-{score.1}",
    }
  }
}

pub fn Sides.find_fixture_today(self, snapshot: Snapshot) -> Size? {
  snapshot.fixtures.find_where(game => game.today and @are(game.home, game.away))
}

pub fn Sides.find_live(self, snapshot: Snapshot) -> Size? {
  snapshot.live.find_where(game => @are(game.home, game.away))
}

fn Sides.not_live(self) -> Invalid { Invalid { path: "", reason: "{@home} v {@away} isn't live" } }

pub fn Sides.are(self, home: Str, away: Str) -> Bool {
  name_key(@home) == name_key(home) and name_key(@away) == name_key(away)
}

// It's none unless a side's total would fall, and then it's the reason to refuse that.
fn fall(before: (Int, Int), after: (Int, Int)) -> Text? {
  if after.0 >= before.0 and after.1 >= before.1 { return none }
  "can't fall from {before.0}-{before.1} to {after.0}-{after.1}"
}

// An old goal that's resent raises neither total. So if one rises and the other falls, a goal that
// the run has counted no longer stands.
fn check_goal(before: (Int, Int), after: (Int, Int)) {
  rises = after.0 > before.0 or after.1 > before.1
  if rises and fall(before, after) is some(reason) { fail Contradiction { path: "score", reason } }
  check_rise("score", before, after)
}

fn check_rise(path: Str, before: (Int, Int), after: (Int, Int)) {
  if fall(before, after) is some(reason) { fail Invalid { path, reason } }
  if after == before {
    fail Invalid { path, reason: "is already {before.0}-{before.1}" }
  }
}
