// The rules of a match day's events: which start a match, what each does to the provider's
// snapshot, and which are refused or end the run.
import unicode { name_key }
import ./bounds
import ./league { Dismissed, League, Team, TeamId }
import ./snapshot { Invalid, LiveEntry, ResultEntry, Snapshot }
import ./succession

pub type Event = kick_off(Sides) | in_play(Sides, Incident) | adjustment(Adjustment)

pub data Sides { home: Text, away: Text }

// What can happen once a match has kicked off. `score` and `dismissed` are the match's totals.
pub type Incident =
  | clock(minute: u8, added_minutes: u8?)
  | goal(minute: u8, score: (u16, u16))
  | dismissal(minute: u8, dismissed: (Dismissed, Dismissed))
  | full_time(score: (u16, u16))

// `points_adjustment` is the team's total for the season.
pub data Adjustment { team: Text, points_adjustment: i32 }

// What an event changed. A match's position counts the results and then the live matches.
pub type Subject = match_at(Size) | team(TeamId)

// A refusal that shows that the run no longer matches the real league, so it can't go on.
pub data Contradiction { path: Text, reason: Text }

pub fn Contradiction.message(self) -> Text { "{@path}: {@reason}, so it needs a fresh snapshot" }

// An event in play for one of today's fixtures shows that its kick-off was lost, so that has to be
// applied first. `ended` has the matches that this run has ended.
pub fn Event.lost_kick_off(self, snapshot: Snapshot, ended: [ResultEntry]) -> Event? {
  :in_play(sides, _) = self else return none
  is_due = sides.find_live(snapshot) is none and sides.find_fixture_today(snapshot) is not none

  // Once these sides have finished a match, the event may be one of its lines, resent.
  if not is_due or ended.any(game => sides.are(game.home, game.away)) { return none }
  :kick_off(sides)
}

// Applies just this event, so any `lost_kick_off` has to have been applied already.
pub fn Event.apply_to(self, edit snapshot: Snapshot) -> Subject uses nothing {
  claim if succeeds { succession.keeps_goals(old snapshot, snapshot) }
  claim if succeeds { @may_change(old snapshot, snapshot) }
  claim if succeeds { @keeps_added_time(old snapshot, snapshot) }
  claim if fails Invalid { .. } { @is_safe_to_skip(old snapshot) }

  match self {
    :kick_off(sides) => sides.start_match(edit snapshot)
    :in_play(sides, :clock(minute, added)) => sides.change_live(edit snapshot, minute, game => {
      game.added_minutes = added_time_after(game, minute, added)
    })
    :in_play(sides, :goal(minute, score)) => sides.change_live(edit snapshot, minute, game => {
      TotalsRule.goal.check(game.score, score)
      game.score = score
    })
    :in_play(sides, :dismissal(minute, dismissed)) => {
      sides.change_live(edit snapshot, minute, game => {
        TotalsRule.dismissal.check(game.dismissed, dismissed)
        game.dismissed = dismissed
      })
    }
    :in_play(sides, :full_time(score)) => sides.finish_match(edit snapshot, score)
    :adjustment(adjustment) => adjustment.set_total(edit snapshot)
  }
}

type Verdict = accept | refuse | end_run

// What becomes of an event whose totals don't simply rise. They're mixed if one rises and the other
// falls. An old goal that's resent raises neither, so a mixed one shows that a goal that the run
// has counted no longer stands.
table TotalsRule | path: Str   | if_same: Verdict | if_lower: Verdict | if_mixed: Verdict {
  goal           | "score"     | :refuse          | :refuse           | :end_run
  dismissal      | "dismissed" | :refuse          | :refuse           | :refuse
  full_time      | "score"     | :accept          | :end_run          | :end_run
}

fn TotalsRule.check(self, before: (Int, Int), after: (Int, Int)) {
  rises = after.0 > before.0 or after.1 > before.1
  falls = after.0 < before.0 or after.1 < before.1
  verdict: Verdict = match (rises, falls) {
    (true, false) => :accept
    (false, false) => @if_same
    (false, true) => @if_lower
    (true, true) => @if_mixed
  }

  match verdict {
    :accept => {}
    :refuse => fail Invalid { path: @path, reason: reason_to_refuse(before, after) }
    :end_run => fail Contradiction { path: @path, reason: reason_to_refuse(before, after) }
  }
}

fn reason_to_refuse(before: (Int, Int), after: (Int, Int)) -> Text {
  if after == before { return "is already {before.0}-{before.1}" }
  "can't fall from {before.0}-{before.1} to {after.0}-{after.1}"
}

// A clock that's late may be from before more time was added.
fn added_time_after(game: LiveEntry, minute: u8, added: u8?) -> u8? {
  sent = added else return game.added_minutes
  if minute < game.minute and game.added_minutes is some(given) { max(sent, given) } else { sent }
}

fn Sides.start_match(self, edit snapshot: Snapshot) -> Subject {
  at = @find_fixture_today(snapshot)
    else fail Invalid { path: "", reason: "{@home} v {@away} isn't one of today's fixtures" }
  game = snapshot.fixtures.remove(at)
  snapshot.live.push(LiveEntry { home: game.home, away: game.away, score: (0, 0), minute: 0 })
  :match_at(snapshot.results.size + snapshot.live.size - 1)
}

fn Sides.change_live(
  self,
  edit snapshot: Snapshot,
  minute: u8,
  change: fn(edit LiveEntry) fails Invalid | Contradiction,
) -> Subject {
  at = @find_live(snapshot) else fail @not_live()
  edit game = snapshot.live[at]
  change(edit game)
  game.minute = max(game.minute, minute)  // An event that arrives late doesn't turn the clock back.
  :match_at(snapshot.results.size + at)
}

fn Sides.finish_match(self, edit snapshot: Snapshot, score: (u16, u16)) -> Subject {
  at = @find_live(snapshot) else {
    @check_against_results(snapshot.results, score)
    fail @not_live()
  }

  TotalsRule.full_time.check(snapshot.live[at].score, score)
  game = snapshot.live.remove(at)
  snapshot.results.push(ResultEntry { home: game.home, away: game.away, score })
  :match_at(snapshot.results.size - 1)
}

// A full time that's resent has the score of a result, and one that's corrected doesn't.
fn Sides.check_against_results(self, results: [ResultEntry], score: (u16, u16)) {
  played = results.filter(game => @are(game.home, game.away))
  if not played.is_empty() and not played.any(game => game.score == score) {
    fail Contradiction {
      path: "score",
      reason: "{@home} v {@away} isn't live, and has no result of {score.0}-{score.1}",
    }
  }
}

fn Adjustment.set_total(self, edit snapshot: Snapshot) -> Subject {
  id = snapshot.teams.find_where(team => name_key(team.name) == name_key(@team))
    else fail Invalid { path: "team", reason: "{@team} isn't one of the teams" }
  if snapshot.teams[id].points_adjustment == @points_adjustment {
    fail Invalid { path: "points_adjustment", reason: "is already {@points_adjustment}" }
  }

  snapshot.teams[id].points_adjustment = @points_adjustment
  :team(id)
}

// What's certain or eliminated has to stay so for the rest of the run. The bounds allow for any
// result, but not for an adjustment.
pub fn check_labels_stay(league: League, adjusted: League) {
  claim succeeds == bounds.never_widen(league, adjusted)

  regained = bounds.regained_place(bounds.possible_places(league), bounds.possible_places(adjusted))
  if regained is some((team, place)) {
    name = league.teams[team].name
    fail Contradiction {
      path: "points_adjustment",
      reason: "would undo {name}'s elimination from place {place}",
    }
  }
}

fn Sides.find_fixture_today(self, snapshot: Snapshot) -> Size? {
  snapshot.fixtures.find_where(game => game.today and @are(game.home, game.away))
}

pub fn Sides.find_live(self, snapshot: Snapshot) -> Size? {
  snapshot.live.find_where(game => @are(game.home, game.away))
}

fn Sides.not_live(self) -> Invalid { Invalid { path: "", reason: "{@home} v {@away} isn't live" } }

fn Sides.are(self, home: Str, away: Str) -> Bool {
  name_key(@home) == name_key(home) and name_key(@away) == name_key(away)
}

// An adjustment sets one team's total and nothing else, and no other event touches a team.
pub spec fn Event.may_change(self, before: Snapshot, after: Snapshot) -> Bool {
  :adjustment(adjustment) = self else return succession.leads_to(before, after)
  identical(after, Snapshot { ..before, teams: after.teams }) and any id, team in before.teams {
    adjusted = Team { ..team, points_adjustment: adjustment.points_adjustment }
    name_key(team.name) == name_key(adjustment.team)
      and identical(after.teams[..], before.teams.with_item_at(id, adjusted))
  }
}

// A match keeps the added time that it was given, until its own full time or a clock of its own
// that isn't late.
spec fn Event.keeps_added_time(self, before: Snapshot, after: Snapshot) -> Bool {
  every game in before.live {
    may_shorten = match self {
      :in_play(sides, :clock(minute, _)) =>
        sides.are(game.home, game.away) and minute >= game.minute
      :in_play(sides, :full_time(_)) => sides.are(game.home, game.away)
      else => false
    }

    if game.added_minutes is some(given) and not may_shorten {
      any now in after.live {
        now.home == game.home
          and now.away == game.away
          and now.added_minutes is some(kept)
          and kept >= given
      }
    }
  }
}

// Whether going on without this event loses no goal of a live match, and no final score of a match
// that has kicked off.
spec fn Event.is_safe_to_skip(self, snapshot: Snapshot) -> Bool {
  match self {
    :in_play(sides, :goal(_, score)) => {
      live = snapshot.live.filter(game => sides.are(game.home, game.away))
      live.is_empty() or live.any(game => game.score.0 >= score.0 and game.score.1 >= score.1)
    }
    :in_play(sides, :full_time(score)) => {
      results = snapshot.results.filter(game => sides.are(game.home, game.away))
      not snapshot.live.any(game => sides.are(game.home, game.away))
        and (results.is_empty() or results.any(game => game.score == score))
    }
    else => true
  }
}
