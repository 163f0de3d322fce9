// What can happen in a match, and what it does to the provider's snapshot.
import format { Flat }
import json { Json }
import unicode { name_key }
import ./league { Dismissed }
import ./snapshot { Invalid, LiveEntry, ResultEntry, Snapshot }

pub type Event =
  | kick_off(Sides)
  | clock(ClockReading)
  | goal(Goal)
  | dismissal(Dismissal)
  | full_time(FullTime)

pub Event is Json { tag = :member("event") }

pub data Sides { home: Text, away: Text }

// `score` and `dismissed` are the match's totals.
pub data ClockReading { sides: Flat<Sides>, minute: u8, added_minutes: u8? = none }
pub data Goal { sides: Flat<Sides>, minute: u8, score: (u16, u16) }
pub data Dismissal { sides: Flat<Sides>, minute: u8, dismissed: (Dismissed, Dismissed) }
pub data FullTime { sides: Flat<Sides>, score: (u16, u16) }

pub fn parse(line: [u8]) -> Event uses nothing {
  snapshot.decode<Event>(line) catch e {
    // The decoder sees one line at a time, so its own line number would be wrong.
    fail Invalid { path: e.path, reason: e.reason.trim_prefix("line 1: ") }
  }
}

// Returns where the event's match now is, counting the results and then the live matches. It checks
// only the rules for events, and leaves those for snapshots to `Snapshot.to_league`.
pub fn Event.apply_to(self, edit snapshot: Snapshot) -> Size uses nothing {
  claim if succeeds {
    (old snapshot).leads_to(snapshot) and (old snapshot).has_goals_kept_in(snapshot)
  }

  match self {
    :kick_off(sides) => sides.start_match(edit snapshot)
    :clock(clock) => clock.sides.value.change_live(edit snapshot, clock.minute, game => {
      game.added_minutes = clock.added_minutes else game.added_minutes
    })
    :goal(goal) => goal.sides.value.change_live(edit snapshot, goal.minute, game => {
      check_rise("score", game.score, goal.score)
      game.score = goal.score
    })
    :dismissal(dismissal) => dismissal.sides.value.change_live(
      edit snapshot,
      dismissal.minute,
      game => {
        check_rise("dismissed", game.dismissed, dismissal.dismissed)
        game.dismissed = dismissal.dismissed
      },
    )
    :full_time(full_time) => full_time.sides.value.finish_match(edit snapshot, full_time.score)
  }
}

fn Sides.start_match(self, edit snapshot: Snapshot) -> Size {
  at = snapshot.fixtures.find_where(game => game.today and @are(game.home, game.away))
    else fail Invalid { path: "", reason: "{@home} v {@away} isn't one of today's fixtures" }
  game = snapshot.fixtures.remove(at)
  snapshot.live.push(LiveEntry { home: game.home, away: game.away, score: (0, 0), minute: 0 })
  snapshot.results.size + snapshot.live.size - 1
}

fn Sides.change_live(
  self,
  edit snapshot: Snapshot,
  minute: u8,
  change: fn(edit LiveEntry) fails Invalid,
) -> Size {
  at = @find_live(snapshot)
  edit game = snapshot.live[at]
  change(edit game)
  game.minute = max(game.minute, minute)  // An event that arrives late doesn't turn the clock back.
  snapshot.results.size + at
}

fn Sides.finish_match(self, edit snapshot: Snapshot, score: (u16, u16)) -> Size {
  at = @find_live(snapshot)
  check_no_fall("score", snapshot.live[at].score, score)
  game = snapshot.live.remove(at)
  snapshot.results.push(ResultEntry { home: game.home, away: game.away, score })
  snapshot.results.size - 1
}

fn Sides.find_live(self, snapshot: Snapshot) -> Size {
  snapshot.live.find_where(game => @are(game.home, game.away))
    else fail Invalid { path: "", reason: "{@home} v {@away} isn't live" }
}

fn Sides.are(self, home: Str, away: Str) -> Bool {
  name_key(@home) == name_key(home) and name_key(@away) == name_key(away)
}

fn check_no_fall(path: Str, before: (Int, Int), after: (Int, Int)) {
  if after.0 < before.0 or after.1 < before.1 {
    fail Invalid { path, reason: "can't fall from {before.0}-{before.1} to {after.0}-{after.1}" }
  }
}

fn check_rise(path: Str, before: (Int, Int), after: (Int, Int)) {
  check_no_fall(path, before, after)
  if after == before {
    fail Invalid { path, reason: "is already {before.0}-{before.1}" }
  }
}
