// A snapshot as the day's events have left it, and the league that a fresh run would read from it.
import ./bounds
import ./events { Contradiction, Event, Subject }
import ./league { League }
import ./snapshot { Snapshot }

pub type MatchDay { pub readonly snapshot: Snapshot, pub readonly league: League }
  claim @snapshot.to_league() returns fresh and identical(@league, fresh)
  claim @snapshot.describes(@league)

pub fn MatchDay.new(take snapshot: Snapshot) -> MatchDay uses nothing {
  claim if succeeds { identical(result.snapshot, old snapshot) }

  league = snapshot.to_league()
  MatchDay { snapshot, league }
}

// Applies a line's event, and returns it with its subject. The whole snapshot is read again,
// since the order of the matches decides which random numbers each gets.
pub fn MatchDay.follow(edit self, line: [u8]) -> (Event, Subject) uses nothing {
  claim if fails { identical(self, old self) }
  claim if succeeds { result.0.may_change(old @snapshot, @snapshot) }
  claim (old @snapshot).has_goals_kept_in(@snapshot)
  claim if succeeds {
    result.0 is :adjustment(_) or (old @league).leads_to(@league)
  }

  // So `odds.labels_stay` holds between any earlier moment of the day and this one.
  claim bounds.never_widen(old @league, @league)
  claim every earlier: League {
    if bounds.never_widen(earlier, old @league) { bounds.never_widen(earlier, @league) }
  }

  event = events.parse(line)
  var changed = copy @snapshot
  subject = event.apply_to(edit changed)
  next = MatchDay.new(changed)
  if event is :adjustment(_) {
    check_labels_stay(@league, next.league)
  } else {
    proof snapshot.reads_as_later(@snapshot, next.snapshot, @league, next.league)
    proof bounds.only_narrow(@league, next.league)
  }

  self = next
  (event, subject)
}

// What's certain or eliminated has to stay so for the rest of the run. The bounds allow for any
// result, but not for an adjustment.
fn check_labels_stay(league: League, adjusted: League) {
  claim succeeds == bounds.never_widen(league, adjusted)

  regained = bounds.regained_place(bounds.possible_places(league), bounds.possible_places(adjusted))
  if regained is some((team, place)) {
    name = league.teams[team].name
    fail Contradiction {
      path: "points_adjustment",
      reason: "would undo {name}'s elimination from place {place}",
    }
  }
}
