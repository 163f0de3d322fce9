// A snapshot as the day's events have left it, and the league that a fresh run would read from it.
import ./events { Event }
import ./league { League, Match }
import ./snapshot { Snapshot }

pub type MatchDay { pub readonly snapshot: Snapshot, pub readonly league: League }

pub fn MatchDay.new(take snapshot: Snapshot) -> MatchDay uses nothing {
  league = snapshot.to_league()
  MatchDay { snapshot, league }
}

// Returns the event's match as it now stands. The whole snapshot is read again, because the order
// of the league's matches decides which random numbers each one gets.
pub fn MatchDay.apply(edit self, event: Event) -> Match uses nothing {
  var changed = copy @snapshot
  match_at = event.apply_to(edit changed)
  self = MatchDay.new(changed)
  @league.matches[match_at]
}
