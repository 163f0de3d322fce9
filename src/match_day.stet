// A snapshot as the day's events have left it, and the league that a fresh run would read from it.
import ./events { Event }
import ./league { League, Match }
import ./snapshot { Snapshot }

pub type MatchDay { pub readonly snapshot: Snapshot, pub readonly league: League }
  claim @snapshot.to_league() returns fresh and identical(@league, fresh)
  claim @snapshot.describes(@league)

pub fn MatchDay.new(take snapshot: Snapshot) -> MatchDay uses nothing {
  claim if succeeds { identical(result.snapshot, old snapshot) }

  league = snapshot.to_league()
  MatchDay { snapshot, league }
}

// Applies a line's event, and returns what happened and its match as it now stands. The whole
// snapshot is read again, since the order of the matches decides which random numbers each gets.
pub fn MatchDay.follow(edit self, line: [u8]) -> (Event, Match) uses nothing {
  claim if fails { identical(self, old self) }
  claim (old @snapshot).leads_to(@snapshot) and (old @snapshot).has_goals_kept_in(@snapshot)

  // So `odds.labels_stay` holds between any earlier moment of the day and this one.
  claim (old @league).leads_to(@league)
  claim every earlier: League {
    if earlier.leads_to(old @league) { earlier.leads_to(@league) }
  }

  event = events.parse(line)
  var changed = copy @snapshot
  match_at = event.apply_to(edit changed)
  next = MatchDay.new(changed)
  proof snapshot.reads_as_later(@snapshot, next.snapshot, @league, next.league)
  self = next
  (event, @league.matches[match_at])
}
