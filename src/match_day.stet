// A snapshot as the day's events have left it, and the league that a fresh run would read from it.
import ./events { Change }
import ./league { League, Match }
import ./snapshot { Snapshot }

pub type MatchDay { pub readonly snapshot: Snapshot, pub readonly league: League }
  claim @snapshot.to_league() returns fresh and identical(@league, fresh)

pub fn MatchDay.new(take snapshot: Snapshot) -> MatchDay uses nothing {
  league = snapshot.to_league()
  MatchDay { snapshot, league }
}

// Applies a line's event, and returns what happened and its match as it now stands. The whole
// snapshot is read again, since the order of the matches decides which random numbers each gets.
pub fn MatchDay.follow(edit self, line: [u8]) -> (Change, Match) uses nothing {
  claim if fails { identical(self, old self) }
  claim (old @snapshot).leads_to(@snapshot) and (old @snapshot).has_goals_kept_in(@snapshot)

  event = events.parse(line)
  var changed = copy @snapshot
  match_at = event.apply_to(edit changed)
  self = MatchDay.new(changed)
  (event.change.value, @league.matches[match_at])
}
