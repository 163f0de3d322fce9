// A snapshot as the day's events have left it, and the league that a fresh run would read from it.
// This only puts the rules of events.stet in order, and keeps a line's changes if they all pass.
import ./bounds
import ./event_lines
import ./events { Event, Subject }
import ./league { League }
import ./snapshot { Snapshot }
import ./succession

pub type MatchDay {
  pub readonly snapshot: Snapshot,
  pub readonly league: League,
  // The results after this many are of matches that this run ended.
  opening_result_count: Size,
}
  claim @snapshot.to_league() returns fresh and identical(@league, fresh)
  claim @snapshot.describes(@league)
  claim @opening_result_count <= @snapshot.results.size

pub fn MatchDay.new(take snapshot: Snapshot) -> MatchDay uses nothing {
  claim if succeeds { identical(result.snapshot, old snapshot) }

  league = snapshot.to_league()
  opening_result_count = snapshot.results.size
  MatchDay { snapshot, league, opening_result_count }
}

// An event that was accepted, and what it changed.
pub data Applied { event: Event, subject: Subject }

// Applies one line's event.
pub fn MatchDay.follow(edit self, line: [u8]) -> Applied uses nothing {
  claim if fails { identical(self, old self) }
  claim if succeeds { result.event.may_change(old @snapshot, @snapshot) }
  claim succession.keeps_goals(old @snapshot, @snapshot)
  claim if succeeds {
    result.event is :adjustment(_) or (old @league).leads_to(@league)
  }

  // So `odds.labels_stay` holds between any earlier moment of the day and this one.
  claim bounds.never_widen(old @league, @league)
  claim every earlier: League {
    if bounds.never_widen(earlier, old @league) { bounds.never_widen(earlier, @league) }
  }

  // An event that starts its match leaves just what a kick-off and then that event would.
  claim if succeeds {
    if result.event is :in_play(sides, _) and sides.find_live(old @snapshot) is none {
      (old self).after(:kick_off(sides)) returns started
        and sides.find_live(started.day.snapshot) is not none
        and started.day.becomes(result.event, self)
    } else {
      (old self).becomes(result.event, self)
    }
  }

  event = event_lines.parse(line)
  ended = @snapshot.results[@opening_result_count..]
  step = match event.lost_kick_off(@snapshot, ended) {
    // The kick-off is checked by itself, or a full time could hide that a team was already playing.
    some(kick_off) => {
      started = @after(kick_off)
      started.day.after(event)
    }
    none => @after(event)
  }

  self = take step.day
  Applied { event, subject: step.subject }
}

spec fn MatchDay.becomes(self, event: Event, later: MatchDay) -> Bool {
  @after(event) returns step and identical(step.day, later)
}

// The day as one event leaves it, and what that event changed.
data Step { day: MatchDay, subject: Subject }

// The whole snapshot is read again, since the order of the matches decides which random numbers
// each gets.
fn MatchDay.after(self, event: Event) -> Step {
  var changed = copy @snapshot
  subject = event.apply_to(edit changed)
  league = changed.to_league()
  if event is :adjustment(_) {
    events.check_labels_stay(@league, league)
  } else {
    proof succession.reads_as_later(@snapshot, changed, @league, league)
    proof bounds.only_narrow(@league, league)
  }

  Step { day: MatchDay { ..self, snapshot: changed, league }, subject }
}
