// Reads a line of the provider's JSON into an Event.
import format { Flat }
import json { Json }
import ./events { Adjustment, Event, Sides }
import ./league { Dismissed }
import ./snapshot { Invalid }

type Line =
  | kick_off(Sides)
  | clock(ClockReading)
  | goal(Goal)
  | dismissal(Dismissal)
  | full_time(FullTime)
  | adjustment(Adjustment)

Line is Json { tag = :member("event") }

data ClockReading { sides: Flat<Sides>, minute: u8, added_minutes: u8? = none }
data Goal { sides: Flat<Sides>, minute: u8, score: (u16, u16) }
data Dismissal { sides: Flat<Sides>, minute: u8, dismissed: (Dismissed, Dismissed) }
data FullTime { sides: Flat<Sides>, score: (u16, u16) }

pub fn parse(source: [u8]) -> Event uses nothing {
  line = snapshot.decode<Line>(source) catch e {
    // The decoder sees one line at a time, so its own line number would be wrong.
    fail Invalid { path: e.path, reason: e.reason.trim_prefix("line 1: ") }
  }

  match take line {
    :kick_off(sides) => :kick_off(sides)
    :clock(sent) => :in_play(sent.sides.value, :clock(sent.minute, sent.added_minutes))
    :goal(sent) => :in_play(sent.sides.value, :goal(sent.minute, sent.score))
    :dismissal(sent) => :in_play(sent.sides.value, :dismissal(sent.minute, sent.dismissed))
    :full_time(sent) => :in_play(sent.sides.value, :full_time(sent.score))
    :adjustment(adjustment) => :adjustment(adjustment)
  }
}
