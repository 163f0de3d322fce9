// Finds the chances that have moved enough to be listed in an update.
import ./chance { Chance }
import ./league { TeamId, Zone }
import ./odds { Odds }

pub data Move { team: TeamId, zone: Zone, before: Chance, after: Chance }

// Each team's chance of each zone, as it was last listed, or else as it was in the opening odds.
pub type Listed { chances: List<List<Chance>> }

pub fn Listed.new(opening: Odds) -> Listed {
  league = opening.league
  Listed {
    chances: league.team_ids()
      .map(team => { league.zones.map(zone => opening.chance(team, zone.places)) }),
  }
}

// Returns the moves in the snapshot's order of teams and then of zones, and counts them as listed.
pub fn Listed.move_to(edit self, odds: Odds) -> List<Move> {
  var moves = List<Move>()
  for team in odds.league.team_ids() {
    for at, zone in odds.league.zones {
      before = @chances[team][at]
      after = odds.chance(team, zone.places)
      if is_move(before, after) {
        moves.push(Move { team, zone, before, after })
        @chances[team][at] = after
      }
    }
  }

  moves
}

// Both chances come from the same number of trials.
fn is_move(before: Chance, after: Chance) -> Bool {
  match (before, after) {
    (:estimated(was), :estimated(now)) if was.is_percentage() and now.is_percentage() => {
      100 * (now.hits - was.hits).abs() >= now.trials
    }
    else => without_noise(before.text()) != without_noise(after.text())
  }
}

// Only a few trials separate each of these percentages from its word.
fn without_noise(label: Str) -> Str {
  match label {
    "<0.1%" => "unlikely"
    ">99.9%" => "likely"
    else => label
  }
}
