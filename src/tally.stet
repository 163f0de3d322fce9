// Counts how often each team finished in each place.
import ./league { Places, TeamId }

// `finishes` has a list for each team, with a count for each place.
pub type Tally { pub readonly trials: Size, finishes: List<List<Size>> }

pub fn Tally.new(team_count: Size) -> Tally {
  Tally { trials: 0, finishes: List.filled(team_count, List.filled(team_count, 0)) }
}

// `order` has the teams from first place to last.
pub fn Tally.record(edit self, order: [TeamId]) {
  require order.size == @finishes.size

  @trials += 1
  for at, team in order { @finishes[team][at] += 1 }
}

// The number of trials in which the team finished in one of these places.
pub fn Tally.hits(self, team: TeamId, places: Places) -> Size {
  @finishes[team][places.first - 1..places.last].sum()
}
