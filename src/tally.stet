// Counts how often each team finished in each place.
import ./league { Places, Result, TeamId }
import ./standings { fills_each_place_once }

pub type TrialCount = Int where it >= 1

// One way that the season could end: a result for each match, and the teams from first to last.
pub data Trial { results: List<Result>, order: List<TeamId> }

// Whether the team finished in one of these places.
pub spec fn Trial.has_finish(self, team: Int, places: Places) -> Bool {
  any at, finisher in @order { finisher == team and places.first <= at + 1 <= places.last }
}

// `finishes` has a list for each team, with a count for each place. `counted` has the trials that
// those counts come from.
pub type Tally {
  pub readonly trials: Size,
  pub readonly counted: ProofOnly<List<Trial>>,
  finishes: List<List<Size>>,
}
  claim @trials == @counted.size
  claim every team, row in @finishes {
    row.size == @finishes.size and is_row_of(@counted, team, row)
  }

// Whether each run of places in a team's row adds up to the trials in which it finished there.
spec fn is_row_of(trials: [Trial], team: Int, row: [Size]) -> Bool {
  every places: Places {
    if 1 <= places.first <= places.last + 1 and places.last <= row.size {
      row[places.first - 1..places.last].sum()
        == trials.count(trial => trial.has_finish(team, places))
    }
  }
}

pub fn Tally.new(team_count: Size) -> Tally {
  claim result.counted.is_empty()

  Tally {
    trials: 0,
    counted: proof_only([]),
    finishes: List.filled(team_count, List.filled(team_count, 0)),
  }
}

pub fn Tally.record(edit self, trial: Trial) {
  require trial.order.size == @finishes.size
  proved require fills_each_place_once(trial.order, trial.order.size)
  claim @counted == old @counted + [trial]

  spec before = @finishes
  spec earlier = @counted
  @trials += 1
  @counted = proof_only(@counted + [trial])
  for at, team in trial.order {
    invariant every place, id in trial.order {
      @finishes[id] == before[id].with_item_at(place, before[id][place] + Int(place < at))
    }

    @finishes[team][at] += 1
  }

  prove every at, team in trial.order { is_row_of(earlier + [trial], team, @finishes[team]) } by {
    one_more(earlier, trial, at, before[team], @finishes[team])
  }
}

// Counting one more trial, in which the team's place is `at`, keeps its row right.
proof fn one_more(earlier: [Trial], trial: Trial, at: Int, before: [Size], after: [Size]) {
  require 0 <= at < trial.order.size, before.size == trial.order.size, after.size == before.size
  require every other, team in trial.order { other == at or team != trial.order[at] }
  require every place, hits in after { hits == before[place] + Int(place == at) }
  require is_row_of(earlier, trial.order[at], before)
  claim is_row_of(earlier + [trial], trial.order[at], after)
}

// The number of trials in which the team finished in one of these places.
pub fn Tally.hits(self, team: TeamId, places: Places) -> Size {
  claim result == @counted.count(trial => trial.has_finish(team, places))

  @finishes[team][places.first - 1..places.last].sum()
}
