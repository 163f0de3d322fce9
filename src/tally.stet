// Counts how often each team finished in each place.
import ./league { Places, Result, TeamId }
import ./standings { fills_each_place_once }

// One way that the season could end: a result for each match, and the teams from first to last.
pub data Trial { results: List<Result>, order: List<TeamId> }

// Whether the team finished in one of these places.
pub spec fn Trial.has_finish(self, team: Int, places: Places) -> Bool {
  any at, finisher in @order { finisher == team and places.first <= at + 1 <= places.last }
}

// `finishes` has a list for each team, with a count for each place. `counted` has the trials that
// those counts come from.
pub type Tally {
  pub readonly trials: Size,
  pub readonly counted: ProofOnly<List<Trial>>,
  finishes: List<List<Size>>,
}
  claim @trials == @counted.size
  claim every team, row in @finishes {
    row.size == @finishes.size and is_row_of(@counted, team, row)
  }

spec fn is_row_of(trials: [Trial], team: Int, row: [Size]) -> Bool {
  every places: Places {
    if 1 <= places.first <= places.last + 1 and places.last <= row.size {
      row[places.first - 1..places.last].sum()
        == trials.count(trial => trial.has_finish(team, places))
    }
  }
}

pub fn Tally.new(team_count: Size) -> Tally {
  claim result.counted.is_empty() and result.team_count() == team_count

  Tally {
    trials: 0,
    counted: proof_only([]),
    finishes: List.filled(team_count, List.filled(team_count, 0)),
  }
}

pub spec fn Tally.team_count(self) -> Int { @finishes.size }

pub fn Tally.record(edit self, trial: Trial) {
  require trial.order.size == @finishes.size
  proved require fills_each_place_once(trial.order, trial.order.size)
  claim @counted == old @counted + [trial]

  spec before = @finishes
  spec earlier = @counted
  @trials += 1
  @counted = proof_only(@counted + [trial])
  proof each_team_once(trial.order)
  for at, team in trial.order {
    invariant @finishes.size == before.size
    invariant every place, id in trial.order {
      @finishes[id]
        == if place < at {
          before[id].with_item_at(place, before[id][place] + 1)
        } else {
          before[id]
        }
    }

    @finishes[team][at] += 1
  }

  prove every at, team in trial.order { is_row_of(earlier + [trial], team, @finishes[team]) } by {
    one_more(earlier, trial, at, before[team], @finishes[team])
  }
}

pub proof fn each_team_once(order: [TeamId]) {
  require fills_each_place_once(order, order.size)
  claim every team in order { team < order.size }
  claim every team in 0..order.size { order.has(team) }
  claim every lower in 0..order.size {
    every higher in 0..lower { order[higher] != order[lower] }
  }

  permutation_distinct(order, range_list(0, order.size), team => team)
}

proof fn one_more(earlier: [Trial], trial: Trial, at: Int, before: [Size], after: [Size]) {
  require 0 <= at < trial.order.size, before.size == trial.order.size, after.size == before.size
  require every other, team in trial.order { other == at or team != trial.order[at] }
  require every place, hits in after { hits == before[place] + Int(place == at) }
  require is_row_of(earlier, trial.order[at], before)
  claim is_row_of(earlier + [trial], trial.order[at], after)
}

// The number of trials in which the team finished in one of these places.
pub fn Tally.hits(self, team: TeamId, places: Places) -> Size {
  claim result == @counted.count(trial => trial.has_finish(team, places))

  @finishes[team][places.first - 1..places.last].sum()
}
