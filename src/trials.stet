// Plays out the rest of a season many times, and counts where the teams finish.
import parallel
import random
import ./league { League, Outcome, Result, Score }
import ./play { Rest }
import ./standings
import ./tally { Tally, Trial }

// The cores play this many trials between them, which are then counted. Giving each core its own
// counts would take far more memory in a large league.
const batch_size = 512

spec fn leaves_finished_alone(league: League, rests: [Rest]) -> Bool {
  rests.size == league.matches.size
    and every at, game in league.matches { game.state is not :finished or rests[at].minutes == 0 }
}

fn play_trial(league: League, rests: [Rest], seed: Int, number: Int) -> Trial {
  proved require leaves_finished_alone(league, rests)
  claim league.can_end_as(result.results)
  claim standings.fills_each_place_once(result.order, league.teams.size)
  claim standings.is_in_points_order(league, result.results, result.order)

  // Today's matches have their own generator, so the later fixtures go the same way in each of a
  // day's snapshots. That keeps the odds from jumping about when only the clock has moved.
  var later_rng = random.stream(seed, number)
  var today_rng = random.new(later_rng.next())
  var results = List<Result>()
  results.reserve(league.matches.size)
  for at, game in league.matches {
    edit rng = if game.state.is_open_today() { today_rng } else { later_rng }
    score = rests[at].play(game.score, edit rng)
    results.push(Result { home: game.home, away: game.away, score })
  }

  var lots = league.team_ids()
  later_rng.shuffle(edit lots)
  order = standings.finishing_order(league, results, lots)
  Trial { results, order }
}

// The trials, divided by how one match ended. `by_outcome` is in the order of `Outcome.all`, and
// `by_score` has each final score that a trial had.
pub data Split { match_at: Size, by_outcome: List<Tally>, by_score: Map<Score, Tally> }

pub spec fn with_outcome(trials: [Trial], match_at: Int, outcome: Outcome) -> [Trial] {
  trials.filter(trial => standings.has_outcome(trial.results, match_at, outcome))
}

// Each outcome's tally counts just the trials that had that outcome.
pub spec fn Split.divides(self, trials: [Trial]) -> Bool {
  @by_outcome.size == Outcome.all.size and every outcome: Outcome {
    @by_outcome[Int(outcome)].counted == with_outcome(trials, @match_at, outcome)
  }
}

// `today` has each match that's live or starts later today.
pub type Counts { pub readonly overall: Tally, pub readonly today: List<Split> }
  claim every split in @today { split.divides(@overall.counted) }

fn Counts.new(league: League) -> Counts {
  claim result.overall.counted.is_empty()

  overall = Tally.new(league.teams.size)
  var today = List<Split>()
  for match_at, game in league.matches {
    if game.state.is_open_today() {
      by_outcome = List.filled(Outcome.all.size, overall)
      today.push(Split { match_at, by_outcome, by_score: Map() })
    }
  }

  Counts { overall, today }
}

fn Counts.record(edit self, trial: Trial) {
  proved require standings.fills_each_place_once(trial.order, trial.order.size)
  claim @overall.counted == old @overall.counted + [trial]

  @overall.record(trial)
  for edit split in @today {
    score = trial.results[split.match_at].score
    split.by_outcome[Int(score.outcome())].record(trial)
    split.by_score.get_or_insert_by(score, () => Tally.new(trial.order.size)).record(trial)
  }
}

fn rests_of(league: League) -> List<Rest> {
  claim leaves_finished_alone(league, result)

  league.matches.map(game => play.rest_of(league, game))
}

pub spec fn are_possible(league: League, trials: [Trial]) -> Bool {
  every trial in trials {
    standings.is_possible_table(league, trial.results, trial.order)
  }
}

pub fn run(league: League, count: Int, seed: Int) -> Counts {
  require count >= 0
  claim result.overall.trials == count
  claim are_possible(league, result.overall.counted)

  // What's counted is the trials that were played, each of them once.
  claim every number, trial in result.overall.counted {
    trial == play_trial(league, rests_of(league), seed, number)
  }

  rests = rests_of(league)
  var counts = Counts.new(league)
  for start in 0..count by batch_size {
    invariant counts.overall.trials == min(start, count)
    invariant are_possible(league, counts.overall.counted)
    invariant every number, trial in counts.overall.counted {
      trial == play_trial(league, rests, seed, number)
    }

    batch = parallel.filled_by(min(batch_size, count - start), offset => {
      play_trial(league, rests, seed, start + offset)
    })

    for trial in batch { counts.record(trial) }
  }

  counts
}
