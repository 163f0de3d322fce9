// Plays out the rest of a season many times, and counts where the teams finish.
import parallel
import random
import ./league { League, Result, TeamId }
import ./play { Rest }
import ./standings
import ./tally { Tally }

// The trials are split into this many parts, for the cores to share.
const parts = 16

// One way that the season could end: a result for each match, and the teams from first to last.
data Trial { results: List<Result>, order: List<TeamId> }

spec fn leaves_finished_alone(league: League, rests: [Rest]) -> Bool {
  rests.size == league.matches.size
    and every at, game in league.matches { game.state is not :finished or rests[at].minutes == 0 }
}

fn play_trial(league: League, rests: [Rest], seed: Int, number: Int) -> Trial {
  proved require leaves_finished_alone(league, rests)
  claim league.can_end_as(result.results)
  claim standings.fills_each_place_once(result.order, league.teams.size)
  claim standings.is_in_points_order(league, result.results, result.order)

  // Today's matches have their own generator, so the later fixtures go the same way in each of a
  // day's snapshots. That keeps the odds from jumping about when only the clock has moved.
  var later_rng = random.stream(seed, number)
  var today_rng = random.new(later_rng.next())
  var results = List<Result>()
  results.reserve(league.matches.size)
  for at, game in league.matches {
    invariant results.size == at
    invariant every done, ending in results { league.matches[done].can_end_as(ending) }

    edit rng = if game.state.is_open_today() { today_rng } else { later_rng }
    score = rests[at].play(game.score, edit rng)
    results.push(Result { home: game.home, away: game.away, score })
  }

  var lots = league.team_ids()
  later_rng.shuffle(edit lots)
  order = standings.finishing_order(league, results, lots)
  Trial { results, order }
}

pub fn run(league: League, count: Size, seed: Int) -> Tally {
  rests = league.matches.map(game => play.rest_of(league, game))
  parallel.fold(
    count,
    parts,
    Tally.new(league.teams.size),
    (edit tally, number) => tally.record(play_trial(league, rests, seed, number).order),
    (edit tally, take part) => tally.add(part),
  )
}
