// A league at one moment: its teams, its rules and the state of each match.

// A team's position in `League.teams`.
pub type TeamId = Size

pub data Score { home: Size = 0, away: Size = 0 }

pub type Outcome = home_win | draw | away_win

pub fn Score.outcome(self) -> Outcome {
  claim (result is :home_win) == (@home > @away) and (result is :away_win) == (@away > @home)

  if @home > @away { :home_win } else if @home == @away { :draw } else { :away_win }
}

// A match with the score that counts in a table, whether it's real or simulated.
pub data Result { home: TeamId, away: TeamId, score: Score }

// A side with fewer than seven players can't go on.
pub type Dismissed = Int where 0 <= it <= 4

// Where a match in progress stands. `added_minutes` is none until it has been announced.
pub data Progress {
  minute: u8 = 0,
  added_minutes: u8? = none,
  home_dismissed: Dismissed = 0,
  away_dismissed: Dismissed = 0,
}

pub type State = finished | live(Progress) | later_today | scheduled

pub fn State.is_open_today(self) -> Bool { self is :live(_) | :later_today }

// `score` is the goals so far, which is 0-0 before kick-off.
pub data Match { home: TeamId, away: TeamId, score: Score = Score {}, state: State }

pub data Points { win: u8 = 3, draw: u8 = 1, loss: u8 = 0 }
  where loss <= draw <= win, "a win can't be worth less than a draw, or a draw less than a loss"

// The points for a side that scored and conceded these goals.
pub fn Points.earned(self, scored: Int, conceded: Int) -> Int {
  if scored > conceded { @win } else if scored == conceded { @draw } else { @loss }
}

pub type Measure = points | goal_difference | goals_for | away_goals | wins | away_wins

// A head-to-head tiebreaker counts only the matches between the teams that are level.
pub table Tiebreaker           | measure: Measure | is_head_to_head: Bool {
  goal_difference              | :goal_difference | false
  goals_for                    | :goals_for       | false
  away_goals                   | :away_goals      | false
  wins                         | :wins            | false
  away_wins                    | :away_wins       | false
  head_to_head_points          | :points          | true
  head_to_head_goal_difference | :goal_difference | true
  head_to_head_goals_for       | :goals_for       | true
  head_to_head_away_goals      | :away_goals      | true
}

pub type NonNegative = F64 where it >= 0.0, "can't be negative"

pub data Team {
  name: Text,
  // Goals per match against an average opponent, on neutral ground and with the score level.
  scoring_rate: NonNegative,
  // Multiplies the scoring rate of this team's opponents.
  conceding_factor: NonNegative = 1.0,
  points_adjustment: i32 = 0,
  // How many matches it has in the season, if that isn't the snapshot's `matches_per_team`.
  matches: Size? = none,
}

// What a side's scoring rate is multiplied by in each situation.
pub data Factors {
  home: NonNegative = 1.1,
  away: NonNegative = 0.9,
  leading: NonNegative = 0.9,
  trailing: NonNegative = 1.1,
  own_dismissal: NonNegative = 0.7,
  opponent_dismissal: NonNegative = 1.25,
}

// A run of places, counted from 1.
pub data Places { first: Int, last: Int }

pub fn Places.only(place: Int) -> Places { Places { first: place, last: place } }

// Places that mean something, such as the title or relegation.
pub data Zone { name: Text, places: Places }

pub data League {
  teams: List<Team>,
  matches: List<Match> = [],
  zones: List<Zone> = [],
  points: Points = Points {},
  tiebreakers: List<Tiebreaker> = [],
  // Whether teams that a mini table leaves level get a smaller mini table of their own.
  reapply_head_to_head: Bool = false,
  factors: Factors = Factors {},
}

pub fn League.team_ids(self) -> List<TeamId> { List.filled_by(@teams.size, id => id) }

// The finished matches, and the live ones at their current scores.
pub fn League.results_so_far(self) -> List<Result> {
  @matches
    .filter(game => game.state is :finished | :live(_))
    .map(game => Result { home: game.home, away: game.away, score: game.score })
}

// Ends the match with this outcome, by adding as few goals as it takes.
pub fn Match.finish_with(edit self, outcome: Outcome) {
  claim @state is :finished and @score.outcome() == outcome
  claim @score.home >= old @score.home and @score.away >= old @score.away

  (home, away) = (@score.home, @score.away)
  @score = match outcome {
    :home_win => Score { home: max(home, away + 1), away }
    :draw => Score { home: max(home, away), away: max(home, away) }
    :away_win => Score { home, away: max(away, home + 1) }
  }

  @state = :finished
}

// The goals already scored stand, and a finished match gets no more.
pub spec fn Match.can_end_as(self, ending: Result) -> Bool {
  ending.home == @home
    and ending.away == @away
    and ending.score.home >= @score.home
    and ending.score.away >= @score.away
    and (@state is not :finished or ending.score == @score)
}

pub spec fn League.can_end_as(self, results: [Result]) -> Bool {
  results.size == @matches.size and every at, game in @matches { game.can_end_as(results[at]) }
}

// How many matches the team has, at home and away.
pub spec fn League.matches_of(self, team: Int) -> Int {
  @matches.sum(game => Int(team == game.home) + Int(team == game.away))
}

// Whether this is the same season at a later moment. The open matches may have changed their order.
pub spec fn League.leads_to(self, later: League) -> Bool {
  identical(later.teams, @teams)
    and later.points == @points
    and later.matches.size == @matches.size
    and (every team in 0..@teams.size { later.matches_of(team) == @matches_of(team) })
    and every at, game in @matches { game.state is not :finished or later.matches[at] == game }
}
