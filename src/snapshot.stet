// Reads the provider's JSON into a League, and refuses what doesn't make sense.
import json { Json }
import unicode
import ./league {
  Dismissed, Factors, League, Match, Places, Points, Progress, Score, State, Team, TeamId,
  Tiebreaker, Zone,
}
import ./play

// `path` is where the mistake is in the JSON, such as `results[3].home`.
pub data Invalid { path: Text, reason: Text }

pub fn Invalid.message(self) -> Text {
  if @path.is_empty() { @reason } else { "{@path}: {@reason}" }
}

// The league as the provider wrote it, which `to_league` checks.
pub data Snapshot {
  teams: List<Team>,
  tiebreakers: List<Tiebreaker>,
  reapply_head_to_head: Bool = false,
  points: Points = Points {},
  factors: Factors = Factors {},
  zones: List<ZoneEntry>,
  matches_per_team: Size,
  results: List<ResultEntry> = [],
  live: List<LiveEntry> = [],
  fixtures: List<FixtureEntry> = [],
}

Snapshot is Json

pub data ZoneEntry { name: Text, places: (Int, Int) }
pub data ResultEntry { home: Text, away: Text, score: (u16, u16) }
pub data FixtureEntry { home: Text, away: Text, today: Bool = false }

pub data LiveEntry {
  home: Text,
  away: Text,
  score: (u16, u16),
  minute: u8,
  added_minutes: u8? = none,
  dismissed: (Dismissed, Dismissed) = (0, 0),
}

pub fn decode<T: Json + Owned>(source: [u8]) -> T uses nothing {
  json.decode_strict<T>(source, accepts_non_finite: false) catch e {
    fail Invalid { path: e.path, reason: "{e.reason}" }
  }
}

// Whether the league has this snapshot's teams, points and results, and its numbers of matches.
pub spec fn Snapshot.describes(self, league: League) -> Bool {
  identical(league.teams, @teams)
    and league.points == @points
    and @is_filled_by(league.matches)
    and Roster.of(@teams) returns roster
    and @is_read_as(roster, league.matches)
}

// Whether each team has just as many matches as the snapshot says it should.
spec fn Snapshot.is_filled_by(self, matches: [Match]) -> Bool {
  every id, team in @teams {
    found = matches.count(game => game.home == id or game.away == id)
    if team.matches is some(own) { found == own } else { found == @matches_per_team }
  }
}

spec fn can_be_told_apart(names: [Text]) -> Bool {
  every at, name in names {
    key = unicode.name_key(name)
    not key.is_empty() and every earlier in 0..at { unicode.name_key(names[earlier]) != key }
  }
}

pub fn Snapshot.to_league(self) -> League uses nothing {
  claim if succeeds { @describes(result) }
  claim if succeeds { can_be_told_apart(result.teams.map(team => team.name)) }
  claim if succeeds { can_be_told_apart(result.zones.map(zone => zone.name)) }

  if @teams.size < 2 {
    fail Invalid { path: "teams", reason: "needs at least two teams" }
  }

  check_tiebreakers(@tiebreakers)
  matches = read_matches(self, Roster.of(@teams))
  check_schedule(self, matches)

  league = League {
    teams: @teams,
    matches,
    zones: read_zones(@zones, @teams.size),
    points: @points,
    tiebreakers: @tiebreakers,
    reapply_head_to_head: @reapply_head_to_head,
    factors: @factors,
  }

  check_rates(league)
  league
}

type Roster { ids: Map<Text, TeamId> }

fn Roster.of(teams: [Team]) -> Roster {
  Roster { ids: index_names("teams", teams.map(team => team.name)) }
}

// Gives each name's position by its key, and refuses one that's blank or repeated.
fn index_names(list_path: Str, names: [Text]) -> Map<Text, Size> {
  claim if succeeds { can_be_told_apart(names) }

  var positions = Map<Text, Size>()
  for at, name in names {
    path = "{list_path}[{at}].name"
    key = unicode.name_key(name)
    if key.is_empty() { fail Invalid { path, reason: "can't be blank" } }
    if positions.has(key) { fail Invalid { path, reason: "{name} is listed twice" } }
    positions[key] = at
  }

  positions
}

fn Roster.id(self, path: Str, name: Str) -> TeamId {
  @ids.get(unicode.name_key(name))
    else fail Invalid { path, reason: "{name} isn't one of the teams" }
}

fn Roster.pair(self, path: Str, home: Str, away: Str, score: (u16, u16), state: State) -> Match {
  game = Match {
    home: @id("{path}.home", home),
    away: @id("{path}.away", away),
    score: Score { home: score.0, away: score.1 },
    state,
  }

  if game.home == game.away { fail Invalid { path, reason: "{home} can't play itself" } }
  game
}

// Whether there's a match for each entry, and the finished ones are the results, which come first.
spec fn Snapshot.is_read_as(self, roster: Roster, matches: [Match]) -> Bool {
  matches.size == @match_count() and every at, game in matches {
    game.home != game.away
      and if at < @results.size {
        roster.ids.get(unicode.name_key(@results[at].home)) == game.home
          and roster.ids.get(unicode.name_key(@results[at].away)) == game.away
          and game.score.home == @results[at].score.0
          and game.score.away == @results[at].score.1
          and game.state is :finished
      } else {
        game.state is not :finished
      }
  }
}

pub spec fn Snapshot.match_count(self) -> Int { @results.size + @live.size + @fixtures.size }

fn read_matches(snapshot: Snapshot, roster: Roster) -> List<Match> {
  claim if succeeds { snapshot.is_read_as(roster, result) }

  var matches = List<Match>()
  for at, entry in snapshot.results {
    matches.push(roster.pair("results[{at}]", entry.home, entry.away, entry.score, :finished))
  }

  var playing = Set<TeamId>()
  for at, entry in snapshot.live {
    path = "live[{at}]"
    progress = Progress {
      minute: entry.minute,
      added_minutes: entry.added_minutes,
      home_dismissed: entry.dismissed.0,
      away_dismissed: entry.dismissed.1,
    }

    game = roster.pair(path, entry.home, entry.away, entry.score, :live(progress))
    for team in [game.home, game.away] {
      if not playing.add(team) {
        fail Invalid { path, reason: "{snapshot.teams[team].name} is already playing" }
      }
    }

    matches.push(game)
  }

  for at, entry in snapshot.fixtures {
    state: State = if entry.today { :later_today } else { :scheduled }
    matches.push(roster.pair("fixtures[{at}]", entry.home, entry.away, (0, 0), state))
  }

  matches
}

// A match that's missing, or listed both as live and as a fixture, would make the bounds wrong.
fn check_schedule(snapshot: Snapshot, matches: [Match]) {
  claim succeeds == snapshot.is_filled_by(matches)

  for id, team in snapshot.teams {
    expected = team.matches else snapshot.matches_per_team
    count = matches.count(game => game.home == id or game.away == id)
    if count != expected {
      fail Invalid {
        path: if team.matches is none { "matches_per_team" } else { "teams[{id}].matches" },
        reason: "is {expected}, but {team.name} has {count.with_noun("match", "matches")}",
      }
    }
  }
}

// A side scores at most once a minute, so a higher rate couldn't be played as it was given.
fn check_rates(league: League) {
  for game in league.matches {
    if game.state is :finished { continue }
    rest = play.rest_of(league, game)
    for (team, chances) in [(game.home, rest.home), (game.away, rest.away)] {
      if not chances.are_probabilities() {
        fail Invalid {
          path: "teams[{team}].scoring_rate",
          reason: "is more than a goal a minute once it's adjusted",
        }
      }
    }
  }
}

fn check_tiebreakers(tiebreakers: [Tiebreaker]) {
  for at, tiebreaker in tiebreakers {
    if tiebreakers[..at].has(tiebreaker) {
      fail Invalid { path: "tiebreakers[{at}]", reason: "{tiebreaker.name} is listed twice" }
    }
  }
}

// Nothing looks a zone up by name, so the index is only built to refuse a blank or repeated name.
fn check_zone_names(entries: [ZoneEntry]) {
  _ = index_names("zones", entries.map(entry => entry.name))
}

fn read_zones(entries: [ZoneEntry], team_count: Size) -> List<Zone> {
  check_zone_names(entries)
  var zones = List<Zone>()
  for at, entry in entries {
    (first, last) = entry.places
    if not (1 <= first <= last <= team_count) {
      fail Invalid {
        path: "zones[{at}].places",
        reason: "must be a first and a last place, in that order, from 1 to {team_count}",
      }
    }

    zones.push(Zone { name: entry.name, places: Places { first, last } })
  }

  zones
}
