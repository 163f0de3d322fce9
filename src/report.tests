import ./league { Progress, State, Zone }
import ./samples { finished, fixture, league_of, live, random_league }

fn report_on(league: League) -> Text { text(Forecast.new(league, 1000, 1)) }

expect [1, 2, 3, 4, 11, 12, 13, 21, 112].map(ordinal).join(" ")
  == "1st 2nd 3rd 4th 11th 12th 13th 21st 112th"

test "a report has the table, and each team's chance of each place" {
  league = League {
    ..league_of(4),
    matches: [finished(3, 1, 0, 0), finished(3, 2, 0, 1), live(1, 9, 0, 2, 94)],
    tiebreakers: [:goal_difference],
    zones: [Zone { name: "Promotion", places: Places { first: 1, last: 2 } }],
  }

  expect report_on(league) == """
    Table, with live scores as they stand
       Team  P  GD  Pts  Promotion
    1  D     2  +3    6    certain
    2  B     2  +7    3     likely
    3  A     1  -1    0   unlikely
    4  C     1  -9    0   unlikely

    Today's matches  Minute  Sent off  Home win      Draw  Away win
    B 9-0 C             94'              likely  unlikely  unlikely

    D
      1st certain  2nd-4th eliminated
      No match today makes a measurable difference.

    B
      1st eliminated  2nd likely  3rd-4th unlikely
      No match today makes a measurable difference.

    A
      1st eliminated  2nd unlikely  3rd likely  4th unlikely
      No match today makes a measurable difference.

    C
      1st eliminated  2nd-3rd unlikely  4th likely
      No match today makes a measurable difference.

    From 1,000 trials.
    {legend}

    """
}

test "a match that matters is shown with the chance after each result" {
  var league = League { ..league_of(2), zones: [Zone { name: "Title", places: Places.only(1) }] }
  league.teams[0].points_adjustment = 1
  league.matches = [Match { home: 0, away: 1, state: :later_today }]
  lines = report_on(league).lines().map(line => line.words().list().join(" "))
  rows = lines.filter(line => line.starts_with("A v B Title"))
  expect rows.size == 2
  expect rows[0].ends_with(" certain certain eliminated")
  expect rows[1].ends_with(" eliminated eliminated certain")
}

test "a live match is shown with its dismissals" {
  state: State = :live(Progress { minute: 12, away_dismissed: 2 })
  league = League { ..league_of(2), matches: [Match { home: 0, away: 1, state }] }
  expect report_on(league).contains("A 0-0 B             12'       0-2 ")
}

test "the table as it stands leaves out what hasn't started, and keeps level teams in order" {
  matches = [Match { home: 1, away: 2, state: :later_today }, fixture(2, 0)]
  expect report_on(League { ..league_of(3), matches }).contains("""
    1  A     0   0    0
    2  B     0   0    0
    3  C     0   0    0
    """)
}

test "neighbors that share a percentage each have their own entry" {
  league = League { ..league_of(2), matches: [finished(0, 0, 0, 1)] }

  // Of two trials, about half of all seeds give one to each team.
  by_seed = List.filled_by(20, seed => place_chances(Forecast.new(league, 2, seed).odds, 0))
  expect by_seed.has(["1st 50.0%", "2nd 50.0%"])
}

test "a name can't send escapes to the terminal" {
  var league = League { ..league_of(2), matches: [live(0, 0, 0, 1, 10)] }
  league.teams[0].name = "A\u{1b}[2J"
  league.zones = [Zone { name: "\u{1b}[2J", places: Places.only(1) }]
  expect not report_on(league).contains("\u{1b}")
}

// Returns the lines of each section of a report, with one space between cells.
fn sections_of(report: Str) -> List<List<Text>> {
  report.split_text("\n\n")
    .map(section => { section.lines().map(line => line.words().list().join(" ")) })
}

fn match_name(league: League, game: Match) -> Text {
  (home, away) = (league.teams[game.home].name, league.teams[game.away].name)
  if game.state is :later_today { return "{home} v {away}" }
  "{home} {game.score.home}-{game.score.away} {away}"
}

fn clock_and_dismissals(game: Match) -> Text {
  :live(progress) = game.state else return "later"
  dismissed = "{progress.home_dismissed}-{progress.away_dismissed}"
  if dismissed == "0-0" { "{progress.minute}'" } else { "{progress.minute}' {dismissed}" }
}

// Reads entries such as "1st 5.0% 2nd-4th eliminated" back into a word for each place.
fn read_places(line: Str) -> List<Text> {
  var shown = List<Text>()
  for entry in line.words().list().chunks(2) {
    ends =
      entry[0].split('-').map(end => end.first_bytes(end.size - 2).to_int() else panic("{end}"))
    expect ends[0] == shown.size + 1
    shown.grow_to(ends[ends.size - 1], entry[1])
  }

  shown
}

fn expect_team_section(lines: [Text], forecast: Forecast, team: TeamId) {
  league = forecast.odds.league
  expect lines[0] == league.teams[team].name
  expect read_places(lines[1]) == List.filled_by(
    league.teams.size,
    at => forecast.odds.chance(team, Places.only(at + 1)).text(),
  )

  var expected = List<Text>()
  for stake in stakes.biggest(forecast, team) {
    after = [Outcome.home_win, :draw, :away_win].map(outcome => {
      stake.today.chance_after(outcome, team, stake.zone.places).text()
    })

    game = match_name(league, stake.today.game)
    expected.push("{game} {stake.zone.name} {(100.0 * stake.swing).to_fixed(1)} {after.join(" ")}")
  }

  if not expected.is_empty() {
    expected.insert(0, "Matters most For Swing If home win If draw If away win")
  } else if not forecast.today.is_empty() {
    expected.push("No match today makes a measurable difference.")
  }

  expect lines[2..] == expected
}

test "every chance in a report is the forecast's own figure" (seed: u32, sent_off: (Bool, Bool)) {
  var league = random_league(seed)
  for edit game in league.matches {
    if edit game.state is :live(progress) {
      (progress.home_dismissed, progress.away_dismissed) = (Int(sent_off.0), 2 * Int(sent_off.1))
    }
  }

  forecast = Forecast.new(league, 600, seed)
  var sections = sections_of(text(forecast))
  if not forecast.today.is_empty() {
    expect sections.remove(1)[1..] == forecast.today.map(today => {
      shown = [Outcome.home_win, :draw, :away_win].map(outcome => today.chance_of(outcome).text())
      "{match_name(league, today.game)} {clock_and_dismissals(today.game)} {shown.join(" ")}"
    })
  }

  expect sections.size == league.teams.size + 2
  expect sections[0][1] == "Team P GD Pts Title Down"
  for at, team in standings.finishing_order(league, league.results_so_far(), league.team_ids()) {
    zones = league.zones.map(zone => forecast.odds.chance(team, zone.places).text())
    line = sections[0][at + 2]
    expect line.starts_with("{at + 1} {league.teams[team].name} ")
    expect line.ends_with(" {zones.join(" ")}")
    expect_team_section(sections[at + 1], forecast, team)
  }
}
