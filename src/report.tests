import ./league { Progress, State, Zone }
import ./samples { finished, league_of, live }

fn report_on(league: League) -> Text { text(Forecast.new(league, 1000, 1)) }

expect [1, 2, 3, 4, 11, 12, 13, 21, 112].map(ordinal).join(" ")
  == "1st 2nd 3rd 4th 11th 12th 13th 21st 112th"

test "a report has the table, and each team's chance of each place" {
  league = League {
    ..league_of(4),
    matches: [finished(3, 1, 0, 0), finished(3, 2, 0, 1), live(1, 9, 0, 2, 94)],
    tiebreakers: [:goal_difference],
    zones: [Zone { name: "Promotion", places: Places { first: 1, last: 2 } }],
  }

  expect report_on(league) == """
    Table, with live scores as they stand
       Team  P  GD  Pts  Promotion
    1  D     2  +3    6    certain
    2  B     2  +7    3     likely
    3  A     1  -1    0   unlikely
    4  C     1  -9    0   unlikely

    Today's matches  Minute  Sent off  Home win      Draw  Away win
    B 9-0 C             94'              likely  unlikely  unlikely

    D
      1st certain  2nd-4th eliminated
      No match today makes a measurable difference.

    B
      1st eliminated  2nd likely  3rd-4th unlikely
      No match today makes a measurable difference.

    A
      1st eliminated  2nd unlikely  3rd likely  4th unlikely
      No match today makes a measurable difference.

    C
      1st eliminated  2nd-3rd unlikely  4th likely
      No match today makes a measurable difference.

    From 1,000 trials.
    {legend}

    """
}

test "a match that matters is shown with the chance after each result" {
  var league = League { ..league_of(2), zones: [Zone { name: "Title", places: Places.only(1) }] }
  league.teams[0].points_adjustment = 1
  league.matches = [Match { home: 0, away: 1, state: :later_today }]
  lines = report_on(league).lines().map(line => line.words().list().join(" "))
  rows = lines.filter(line => line.starts_with("A v B Title"))
  expect rows.size == 2
  expect rows[0].ends_with(" certain certain eliminated")
  expect rows[1].ends_with(" eliminated eliminated certain")
}

test "a live match is shown with its dismissals" {
  state: State = :live(Progress { minute: 12, away_dismissed: 2 })
  league = League { ..league_of(2), matches: [Match { home: 0, away: 1, state }] }
  expect report_on(league).contains("A 0-0 B             12'       0-2 ")
}

test "a name can't send escapes to the terminal" {
  var league = League { ..league_of(2), matches: [live(0, 0, 0, 1, 10)] }
  league.teams[0].name = "A\u{1b}[2J"
  league.zones = [Zone { name: "\u{1b}[2J", places: Places.only(1) }]
  expect not report_on(league).contains("\u{1b}")
}
