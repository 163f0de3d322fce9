// Lays the odds out for a terminal.
import printf
import unicode
import ./events { Event, Subject }
import ./forecast { Forecast, least_trials_after_result }
import ./league { League, Match, Outcome, Places, TeamId }
import ./moves { Move }
import ./odds { Odds }
import ./stakes
import ./standings

const places_per_line = 5

const legend = """
  certain, eliminated: points bounds prove it.
  likely, unlikely: it happened in every trial or in none, but the bounds don't prove it.
  too few trials: fewer than {least_trials_after_result} trials had that result.
  Swing: how many percentage points the final score will move the chance, on average.
  """

pub fn text(forecast: Forecast) -> Text uses nothing {
  odds = forecast.odds
  league = odds.league
  order = standings.finishing_order(league, league.results_so_far(), league.team_ids())
  var sections: List<Text> = [league_table(odds, order)]
  if not forecast.today.is_empty() { sections.push(todays_matches(forecast)) }
  for team in order { sections.push(team_section(forecast, team)) }
  sections.push("From {odds.tally.trials.with_noun("trial", "trials")}.\n{legend}\n")
  sections.join("\n")
}

// What one event did.
pub fn update(forecast: Forecast, event: Event, subject: Subject, moves: [Move]) -> Text
    uses nothing {
  league = forecast.odds.league
  var lines: List<List<Text>> = [["{event_title(event)}: {subject_text(league, subject)}"]]
  for move in moves {
    name = league.teams[move.team].name
    lines.push(["  {name}, {move.zone.name}: {move.before.text()} -> {move.after.text()}"])
  }

  // A table of one column makes names safe to print, just as the report's tables do.
  "\n" + unicode.format_table(lines, [])
}

table event_title(event: Event) -> Str {
  :kick_off(_)                  => "Kick-off"
  :in_play(_, :clock(_, _))     => "Clock"
  :in_play(_, :goal(_, _))      => "Goal"
  :in_play(_, :dismissal(_, _)) => "Dismissal"
  :in_play(_, :full_time(_))    => "Full time"
  :adjustment(_)                => "Adjustment"
}

fn subject_text(league: League, subject: Subject) -> Text {
  match subject {
    :match_at(at) => {
      game = league.matches[at]
      minute = if game.state is :live(progress) { ", {progress.minute}'" } else { "" }
      "{match_text(league, game)}{minute}"
    }
    :team(id) => "{league.teams[id].name} {signed(league.teams[id].points_adjustment)}"
  }
}

fn league_table(odds: Odds, order: [TeamId]) -> Text {
  league = odds.league
  rows = standings.add_up(league, league.results_so_far())
  headings: List<Text> = ["", "Team", "P", "GD", "Pts"]
  var lines: List<List<Text>> = [headings + league.zones.map(zone => zone.name)]
  for at, team in order {
    row = rows[team]
    standing: List<Text> = [
      "{at + 1}",
      league.teams[team].name,
      "{row.played}",
      signed(row.goal_difference()),
      "{row.points}",
    ]

    lines.push(standing + league.zones.map(zone => odds.chance(team, zone.places).text()))
  }

  alignments =
    List.filled_by(lines[0].size, at => if at == 1 { unicode.Align.left } else { :right })
  "Table, with live scores as they stand\n" + unicode.format_table(lines, alignments)
}

fn todays_matches(forecast: Forecast) -> Text {
  var lines: List<List<Text>> = [
    ["Today's matches", "Minute", "Sent off", "Home win", "Draw", "Away win"],
  ]
  for today in forecast.today {
    var cells: List<Text> = [match_text(forecast.odds.league, today.game), "later", ""]
    if today.game.state is :live(progress) {
      cells[1] = "{progress.minute}'"
      if progress.home_dismissed + progress.away_dismissed > 0 {
        cells[2] = "{progress.home_dismissed}-{progress.away_dismissed}"
      }
    }

    lines.push(cells + Outcome.all.map(outcome => today.chance_of(outcome).text()))
  }

  unicode.format_table(lines, [:left, :right, :right, :right, :right, :right])
}

fn match_text(league: League, game: Match) -> Text {
  between = if game.state is :live(_) | :finished {
    "{game.score.home}-{game.score.away}"
  } else {
    "v"
  }

  "{league.teams[game.home].name} {between} {league.teams[game.away].name}"
}

fn team_section(forecast: Forecast, team: TeamId) -> Text {
  name = printf.replace_control_chars(forecast.odds.league.teams[team].name)
  entries = place_chances(forecast.odds, team)
  var section =
    "{name}\n" + indented_table(entries.chunks(places_per_line).map(line => copy line), [])
  if not forecast.today.is_empty() { section += stakes_table(forecast, team) }
  section
}

fn stakes_table(forecast: Forecast, team: TeamId) -> Text {
  biggest = stakes.biggest(forecast, team)
  if biggest.is_empty() { return "  No match today makes a measurable difference.\n" }

  var lines: List<List<Text>> = [
    ["Matters most", "For", "Swing", "If home win", "If draw", "If away win"],
  ]
  for stake in biggest {
    cells: List<Text> = [
      match_text(forecast.odds.league, stake.today.game),
      stake.zone.name,
      (100.0 * stake.swing).to_fixed(1),
    ]

    lines.push(cells + Outcome.all.map(outcome => stake.chance_after(outcome).text()))
  }

  indented_table(lines, [:left, :left, :right, :right, :right, :right])
}

// Lists the team's chance of each place. Neighbors that share a word share an entry, but those that
// share a percentage don't, since it would read as their total.
fn place_chances(odds: Odds, team: TeamId) -> List<Text> {
  var runs = List<(Places, Text)>()
  for place in 1..=odds.league.teams.size {
    shown = odds.chance(team, Places.only(place)).text()
    if runs.last() is some((_, previous)) and previous == shown and not shown.ends_with("%") {
      runs[runs.size - 1].0.last = place
    } else {
      runs.push((Places.only(place), shown))
    }
  }

  runs.map(((places, shown)) => "{places_text(places)} {shown}")
}

fn indented_table(rows: [List<Text>], alignments: [unicode.Align]) -> Text {
  unicode.format_table(rows, alignments).lines().map(line => "  {line}\n").join("")
}

fn places_text(places: Places) -> Text {
  if places.first == places.last { return ordinal(places.first) }
  "{ordinal(places.first)}-{ordinal(places.last)}"
}

fn ordinal(place: Int) -> Text {
  suffix = match place % 10 {
    _ if place % 100 is 11..=13 => "th"
    1 => "st"
    2 => "nd"
    3 => "rd"
    else => "th"
  }

  "{place}{suffix}"
}

fn signed(number: Int) -> Text {
  if number > 0 { "+{number}" } else { "{number}" }
}
