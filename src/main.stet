// league-odds [SNAPSHOT] [--events FILE] [--trials N] [--seed N] [--json]
//
// Reads a league from the named file, or from standard input if there's none, and prints its odds.
// With --events, it goes on to print an update for each event.
import cli
import io
import system
import ./events { Contradiction }
import ./feed
import ./forecast { Forecast }
import ./match_day { Applied, MatchDay }
import ./moves { Listed, Move }
import ./report
import ./snapshot { Invalid, Snapshot }
import ./tally { TrialCount }

// Odds are only laid out for a league that `to_league` accepted, and so whose schedule was checked.
claim before report.text(forecast) {
  any Snapshot.to_league(_) returned league { identical(forecast.odds.league, league) }
}

claim before feed.text(forecast) {
  any Snapshot.to_league(_) returned league { identical(forecast.odds.league, league) }
}

claim before report.update(forecast, _, _, _) {
  any Snapshot.to_league(_) returned league { identical(forecast.odds.league, league) }
}

claim before feed.update(forecast, _, _) {
  any Snapshot.to_league(_) returned league { identical(forecast.odds.league, league) }
}

// No odds are printed after a line that needs a fresh snapshot, and no more lines are waited for.
claim before print(_) { MatchDay.follow never failed Contradiction { .. } }
claim before io.Reader.read_line { MatchDay.follow never failed Contradiction { .. } }
claim never uses Stdout except [print, cli.read, cli.report]

// The ways that a run can fail. `usage` covers a file that can't be read, and a wrong option.
table Exit      | code: u8 {
  refused       | 1
  usage         | 2
  lost_output   | 3
  contradiction | 4
}

// Plays out the rest of a season many times, and prints each team's chance of each place.
data Options {
  file: cli.FileOrDash?,        // the league as JSON, which is otherwise read from standard input
  events: cli.FileOrDash?,      // then print an update for each event in FILE
  trials: TrialCount = 20_000,  // how many times to play out the season
  seed: Int = 1,                // chooses the random numbers, so the same seed gives the same odds
  json: Bool,                   // print JSON in place of tables
}

Options is cli.Cli { file as "SNAPSHOT", events as "--events FILE" }

// It's none for standard input.
fn Options.snapshot_path(self) -> Path? { (try @file).path() }

fn Options.reads_stdin_twice(self) -> Bool {
  event_file = @events else return false
  snapshot_is_stdin = if @file is some(file) { names_stdin(file) } else { true }
  snapshot_is_stdin and names_stdin(event_file)
}

fn names_stdin(file: cli.FileOrDash) -> Bool {
  file.path() is none or file.text() is "/dev/stdin" | "/dev/fd/0"
}

// `cli.read` keeps only an option's last value. Its `reject_repeats` would also refuse a second
// --seed, and a List would have the help say that --events can be repeated.
fn repeats_events() -> Bool {
  args = Env.args()
  options_end = args.find_where(arg => arg == "--") else args.size
  args[..options_end].count(arg => arg == "--events" or arg.starts_with("--events=")) > 1
}

fn open_events(file: cli.FileOrDash) -> io.Reader {
  // A folder would open, and only fail when it's read, after the odds were printed.
  if file.path() is some(path) and io.stat(path)?.kind == :folder {
    fail io.error(path, :is_folder)
  }

  io.reader_or_stdin(file.path())
}

data LostOutput { cause: io.Error }

fn print(output: Str) {
  io.with_stdout(add => add(output)) catch e { fail LostOutput { cause: e } }
}

// Prints the message on standard error, with any control characters escaped, and returns the code.
fn report_error(exit: Exit, message: Str) -> u8 {
  io.report(exit.code, "league-odds: {system.unquoted_line(message)}")
}

// What one line of events did.
data FollowedLine { number: Int, applied: Applied, moves: List<Move> }

// If no line has been followed, these are the opening odds.
fn lay_out(forecast: Forecast, followed: FollowedLine?, options: Options) -> Text {
  match followed {
    some(line) if options.json => feed.update(forecast, line.number, line.moves)
    some(line) => report.update(forecast, line.applied.event, line.applied.subject, line.moves)
    none if options.json and options.events is not none => feed.update(forecast, line: 0, moves: [])
    none if options.json => feed.text(forecast)
    none => report.text(forecast)
  }
}

// Prints an update for each event, and returns the exit code.
fn print_updates(
  take input: io.Reader,
  take day: MatchDay,
  take listed: Listed,
  options: Options,
) -> u8 {
  var line_number = 0, exit_code: u8 = 0
  while input.read_line() is some(line) {
    line_number += 1
    if line.trim().is_empty() { continue }
    applied = day.follow(line) catch e {
      exit_code = match e {
        Invalid(mistake) => report_error(:refused, "line {line_number}: {mistake.message()}")
        Contradiction(found) =>
          return report_error(:contradiction, "line {line_number}: {found.message()}")
      }

      continue
    }

    forecast = Forecast.new(day.league, options.trials, options.seed)
    moves = listed.move_to(forecast.odds)
    print(lay_out(forecast, FollowedLine { number: line_number, applied, moves }, options))
  }

  exit_code
}

fn run(options: Options) -> u8 {
  event_input = options.events.map(file => open_events(file))
  source = io.reader_or_stdin(options.snapshot_path()).read_all()
  day = MatchDay.new(snapshot.decode<Snapshot>(source))
  opening = Forecast.new(day.league, options.trials, options.seed)
  print(lay_out(opening, none, options))

  input = take event_input else return 0
  listed = Listed.new(opening.odds)
  _ = take opening  // A forecast is large, so it isn't kept for the whole day.
  print_updates(input, day, listed, options)
}

fn main() -> u8 {
  options = cli.read<Options>("league-odds") catch e { return cli.report(e) }
  if repeats_events() {
    return report_error(:usage, "--events can only be given once")
  }

  if options.reads_stdin_twice() {
    return report_error(:usage, "the snapshot and the events can't both be standard input")
  }

  run(options) catch e {
    match e {
      Invalid(mistake) => report_error(:refused, mistake.message())
      io.Error(cause) => report_error(:usage, "{cause}")
      LostOutput(lost) =>
        report_error(:lost_output, "the output is incomplete: {lost.cause.text()}")
    }
  }
}
