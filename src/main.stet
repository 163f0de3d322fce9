// league-odds [SNAPSHOT] [--events FILE] [--trials N] [--seed N] [--json]
//
// Reads a league from the named file, or from standard input if there's none, and prints its odds.
// With --events, it goes on to print an update for each event.
import cli
import io
import system
import ./events { Contradiction }
import ./feed
import ./forecast { Forecast }
import ./match_day { MatchDay }
import ./moves { Listed }
import ./report
import ./snapshot { Invalid, Snapshot }
import ./tally { TrialCount }

// Odds are only laid out for a league that `to_league` accepted, and so whose schedule was checked.
claim before report.text(forecast) {
  any Snapshot.to_league(_) returned league { identical(forecast.odds.league, league) }
}

claim before feed.text(forecast) {
  any Snapshot.to_league(_) returned league { identical(forecast.odds.league, league) }
}

claim before report.update(forecast, _, _, _) {
  any Snapshot.to_league(_) returned league { identical(forecast.odds.league, league) }
}

claim before feed.update(forecast, _, _) {
  any Snapshot.to_league(_) returned league { identical(forecast.odds.league, league) }
}

// No odds are printed after a line that needs a fresh snapshot, and no more lines are waited for.
claim before print(_) { MatchDay.follow never failed Contradiction { .. } }
claim before io.Reader.read_line { MatchDay.follow never failed Contradiction { .. } }
claim never uses Stdout except [print, cli.read, cli.report]

// Plays out the rest of a season many times, and prints each team's chance of each place.
data Options {
  file: cli.FileOrDash?,        // the league as JSON, which is otherwise read from standard input
  events: cli.FileOrDash?,      // then print an update for each event in FILE
  trials: TrialCount = 20_000,  // how many times to play out the season
  seed: Int = 1,                // chooses the random numbers, so the same seed gives the same odds
  json: Bool,                   // print JSON in place of tables
}

Options is cli.Cli { file as "SNAPSHOT", events as "--events FILE" }

// It's none for standard input.
fn Options.snapshot_path(self) -> Path? { (try @file).path() }

fn is_stdin(file: cli.FileOrDash?) -> Bool {
  named = file else return true
  named.path() is none or named.text() is "/dev/stdin" | "/dev/fd/0"
}

// `cli.read` keeps only an option's last value. Its `reject_repeats` would also refuse a second
// --seed, and a List would have the help say that --events can be repeated.
fn repeats_events() -> Bool {
  args = Env.args()
  options_end = args.find_where(arg => arg == "--") else args.size
  args[..options_end].count(arg => arg == "--events" or arg.starts_with("--events=")) > 1
}

fn open_events(file: cli.FileOrDash) -> io.Reader {
  // A folder would open, and only fail when it's read, after the odds were printed.
  if file.path() is some(path) and io.stat(path)?.kind == :folder {
    fail io.error(path, :is_folder)
  }

  io.reader_or_stdin(file.path())
}

data LostOutput { cause: io.Error }

fn print(output: Str) {
  io.with_stdout(add => add(output)) catch e { fail LostOutput { cause: e } }
}

// Prints the message on standard error, with any control characters escaped, and returns the code.
fn report_error(exit_code: u8, message: Str) -> u8 {
  io.report(exit_code, "league-odds: {system.unquoted_line(message)}")
}

fn print_opening(day: MatchDay, options: Options) -> Listed {
  forecast = Forecast.new(day.league, options.trials, options.seed)
  print(match options.events {
    _ if not options.json => report.text(forecast)
    none => feed.text(forecast)
    some(_) => feed.update(forecast, line: 0, moves: [])
  })

  Listed.new(forecast.odds)
}

// Prints an update for each event, and returns the exit code.
fn follow(take input: io.Reader, take day: MatchDay, take listed: Listed, options: Options) -> u8 {
  var line_number = 0, exit_code: u8 = 0
  while input.read_line() is some(line) {
    line_number += 1
    if line.trim().is_empty() { continue }
    applied = day.follow(line) catch e {
      exit_code = match e {
        Invalid(mistake) => report_error(1, "line {line_number}: {mistake.message()}")
        Contradiction(found) => return report_error(4, "line {line_number}: {found.message()}")
      }

      continue
    }

    forecast = Forecast.new(day.league, options.trials, options.seed)
    moves = listed.move_to(forecast.odds)
    print(
      if options.json {
        feed.update(forecast, line_number, moves)
      } else {
        report.update(forecast, applied.event, applied.subject, moves)
      }
    )
  }

  exit_code
}

fn run(options: Options) -> u8 {
  event_input = options.events.map(file => open_events(file))
  source = io.reader_or_stdin(options.snapshot_path()).read_all()
  day = MatchDay.new(snapshot.decode<Snapshot>(source))
  listed = print_opening(day, options)
  input = take event_input else return 0
  follow(input, day, listed, options)
}

fn main() -> u8 {
  options = cli.read<Options>("league-odds") catch e { return cli.report(e) }
  if repeats_events() { return report_error(2, "--events can only be given once") }
  if options.events is not none and is_stdin(options.events) and is_stdin(options.file) {
    return report_error(2, "the snapshot and the events can't both be standard input")
  }

  run(options) catch e {
    match e {
      Invalid(mistake) => report_error(1, mistake.message())
      io.Error(cause) => report_error(2, "{cause}")
      LostOutput(lost) => report_error(3, "the output is incomplete: {lost.cause.text()}")
    }
  }
}
