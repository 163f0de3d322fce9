// league-odds [SNAPSHOT] [--trials N] [--seed N] [--json]
//
// Reads a league from the named file, or from standard input if there's none, and prints its odds.
import cli
import io
import system
import ./feed
import ./forecast { Forecast }
import ./report
import ./snapshot { Snapshot }
import ./tally { TrialCount }

// Odds are only laid out for a league that `to_league` accepted, and so whose schedule was checked.
claim before report.text(forecast) {
  any Snapshot.to_league(_) returned league { identical(forecast.odds.league, league) }
}

claim before feed.text(forecast) {
  any Snapshot.to_league(_) returned league { identical(forecast.odds.league, league) }
}

// Plays out the rest of a season many times, and prints each team's chance of each place.
data Options {
  file: cli.FileOrDash?,        // the league as JSON, which is otherwise read from standard input
  trials: TrialCount = 20_000,  // how many times to play out the season
  seed: Int = 1,                // chooses the random numbers, so the same seed gives the same odds
  json: Bool,                   // print JSON in place of tables
}

Options is cli.Cli { file as "SNAPSHOT" }

fn read_input(file: cli.FileOrDash?) -> List<u8> {
  io.reader_or_stdin(if file is some(named) { named.path() } else { none }).read_all()
}

// Prints the message on standard error, with any control characters escaped, and returns the code.
fn report_error(exit_code: u8, message: Str) -> u8 {
  io.report(exit_code, "league-odds: {system.unquoted_line(message)}")
}

fn main() -> u8 {
  options = cli.read<Options>("league-odds") catch e { return cli.report(e) }
  input = read_input(options.file) catch e { return report_error(2, "{e}") }
  league = snapshot.decode<Snapshot>(input).to_league() catch e {
    return report_error(1, e.message())
  }

  forecast = Forecast.new(league, options.trials, options.seed)
  output = if options.json { feed.text(forecast) } else { report.text(forecast) }
  io.with_stdout(add => add(output)) catch e {
    return report_error(3, "the output is incomplete: {e.text()}")
  }

  0
}
