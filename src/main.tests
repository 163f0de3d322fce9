// These tests run the real main on a simulated machine, to check its options, inputs and exit
// codes. Each other subject has a file in end_to_end/, which uses the helpers here.
import random
import server/scenarios { CommandResult, run_command, start_command, write_file }
import ./end_to_end/leagues { ashford_goal, kick_off, last_day, last_day_events, not_started }

pub fn with_tool(scene: fn()) {
  scenarios.run(main, autostart: false, files: [("league.json", last_day.utf8_lossy())], scene)
}

// Follows the events, and returns the result without its opening report, which has to be the one
// that a run without events prints.
pub fn updates(league: [u8], events: [u8], options: Str = "") -> CommandResult {
  write_file("league.json", league)
  write_file("day.jsonl", events)
  opening = run_command("league.json {options}").stdout
  followed = run_command("--events day.jsonl league.json {options}")
  expect followed.stdout.starts_with(opening)
  CommandResult { ..followed, stdout: followed.stdout.trim_prefix(opening) }
}

pub fn refused(message: Str) -> CommandResult {
  CommandResult { exit_code: 1, stderr: "league-odds: {message}\n" }
}

// How every report ends.
pub const legend = """
  certain, eliminated: points bounds prove it.
  likely, unlikely: it happened in every trial or in none, but the bounds don't prove it.
  too few trials: fewer than 100 trials had that result.
  Swing: how many percentage points the final score will move the chance, on average.
  """

test "the table counts live scores, and comes from a file or standard input" with scenarios {
  with_tool(() => {
    printed = run_command("league.json --trials 100")
    expect printed.stdout.contains("2  Ashford   6  +5   11       43.0%  eliminated\n")
    expect run_command(each("--trials 100", "- --trials 100"), input: last_day) == printed
  })
}

test "the options choose the trials" with scenarios {
  with_tool(() => {
    printed = run_command("league.json --trials 300 --seed 5").stdout
    expect printed.contains("From 300 trials.")
    expect run_command("league.json --trials 300 --seed 5").stdout == printed
    expect run_command("league.json --trials 300 --seed 6").stdout != printed
  })
}

test "--json prints the feed" with scenarios {
  with_tool(() => {
    printed = run_command("league.json --trials 100 --json").stdout
    expect printed.contains(`{"name":"Title","chance":{"label":"43.0%","probability":0.43}}`)
    expect printed.contains(`{"name":"Relegation","chance":{"label":"eliminated"}}`)
  })
}

test "each kind of mistake has its message and exit code" with scenarios {
  with_tool(() => {
    expect run_command("x")
      == CommandResult { exit_code: 2, stderr: "league-odds: \"x\": no such file or folder\n" }
    expect run_command("", input: "\{}")
      == CommandResult { exit_code: 1, stderr: "league-odds: teams: is needed\n" }
    expect run_command("", input: "nonsense").exit_code == 1
    expect run_command("league.json --trials 0").exit_code == 2
    expect run_command("--help").stdout.contains("usage")
  })
}

test "no odds are printed if the events can't be opened" with scenarios {
  with_tool(() => {
    (command, message) = each(
      ("--events -", "the snapshot and the events can't both be standard input"),
      ("--events - -", "the snapshot and the events can't both be standard input"),
      ("--events /dev/stdin", "the snapshot and the events can't both be standard input"),
      ("--events - /dev/fd/0", "the snapshot and the events can't both be standard input"),
      ("--events x league.json", `"x": no such file or folder`),
      ("--events . league.json", `".": it's a folder`),
    )

    expect run_command(command, input: not_started)
      == CommandResult { exit_code: 2, stderr: "league-odds: {message}\n" }
  })
}

test "either the snapshot or the events can be standard input" with scenarios {
  with_tool(() => {
    write_file("day.jsonl", last_day_events)
    from_files = run_command("--trials 100 --events day.jsonl league.json")
    expect run_command("--trials 100 --events day.jsonl", input: last_day) == from_files
    expect run_command("--trials 100 --events - league.json", input: last_day_events) == from_files
    expect run_command("--events day.jsonl", input: "\{}") == refused("teams: is needed")
  })
}

const events_twice = "league-odds: --events can only be given once"

test "a second --events is refused" with scenarios {
  with_tool(() => {
    write_file("first.jsonl", ashford_goal)
    write_file(
      "second.jsonl",
      `{"event": "full_time", "home": "Brookley", "away": "Carwick", "score": [1, 0]}`,
    )
    expect run_command("--events first.jsonl --events second.jsonl league.json")
      == CommandResult { exit_code: 2, stderr: "{events_twice}\n" }
  })
}

test "a file that's named --events isn't a second option" with scenarios {
  with_tool(() => {
    write_file("--events", not_started)
    expect run_command("--trials 1 --events - -- --events", input: kick_off).exit_code == 0
  })
}

test "whatever the options, each file of events is followed or the command is refused" (seed: u32)
    with scenarios {
  var rng = random.new(seed)
  choices = [
    "--events a", "--events=a", "--events b", "--events -", "--trials 5", "--seed 2", "--json",
  ]
  given = List.filled_by(rng.between(1, 5), _ => choices[rng.below(choices.size)])
  event_files = given.count(option => option.starts_with("--events"))
  with_tool(() => {
    write_file("league.json", not_started)
    for name in ["a", "b"] { write_file(name, kick_off) }
    ran = run_command("--trials 3 --json league.json {given.join(" ")}", input: kick_off)
    if event_files > 1 {
      expect ran == CommandResult { exit_code: 2, stderr: "{events_twice}\n" }
    } else {
      expect ran.exit_code == 0 and ran.stdout.lines().size == 1 + event_files
    }
  })
}

test "a reader that goes away ends the tool with 141" with scenarios {
  with_tool(() => {
    process = start_command("league.json --trials 100")
    process.close_output()
    expect process.wait_for_exit(1m) == 141
  })
}

// Changes one byte of a valid snapshot, or truncates it there.
test "a damaged snapshot is refused or reported, without a panic" (position: u16, new_byte: u8?) {
  var input = copy last_day
  index = Int(position) % input.size
  if new_byte is some(byte) { input[index] = byte } else { input.truncate(index) }
  league = snapshot.decode<Snapshot>(input).to_league() catch _ { return }
  expect report.text(Forecast.new(league, 3, 1)).contains("Pts")
}
