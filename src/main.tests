// These tests run the real main on a simulated machine.
import server/scenarios { CommandResult, run_command, start_command }

const last_day: [u8] = embed "../examples/last-day.json"

fn with_tool(scene: fn()) {
  scenarios.run(main, autostart: false, files: [("league.json", last_day.utf8_lossy())], scene)
}

test "the table counts live scores, and comes from a file or standard input" with scenarios {
  with_tool(() => {
    printed = run_command("league.json --trials 100")
    expect printed.stdout.contains("2  Ashford   6  +5   11       43.0%  eliminated\n")
    expect run_command(each("--trials 100", "- --trials 100"), input: last_day) == printed
  })
}

test "the options choose the trials" with scenarios {
  with_tool(() => {
    printed = run_command("league.json --trials 300 --seed 5").stdout
    expect printed.contains("From 300 trials.")
    expect run_command("league.json --trials 300 --seed 5").stdout == printed
    expect run_command("league.json --trials 300 --seed 6").stdout != printed
  })
}

test "--json prints the feed" with scenarios {
  with_tool(() => {
    printed = run_command("league.json --trials 100 --json").stdout
    expect printed.contains(`{"name":"Title","chance":{"label":"43.0%","probability":0.43}}`)
    expect printed.contains(`{"name":"Relegation","chance":{"label":"eliminated"}}`)
  })
}

test "each kind of mistake has its message and exit code" with scenarios {
  with_tool(() => {
    expect run_command("x")
      == CommandResult { exit_code: 2, stderr: "league-odds: \"x\": no such file or folder\n" }
    expect run_command("", input: "\{}")
      == CommandResult { exit_code: 1, stderr: "league-odds: teams: is needed\n" }
    expect run_command("", input: "nonsense").exit_code == 1
    expect run_command("league.json --trials 0").exit_code == 2
    expect run_command("--help").stdout.contains("usage")
  })
}

// Changes one byte of a valid snapshot, or truncates it there.
test "a damaged snapshot is refused or reported, without a panic" (position: u16, new_byte: u8?) {
  var input = copy last_day
  index = Int(position) % input.size
  if new_byte is some(byte) { input[index] = byte } else { input.truncate(index) }
  league = snapshot.parse(input) catch _ { return }
  expect report.text(Forecast.new(league, 3, 1)).contains("Pts")
}

test "a reader that goes away ends the tool with 141" with scenarios {
  with_tool(() => {
    process = start_command("league.json --trials 100")
    process.close_output()
    expect process.wait_for_exit(1m) == 141
  })
}
