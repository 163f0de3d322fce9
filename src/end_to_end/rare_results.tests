// When a chance after a result reads "too few trials".
import server/scenarios { run_command }
import ../main { legend, with_tool }
import ./leagues { edited, two_down }

test "a chance that rests on about 20 trials isn't shown" with scenarios {
  with_tool(() => {
    printed = run_command("--seed {each(6, 2)}", input: two_down).stdout
    birch = printed.split_text("\n\n").first_where(section => section.starts_with("Birch\n"))
    expect birch is some(section) and section.ends_with("%  too few trials")
  })
}

test "a rare result has too few trials, unless the bounds settle it" with scenarios {
  with_tool(() => {
    expect run_command("--seed 6", input: two_down).stdout == """
      Table, with live scores as they stand
         Team   P  GD  Pts  Title
      1  Ash    2  +2    4  88.8%
      2  Cedar  1   0    1  10.3%
      3  Birch  1  -2    0   0.9%

      Today's matches  Minute  Sent off  Home win  Draw  Away win
      Ash 2-0 Birch       80'               98.3%  1.6%     <0.1%

      Ash
        1st 88.8%  2nd 11.1%  3rd 0.1%
        Matters most   For    Swing  If home win  If draw  If away win
        Ash 2-0 Birch  Title    5.3        90.1%    10.0%   eliminated

      Cedar
        1st 10.3%  2nd 45.9%  3rd 43.8%
        Matters most   For    Swing  If home win  If draw     If away win
        Ash 2-0 Birch  Title    3.7         9.9%    34.3%  too few trials

      Birch
        1st 0.9%  2nd 43.0%  3rd 56.1%
        Matters most   For    Swing  If home win  If draw     If away win
        Ash 2-0 Birch  Title    1.8   eliminated    55.8%  too few trials

      From 20,000 trials.
      {legend}

      """
  })
}

// The draw has 99 trials in the first run, and 100 in the second.
test "a chance is shown from the hundredth trial with its result" with scenarios {
  with_tool(() => {
    expect run_command("--trials 5470", input: two_down).stdout == """
      Table, with live scores as they stand
         Team   P  GD  Pts  Title
      1  Ash    2  +2    4  88.1%
      2  Cedar  1   0    1  10.7%
      3  Birch  1  -2    0   1.1%

      Today's matches  Minute  Sent off  Home win  Draw  Away win
      Ash 2-0 Birch       80'               98.1%  1.8%     <0.1%

      Ash
        1st 88.1%  2nd 11.7%  3rd 0.2%
        Matters most   For    Swing  If home win         If draw  If away win
        Ash 2-0 Birch  Title    6.0        89.7%  too few trials   eliminated

      Cedar
        1st 10.7%  2nd 46.5%  3rd 42.7%
        Matters most   For    Swing  If home win         If draw     If away win
        Ash 2-0 Birch  Title    4.2        10.3%  too few trials  too few trials

      Birch
        1st 1.1%  2nd 41.8%  3rd 57.1%
        Matters most   For    Swing  If home win         If draw     If away win
        Ash 2-0 Birch  Title    2.2   eliminated  too few trials  too few trials

      From 5,470 trials.
      {legend}

      """
    expect run_command("--trials 5490", input: two_down).stdout == """
      Table, with live scores as they stand
         Team   P  GD  Pts  Title
      1  Ash    2  +2    4  88.1%
      2  Cedar  1   0    1  10.7%
      3  Birch  1  -2    0   1.1%

      Today's matches  Minute  Sent off  Home win  Draw  Away win
      Ash 2-0 Birch       80'               98.1%  1.8%     <0.1%

      Ash
        1st 88.1%  2nd 11.7%  3rd 0.2%
        Matters most   For    Swing  If home win  If draw  If away win
        Ash 2-0 Birch  Title    6.0        89.7%     7.0%   eliminated

      Cedar
        1st 10.7%  2nd 46.5%  3rd 42.8%
        Matters most   For    Swing  If home win  If draw     If away win
        Ash 2-0 Birch  Title    4.1        10.3%    33.0%  too few trials

      Birch
        1st 1.1%  2nd 41.8%  3rd 57.1%
        Matters most   For    Swing  If home win  If draw     If away win
        Ash 2-0 Birch  Title    2.3   eliminated    60.0%  too few trials

      From 5,490 trials.
      {legend}

      """
  })
}

test "in JSON, too few trials is a label with no probability" with scenarios {
  with_tool(() => {
    last_minute = edited(two_down, given => {
      given.live[0].score = (1, 0)
      given.live[0].minute = 94
    })

    expected: List<Text> = [
      `{"trials":20000,"today":[{"home":"Ash","away":"Birch",`,
      `"outcomes":{"home_win":{"label":"98.5%","probability":0.9846},"draw":{"label":"1.5%","probability":0.0154},`,
      `"away_win":{"label":"unlikely"}}}],"teams":[`,
      `{"name":"Ash","zones":[{"name":"Title","chance":{"label":"72.4%","probability":0.72435}}],`,
      `"places":[{"label":"72.4%","probability":0.72435},{"label":"27.4%","probability":0.2736},{"label":"0.2%","probability":0.00205}],`,
      `"matters_most":[{"home":"Ash","away":"Birch","zone":"Title","swing":0.01920997999999999,`,
      `"chance_after":{"home_win":{"label":"73.4%","probability":0.7341052203940687},"draw":{"label":"10.1%","probability":0.10064935064935066},`,
      `"away_win":{"label":"eliminated"}}}]},`,
      `{"name":"Birch","zones":[{"name":"Title","chance":{"label":"0.7%","probability":0.00715}}],`,
      `"places":[{"label":"0.7%","probability":0.00715},{"label":"42.5%","probability":0.4252},{"label":"56.8%","probability":0.56765}],`,
      `"matters_most":[{"home":"Ash","away":"Birch","zone":"Title","swing":0.01407978,`,
      `"chance_after":{"home_win":{"label":"eliminated"},"draw":{"label":"46.4%","probability":0.4642857142857143},`,
      `"away_win":{"label":"too few trials"}}}]},`,
      `{"name":"Cedar","zones":[{"name":"Title","chance":{"label":"26.9%","probability":0.2685}}],`,
      `"places":[{"label":"26.9%","probability":0.2685},{"label":"30.1%","probability":0.3012},{"label":"43.0%","probability":0.4303}],`,
      `"matters_most":[{"home":"Ash","away":"Birch","zone":"Title","swing":0.006016099999999999,`,
      `"chance_after":{"home_win":{"label":"26.6%","probability":0.26589477960593133},"draw":{"label":"43.5%","probability":0.43506493506493504},`,
      `"away_win":{"label":"too few trials"}}}]}]}`,
    ]

    expect run_command("--json", input: last_minute).stdout == "{expected.join("")}\n"
  })
}
