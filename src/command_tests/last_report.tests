// Examples of what `--last-report` refuses, and of what it lets by.
import server/scenarios { CommandResult, run_command }
import ../main { complaint, demo_policy, demo_report, line, program_policy, run, with_tool }

// On 2027-01-05, m31 has been public for three days, and crab is still blue's.
const january_history: List<Text> = [
  line("2026-01-01", "link", `"set":"spirals","team":"red","observations":["m31"]`),
  line("2026-01-01", "link", `"set":"pulsars","team":"blue","observations":["crab"]`),
  line("2026-01-02", "delivery", `"observation":"m31"`),
  line("2026-06-01", "delivery", `"observation":"crab"`),
]

const january_report = `{"report":{"today":"2027-01-05","sets":[{"set":"spirals","team":"red",`
  + `"completed":"2026-01-02","access_ends":"2027-01-02","basis":"period"},{"set":"pulsars",`
  + `"team":"blue","completed":"2026-06-01","access_ends":"2027-06-01","basis":"period"}],`
  + `"repeats":[],"datasets":[{"observation":"m31","attempt":1,"has_failed":false,`
  + `"delivered":"2026-01-02","release":"2027-01-02","readers":"everyone"},{"observation":"crab",`
  + `"attempt":1,"has_failed":false,"delivered":"2026-06-01","release":"2027-06-01",`
  + `"readers":{"teams":["blue"]}}]},"declined":[]}`
  + "\n"

fn january_failure(date: Str, observation: Str) -> List<Text> {
  fields = `"observation":"` + observation + `","cause":"guide_star"`
  january_history + [line(date, "failure", fields)]
}

// Set a has only x, which is public from 2026-01-02 unless it's extended.
const x_history: List<Text> = [
  line("2025-01-01", "link", `"set":"a","team":"red","observations":["x"]`),
  line("2025-01-02", "delivery", `"observation":"x"`),
]

fn extension_on(date: Str, days: Int) -> Text {
  line(date, "extend_access", "\"set\":\"a\",\"days\":{days}")
}

// This and the next two are what a run says when it's refused.
fn taken_back(last_report_day: Str, dataset: Str) -> Text {
  "the last report, of {last_report_day}, showed these as public, and this run wouldn't:\n"
    + "  {dataset}\n"
    + "To go on, date a late event no earlier than {last_report_day}, "
    + "or undo the change to the policy or the history."
}

fn too_early(last_report_day: Str, dataset: Str) -> Text {
  "the last report, of {last_report_day}, showed these as private, and this run would release them "
    + "before that day:\n  {dataset}\n"
    + "Some lines may be missing from the history, or the policy may have changed.\n"
    + "To go on, restore the lines or the policy, "
    + "date a late event no earlier than {last_report_day}, "
    + "or start a new last report if the earlier release is meant."
}

pub fn too_far(line_number: Int, date: Str, today: Str, last_report_day: Str) -> Text {
  "line {line_number}: {date} is more than a day after both this run's day, {today}, "
    + "and the last report's, {last_report_day}"
}

// Data that would be taken back.

test "a failure that's entered late can't make public data private" with scenarios {
  flags = each("", "--json")
  with_tool(() => {
    expect run(january_failure("2026-12-30", "m31"), "2027-01-06", flags, last: january_report)
      == complaint(taken_back("2027-01-05", "m31 attempt 1"))
  })
}

test "a longer period can't make public data private" with scenarios {
  longer = demo_policy.replace("365", "400")
  with_tool(() => {
    expect run(january_history, "2027-01-06", policy: longer, last: january_report)
      == complaint(taken_back("2027-01-05", "m31 attempt 1"))
  })
}

test "public data can't be dropped from the history" with scenarios {
  with_tool(() => {
    expect run(january_history[..2] + january_history[3..], "2027-01-06", last: january_report)
      == complaint(taken_back("2027-01-05", "m31 attempt 1"))
  })
}

test "an extension that's entered late can't make public data private" with scenarios {
  history: List<Text> = [
    line("2025-01-01", "link", `"set":"a","team":"red","observations":["m31"],"program":"small"`),
    line(
      "2025-01-01",
      "link",
      `"set":"wide","team":"green","observations":["f1"],"program":"survey"`,
    ),
    line("2025-02-01", "delivery", `"observation":"m31"`),
    line("2025-03-01", "extend_access", `"set":"a","days":10`),
    line("2025-03-02", "extend_access", `"set":"a","days":500`),
    line("2025-08-09", "extend_access", `"set":"a","days":30`),
  ]

  last = `{"report":{"today":"2025-08-11","sets":[{"set":"a","team":"red",`
    + `"program":"small","period_days":190,"extended_days":10,"completed":"2025-02-01",`
    + `"access_ends":"2025-08-10","basis":"period"},{"set":"wide","team":"green",`
    + `"program":"survey","period_days":0,"access_ends":"2025-01-01",`
    + `"basis":"no_period"}],"repeats":[],"datasets":[{"observation":"m31","attempt":1,`
    + `"has_failed":false,"delivered":"2025-02-01","release":"2025-08-10",`
    + `"readers":"everyone"}]},"declined":[{"date":"2025-03-02",`
    + `"action":{"type":"extend_access","set":"a","days":500},`
    + `"reason":"over_allowance"}]}`
    + "\n"
  with_tool(() => {
    expect run(history[..5], "2025-08-12", policy: program_policy, last: last).exit_code == 0
    expect run(history, "2025-08-12", policy: program_policy, last: last)
      == complaint(taken_back("2025-08-11", "m31 attempt 1"))
  })
}

test "a run for a day before a release is refused, and says so" with scenarios {
  with_tool(() => {
    expect run(january_history, "2027-01-02", last: january_report).exit_code == 0
    expect run(january_history, "2027-01-01", last: january_report) == complaint(
      taken_back("2027-01-05", "m31 attempt 1")
        + "\nThis run is for an earlier day, 2027-01-01, so check that too."
    )
  })
}

test "a late failure is accepted once it's dated on the last report's day" with scenarios {
  with_tool(() => {
    expect run(january_failure("2027-01-05", "m31"), "2027-01-06", last: january_report)
      == CommandResult {
        stdout: """
          As of 2027-01-06

          Sets
          set      team  completed   access ends  by
          spirals  red   unfinished  2028-01-02   outer limit
          pulsars  blue  2026-06-01  2027-06-01   period

          Outstanding repeats
          observation  attempt  cause       status                 owed to
          m31          2        guide_star  request by 2027-04-05  spirals

          Datasets
          observation  attempt  quality  delivered   release     readers
          m31          1        failed   2026-01-02  2027-01-02  everyone
          crab         1        good     2026-06-01  2027-06-01  only blue

          Declined events: none

          """,
      }
  })
}

test "a late entry that moves only private data is accepted" with scenarios {
  expected = `{"report":{"today":"2027-01-06","sets":[{"set":"spirals","team":"red",`
    + `"completed":"2026-01-02","access_ends":"2027-01-02","basis":"period"},{"set":"pulsars",`
    + `"team":"blue","access_ends":"2028-03-30","basis":"period"}],"repeats":[{"observation":`
    + `"crab","attempt":2,"cause":"guide_star","request_by":"2027-03-30","sets":["pulsars"]}],`
    + `"datasets":[{"observation":"m31","attempt":1,"has_failed":false,"delivered":"2026-01-02",`
    + `"release":"2027-01-02","readers":"everyone"},{"observation":"crab","attempt":1,`
    + `"has_failed":true,"delivered":"2026-06-01","release":"2028-03-30",`
    + `"readers":{"teams":["blue"]}}]},"declined":[]}`
  with_tool(() => {
    expect run(january_failure("2026-12-30", "crab"), "2027-01-06", "--json", last: january_report)
      == CommandResult { stdout: expected + "\n" }
  })
}

test "a public dataset's date may move, as long as it's still public" with scenarios {
  longer = demo_policy.replace("365", "369")
  with_tool(() => {
    expect run(january_history, "2027-01-06", policy: longer, last: january_report).stdout
      .contains("2026-01-02  2027-01-06  everyone\n")
  })
}

// Data that would be released too early.

test "a history that has lost its last line can't publish data early" with scenarios {
  with_tool(() => {
    last = run(x_history + [extension_on("2025-12-01", 100)], "2026-01-09", "--json").stdout
    expect run(x_history, "2026-01-10", last: last)
      == complaint(too_early("2026-01-09", "x attempt 1"))
  })
}

test "a lost line goes unnoticed if it moves no release to before the last report's day"
    with scenarios {
  with_tool(() => {
    last = run(x_history + [extension_on("2025-12-01", 100)], "2025-12-10", "--json").stdout
    expect run(x_history, "2025-12-11", last: last)
      == CommandResult { stdout: run(x_history, "2025-12-11").stdout }
  })
}

test "a late waiver is refused until it's dated on the last report's day" with scenarios {
  // The last report didn't list y, so its earlier release contradicts nothing.
  survey = [
    line(
      "2025-05-01",
      "link",
      `"set":"deep","team":"blue","observations":["y"],"program":"survey"`,
    ),
    line("2025-06-01", "delivery", `"observation":"y"`),
  ]

  with_tool(() => {
    last = run(x_history, "2025-06-10", "--json").stdout
    late = [line("2025-06-09", "waive_access", `"set":"a"`)]
    expect run(x_history + late, "2025-06-11", last: last)
      == complaint(too_early("2025-06-10", "x attempt 1"))

    redated = [line("2025-06-10", "waive_access", `"set":"a"`)]
    expect run(x_history + survey + redated, "2025-06-11", last: last).stdout.contains("""
      x            1        good     2025-01-02  2025-06-10  everyone
      y            1        good     2025-06-01  2025-06-01  everyone
      """)
  })
}

test "a shorter period can't publish data from before the last report's day" with scenarios {
  (just_enough, too_short) = (demo_policy.replace("365", "159"), demo_policy.replace("365", "158"))
  with_tool(() => {
    last = run(x_history, "2025-06-10", "--json").stdout
    expect run(x_history, "2025-06-11", policy: just_enough, last: last).exit_code == 0
    expect run(x_history, "2025-06-11", policy: too_short, last: last)
      == complaint(too_early("2025-06-10", "x attempt 1"))
  })
}

// Events that are too far ahead.

test "an extension with a mistyped year stops the run, and isn't skipped" with scenarios {
  // Neither a later line, which is then out of order, nor an early release is blamed instead.
  later: List<Text> = each([], [extension_on("2025-12-02", 1)], [extension_on("2062-12-01", 1)])
  last_report_day = each("2026-01-01", "2026-01-09")
  with_tool(() => {
    last = run(x_history + [extension_on("2025-12-01", 100)], last_report_day, "--json").stdout
    expect run(x_history + [extension_on("2052-12-01", 100)] + later, "2026-01-02", last: last)
      == complaint(too_far(3, "2052-12-01", "2026-01-02", last_report_day))
  })
}

test "an event may be one day after the later of the run's day and the last report's"
    with scenarios {
  (last_report_day, today) = each(("2025-06-10", "2025-06-11"), ("2025-06-11", "2025-06-05"))
  history = x_history + [extension_on("2025-06-12", 10)]
  with_tool(() => {
    last = run(x_history, last_report_day, "--json").stdout
    expect run(history, today, last: last) == CommandResult { stdout: run(x_history, today).stdout }
    expect run(history + ["", extension_on("2025-06-13", 20)], today, last: last)
      == complaint(too_far(5, "2025-06-13", today, last_report_day))
  })
}

test "without a last report, an event in the far future is still skipped" with scenarios {
  with_tool(() => {
    expect run(x_history + [extension_on("2052-12-01", 100)], "2026-01-02")
      == CommandResult { stdout: run(x_history, "2026-01-02").stdout }
  })
}

test "a run can be checked on the calendar's last day" with scenarios {
  with_tool(() => {
    last = run(x_history, "9999-12-31", "--json").stdout
    expect run(x_history, "9999-12-31", last: last).exit_code == 0
  })
}

// The wording of a refusal, and a last report that's no good.

test "data that would be taken back and data that would be early get a list each" with scenarios {
  waiver = line("2027-01-04", "waive_access", `"set":"pulsars"`)
  with_tool(() => {
    expect run(january_failure("2026-12-30", "m31") + [waiver], "2027-01-06", last: january_report)
      == complaint(
        taken_back("2027-01-05", "m31 attempt 1") + "\n" + too_early("2027-01-05", "crab attempt 1")
      )
  })
}

test "a refusal gives a long name whole, and a name can't add a line to it" with scenarios {
  long = "NGC 224 ".repeat(200)
  with_tool(() => {
    expect run(january_history, "2027-01-06", last: january_report.replace("m31", long + `\nx`))
      == complaint(taken_back("2027-01-05", "{long}\u{fffd}x attempt 1"))
  })
}

test "a last report that isn't one exits with 1" with scenarios {
  last: Text = each(
    "",
    "\n",
    "\{}",
    demo_policy,
    demo_report,
    january_report[..300],
    january_report + january_report,
    january_report.replace(`"datasets"`, `"data"`),
    january_report.replace(`"everyone"`, `"all"`),
    january_report.replace(`]},"declined"`, `],"datasets":[]},"declined"`),
    `{"report":{"today":"2027-01-05","sets":[],"repeats":[],"datasets":null},"declined":[]}`,
    `{"report":{"today":"2027-01-05","sets":[],"repeats":[]},"declined":[]}`,
  )

  with_tool(() => {
    refused = run(january_history, "2027-01-06", last: last)
    expect refused.exit_code == 1 and refused.stdout == ""
    expect refused.stderr.starts_with("embargo: last report: it isn't what --json prints: ")
  })
}

test "a last report that can't be read exits with 2" with scenarios {
  with_tool(() => {
    expect run_command("policy history --last-report absent")
      == CommandResult { exit_code: 2, stderr: "embargo: \"absent\": no such file or folder\n" }
  })
}
