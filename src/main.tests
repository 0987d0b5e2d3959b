// These tests run the real main on a simulated machine.
import embargo { Archive, Name, Sharing }
import random
import sim
import server/scenarios { CommandResult, read_file, run_command, start_command, write_file }
import ./days { date_of }
import ./helpers {
  correct_cause, delivery, extend_access, failure, link, request_repeat, short_policy, waive_access,
}

const demo_policy: Str = embed "../demo/policy.json"
const demo_history: Str = embed "../demo/history.jsonl"
const demo_report: Str = embed "../demo/report.txt"

// The demo's periods and causes, without its programs and its allowance for extensions.
const plain_terms = `"exclusive_days":365,"outer_limit_days":730,"request_days":90,`
  + `"shared_release":"latest","earns_repeat":{"guide_star":true,"safe_mode":true,`
  + `"wrong_target":false}`

const plain_policy = "\{{plain_terms}}"

const program_policy =
  "\{{plain_terms}," + `"programs":{"survey":0,"small":180,"large":540},"extension_days":180}`

const link_line = `{"date":"2027-01-01","type":"link","set":"a","team":"red","observations":["x"]}`
const delivery_line = `{"date":"2027-01-02","type":"delivery","observation":"x"}`

fn with_tool(scene: fn()) {
  files = [("policy", demo_policy), ("history", demo_history)]
  scenarios.run(main, autostart: false, files: files.map(x => (x.0, x.1.bytes)), scene)
}

// Runs the command for `today`, with the history on standard input. `last` is the last report.
fn run(
  history: [Text],
  today: Str,
  flags: Str = "",
  policy: Str = demo_policy,
  last: Str? = none,
) -> CommandResult {
  write_file("policy", policy)
  var arguments = "policy - --today {today} {flags}"
  if last is some(report) {
    write_file("last", report)
    arguments.add(" --last-report last")
  }

  run_command(arguments, input: history.join("\n"))
}

fn complaint(message: Str) -> CommandResult {
  CommandResult { exit_code: 1, stderr: "embargo: {message}\n" }
}

test "the demo prints its report" with scenarios {
  with_tool(() => {
    expect run_command("policy history --today 2027-01-09") == CommandResult { stdout: demo_report }
  })
}

test "the report can be JSON" with scenarios {
  expected = `{"report":{"today":"2027-01-09","sets":[{"set":"a","team":"red",`
    + `"completed":"2027-01-02","access_ends":"2028-01-02","basis":"period"}],"repeats":[],`
    + `"datasets":[{"observation":"x","attempt":1,"has_failed":false,"delivered":"2027-01-02",`
    + `"release":"2028-01-02","readers":{"teams":["red"]}}]},"declined":[{"date":"2027-01-02",`
    + `"action":{"type":"delivery","observation":"x","attempt":1},"reason":"already_delivered"}]}`
  with_tool(() => {
    expect run([link_line, delivery_line, delivery_line], "2027-01-09", "--json")
      == CommandResult { stdout: expected + "\n" }
  })
}

test "the day comes from the clock unless it's given" with scenarios {
  with_tool(() => {
    expect run_command("policy -", input: "").stdout
      == "As of {time.date(Clock.now())}\n\nSets: none\n\nOutstanding repeats: none\n\n"
        + "Datasets: none\n\nDeclined events: none\n"
  })
}

test "a mistake in the history is reported by its line, and nothing is printed" with scenarios {
  with_tool(() => {
    expect run([link_line, "", " ", link_line], "2027-01-09")
      == complaint("line 4: set a already exists")
    expect run([link_line, delivery_line, link_line], "2027-01-09")
      == complaint("line 3: the history has already reached 2027-01-02")
    expect run([link_line, delivery_line.replace("}", `,"atempt":2}`)], "2027-01-09")
      == complaint("line 2: atempt isn't allowed here. Did you mean attempt?")
  })
}

fn line(date: Str, kind: Str, fields: Str) -> Text {
  `{"date":"` + date + `","type":"` + kind + `",` + fields + "}"
}

test "each event that doesn't fit is explained" with scenarios {
  (kind, fields, message): (Str, Str, Str) = each(
    ("link", `"set":"b","team":"red","observations":["y","y"]`, "observation y is listed twice"),
    (
      "link",
      `"set":"b","team":"red","observations":["y"],"program":"smal"`,
      "the policy doesn't list the program smal",
    ),
    ("waive_access", `"set":"b"`, "there's no set b"),
    ("extend_access", `"set":"b","days":1`, "there's no set b"),
    ("delivery", `"observation":"y"`, "no set includes observation y"),
    ("delivery", `"observation":"x","attempt":2`, "observation x has no approved attempt 2"),
    ("failure", `"observation":"x","cause":"rain"`, "the policy doesn't list the cause rain"),
    ("request_repeat", `"set":"a","observation":"y"`, "set a doesn't include observation y"),
  )

  with_tool(() => {
    expect run([link_line, line("2027-01-02", kind, fields)], "2027-01-09")
      == complaint("line 2: {message}")
  })
}

test "an event too near the end of the calendar is explained" with scenarios {
  with_tool(() => {
    expect run([link_line.replace("2027", "9999")], "9999-12-31")
      == complaint("line 1: the policy's limits would run past the year 9999")
  })
}

test "each declined event is printed with its own reason" with scenarios {
  repeat = `"set":"a","observation":"x"`
  failure = `"observation":"x","cause":"guide_star"`
  history = [
    line("2026-01-01", "link", `"set":"a","team":"red","observations":["x","y"]`),
    line("2026-01-02", "request_repeat", repeat),
    line("2026-01-03", "delivery", `"observation":"x"`),
    line("2026-01-04", "delivery", `"observation":"x"`),
    line("2026-01-05", "failure", failure),
    line("2026-01-06", "failure", failure),
    line("2026-01-07", "request_repeat", repeat),
    line("2026-01-08", "request_repeat", repeat),
    line("2026-01-09", "waive_repeat", repeat),
    line("2026-01-10", "waive_repeat", repeat),
    line("2026-01-11", "waive_access", `"set":"a"`),
    line("2026-01-12", "waive_access", `"set":"a"`),
    line("2026-01-13", "failure", failure.replace(`"x"`, `"y"`)),
    line("2026-04-14", "request_repeat", repeat.replace(`"x"`, `"y"`)),
  ]

  with_tool(() => {
    expect run(history, "2027-01-09").stdout.cut_text("Declined events\n").1 == """
      date        event                          reason
      2026-01-02  a asks to repeat x             the observation hasn't failed
      2026-01-04  x attempt 1 is delivered       its data was already delivered
      2026-01-06  x attempt 1 fails              its failure was already reported
      2026-01-08  a asks to repeat x             a repeat is already open
      2026-01-10  a waives the repeat of x       the set already waived this
      2026-01-12  a waives its exclusive access  the set already waived this
      2026-04-14  a asks to repeat y             the time to ask for a repeat has run out

      """
  })
}

test "data is printed as private on its last exclusive day, and as public on the next"
    with scenarios {
  history = [link_line, link_line.replace(`"a"`, `"b"`).replace("red", "everyone"), delivery_line]

  with_tool(() => {
    expect run(history, "2028-01-01").stdout
      .contains("2027-01-02  2028-01-02  only red, everyone\n")
    expect run(history, "2028-01-02").stdout.contains("2027-01-02  2028-01-02  everyone\n")
  })
}

test "the JSON has each repeat's sets and last day, and says who may read" with scenarios {
  with_tool(() => {
    printed = run_command("policy history --today 2027-01-09 --json").stdout
    expect printed.contains(
      `"repeats":[{"observation":"m110","attempt":2,"cause":"guide_star","sets":["dwarfs"]},`
        + `{"observation":"vela","attempt":2,"cause":"safe_mode","request_by":"2027-02-18",`
        + `"sets":["pulsars"]}]`
    )
    expect printed.contains(`"release":"2026-07-10","readers":"everyone"`)
    expect printed.contains(`"release":"2027-07-01","readers":{"teams":["rubin","leavitt"]}`)
  })
}

test "a wrong policy exits with 1, and a wrong command line with 2" with scenarios {
  with_tool(() => {
    wrong_policy = run_command("history history")
    expect wrong_policy.exit_code == 1 and wrong_policy.stderr.starts_with("embargo: policy: ")
    expect run_command("policy absent")
      == CommandResult { exit_code: 2, stderr: "embargo: \"absent\": no such file or folder\n" }
    expect run_command("policy history --today 2027-02-30").exit_code == 2
  })
}

test "a name can't add a row to a table" with scenarios {
  with_tool(() => {
    expect run([link_line.replace("red", `red\nb`)], "2027-01-09").stdout
      .contains("a    red\u{fffd}b  unfinished  not started\n")
  })
}

test "a reader that goes away ends the tool with 141" with scenarios {
  with_tool(() => {
    process = start_command("policy history")
    process.close_output()
    expect process.wait_for_exit(1m) == 141
  })
}

// On 2027-01-05, m31 has been public for three days, and crab is still blue's.
const january_history: List<Text> = [
  line("2026-01-01", "link", `"set":"spirals","team":"red","observations":["m31"]`),
  line("2026-01-01", "link", `"set":"pulsars","team":"blue","observations":["crab"]`),
  line("2026-01-02", "delivery", `"observation":"m31"`),
  line("2026-06-01", "delivery", `"observation":"crab"`),
]

const january_report = `{"report":{"today":"2027-01-05","sets":[{"set":"spirals","team":"red",`
  + `"completed":"2026-01-02","access_ends":"2027-01-02","basis":"period"},{"set":"pulsars",`
  + `"team":"blue","completed":"2026-06-01","access_ends":"2027-06-01","basis":"period"}],`
  + `"repeats":[],"datasets":[{"observation":"m31","attempt":1,"has_failed":false,`
  + `"delivered":"2026-01-02","release":"2027-01-02","readers":"everyone"},{"observation":"crab",`
  + `"attempt":1,"has_failed":false,"delivered":"2026-06-01","release":"2027-06-01",`
  + `"readers":{"teams":["blue"]}}]},"declined":[]}`
  + "\n"

fn january_failure(date: Str, observation: Str) -> List<Text> {
  fields = `"observation":"` + observation + `","cause":"guide_star"`
  january_history + [line(date, "failure", fields)]
}

// This and the next two are what a run says when it's refused.
fn taken_back(last_report_day: Str, dataset: Str) -> Text {
  "the last report, of {last_report_day}, showed these as public, and this run wouldn't:\n"
    + "  {dataset}\n"
    + "To go on, date a late event no earlier than {last_report_day}, "
    + "or undo the change to the policy or the history."
}

fn too_early(last_report_day: Str, dataset: Str) -> Text {
  "the last report, of {last_report_day}, showed these as private, and this run would release them "
    + "before that day:\n  {dataset}\n"
    + "Some lines may be missing from the history, or the policy may have changed.\n"
    + "To go on, restore the lines or the policy, "
    + "date a late event no earlier than {last_report_day}, "
    + "or start a new last report if the earlier release is meant."
}

fn too_far(line_number: Int, date: Str, today: Str, last_report_day: Str) -> Text {
  "line {line_number}: {date} is more than a day after both this run's day, {today}, "
    + "and the last report's, {last_report_day}"
}

test "a failure that's entered late can't make public data private" with scenarios {
  flags = each("", "--json")
  with_tool(() => {
    expect run(january_failure("2026-12-30", "m31"), "2027-01-06", flags, last: january_report)
      == complaint(taken_back("2027-01-05", "m31 attempt 1"))
  })
}

test "a longer period can't make public data private" with scenarios {
  longer = demo_policy.replace("365", "400")
  with_tool(() => {
    expect run(january_history, "2027-01-06", policy: longer, last: january_report)
      == complaint(taken_back("2027-01-05", "m31 attempt 1"))
  })
}

test "public data can't be dropped from the history" with scenarios {
  with_tool(() => {
    expect run(january_history[..2] + january_history[3..], "2027-01-06", last: january_report)
      == complaint(taken_back("2027-01-05", "m31 attempt 1"))
  })
}

test "a late failure is accepted once it's dated on the last report's day" with scenarios {
  with_tool(() => {
    expect run(january_failure("2027-01-05", "m31"), "2027-01-06", last: january_report)
      == CommandResult {
        stdout: """
          As of 2027-01-06

          Sets
          set      team  completed   access ends  by
          spirals  red   unfinished  2028-01-02   outer limit
          pulsars  blue  2026-06-01  2027-06-01   period

          Outstanding repeats
          observation  attempt  cause       status                 owed to
          m31          2        guide_star  request by 2027-04-05  spirals

          Datasets
          observation  attempt  quality  delivered   release     readers
          m31          1        failed   2026-01-02  2027-01-02  everyone
          crab         1        good     2026-06-01  2027-06-01  only blue

          Declined events: none

          """,
      }
  })
}

test "a late entry that moves only private data is accepted" with scenarios {
  expected = `{"report":{"today":"2027-01-06","sets":[{"set":"spirals","team":"red",`
    + `"completed":"2026-01-02","access_ends":"2027-01-02","basis":"period"},{"set":"pulsars",`
    + `"team":"blue","access_ends":"2028-03-30","basis":"period"}],"repeats":[{"observation":`
    + `"crab","attempt":2,"cause":"guide_star","request_by":"2027-03-30","sets":["pulsars"]}],`
    + `"datasets":[{"observation":"m31","attempt":1,"has_failed":false,"delivered":"2026-01-02",`
    + `"release":"2027-01-02","readers":"everyone"},{"observation":"crab","attempt":1,`
    + `"has_failed":true,"delivered":"2026-06-01","release":"2028-03-30",`
    + `"readers":{"teams":["blue"]}}]},"declined":[]}`
  with_tool(() => {
    expect run(january_failure("2026-12-30", "crab"), "2027-01-06", "--json", last: january_report)
      == CommandResult { stdout: expected + "\n" }
  })
}

test "a public dataset's date may move, as long as it's still public" with scenarios {
  longer = demo_policy.replace("365", "369")
  with_tool(() => {
    expect run(january_history, "2027-01-06", policy: longer, last: january_report).stdout
      .contains("2026-01-02  2027-01-06  everyone\n")
  })
}

test "a run for a day before a release is refused, and says so" with scenarios {
  with_tool(() => {
    expect run(january_history, "2027-01-02", last: january_report).exit_code == 0
    expect run(january_history, "2027-01-01", last: january_report) == complaint(
      taken_back("2027-01-05", "m31 attempt 1")
        + "\nThis run is for an earlier day, 2027-01-01, so check that too."
    )
  })
}

test "a refusal gives a long name whole, and a name can't add a line to it" with scenarios {
  long = "NGC 224 ".repeat(200)
  with_tool(() => {
    expect run(january_history, "2027-01-06", last: january_report.replace("m31", long + `\nx`))
      == complaint(taken_back("2027-01-05", "{long}\u{fffd}x attempt 1"))
  })
}

test "a last report that isn't one exits with 1" with scenarios {
  last: Text = each(
    "",
    "\n",
    "\{}",
    demo_policy,
    demo_report,
    january_report[..300],
    january_report + january_report,
    january_report.replace(`"datasets"`, `"data"`),
    january_report.replace(`"everyone"`, `"all"`),
    january_report.replace(`]},"declined"`, `],"datasets":[]},"declined"`),
    `{"report":{"today":"2027-01-05","sets":[],"repeats":[],"datasets":null},"declined":[]}`,
    `{"report":{"today":"2027-01-05","sets":[],"repeats":[]},"declined":[]}`,
  )

  with_tool(() => {
    refused = run(january_history, "2027-01-06", last: last)
    expect refused.exit_code == 1 and refused.stdout == ""
    expect refused.stderr.starts_with("embargo: last report: it isn't what --json prints: ")
  })
}

test "a last report that can't be read exits with 2" with scenarios {
  with_tool(() => {
    expect run_command("policy history --last-report absent")
      == CommandResult { exit_code: 2, stderr: "embargo: \"absent\": no such file or folder\n" }
  })
}

// Draws events for two sets that share y. Some of them won't fit the history.
fn random_events(edit rng: random.Rng) -> List<Event> {
  names: List<Name> = ["x", "y", "z"]
  programs: List<Name?> = [none, none, "survey", "small", "large"]
  var events: List<Event> = [
    link(0, "a", "red", ["x", "y"]),
    link(0, "b", "blue", ["y", "z"], programs[rng.below(programs.size)]),
  ]

  for day in 0..30 {
    set: Name = if rng.below(2) == 0 { "a" } else { "b" }
    observation = names[rng.below(3)]
    events.push(match rng.below(26) {
      0..=9 => delivery(day, observation, 1 + rng.below(2))
      10..=13 => failure(day, observation, "guide_star")
      14..=18 => request_repeat(day, set, observation)
      19..=21 => extend_access(day, set, 1 + rng.below(5))
      22..=23 => correct_cause(day, observation, "wrong_target")
      24 => correct_cause(day, observation, "guide_star")
      else => waive_access(day, set)
    })
  }

  events
}

// Writes a policy and most of the events, so that two calls give a changed policy, late entries,
// lost lines and another day. Returns the arguments of a run on them.
fn random_run(edit rng: random.Rng, events: [Event]) -> Text {
  sharing = Sharing.all[rng.below(2)]
  policy = Policy {
    ..short_policy(sharing),
    exclusive_days: 5 * rng.below(3),
    extension_days: 5 * rng.below(3),
  }

  var archive = Archive.new(policy), history = ""
  for event in events {
    if rng.below(10) == 0 { continue }
    _ = archive.record(event) catch _ { continue }
    history.add(`{"date":"` + "{event.date}\",{json.encode(event.action)[1..]}\n")
  }

  write_file("policy", json.encode(policy))
  write_file("history", history)
  "policy history --today {date_of(15 + rng.below(25))}"
}

data Listed { name: Text, release: Text, is_public: Bool }

// Reads the JSON as a user would, without the library's types.
fn datasets_in(printed: Str) -> List<Listed> {
  var datasets = List<Listed>()
  document = json.parse(printed)
  for row in document.at("report").at("datasets").items() {
    datasets.push(Listed {
      name: "{row.at("observation").text()} attempt {row.at("attempt").int()}",
      release: row.at("release").text(),
      is_public: row.at("readers").as_text() == "everyone",
    })
  }

  datasets
}

fn day_in(printed: Str) -> Text {
  document = json.parse(printed)
  document.at("report").at("today").text()
}

fn day_before(date: Str) -> Text {
  "{date_of(json.decode<time.Date>("\"{date}\"").day_number() - 1)}"
}

// The datasets that a refusal lists under the line that has `heading`.
fn named_under(refusal: Str, heading: Str) -> List<Text> {
  (_, some(rest)) = refusal.cut_text(heading) else return []
  rest.cut_text("To go on").0
    .lines()
    .filter_map(one => one.strip_prefix("  "))
    .map(name => "{name}")
}

test "whatever has changed, a run is refused just for a far date, or data that's taken back or early" (
  seed: u32,
  is_json: Bool,
) with scenarios {
  with_tool(() => {
    var rng = random.new(seed)
    events = random_events(edit rng)
    last = run_command("{random_run(edit rng, events)} --json").stdout
    write_file("last", last)

    arguments = random_run(edit rng, events)
    unchecked = run_command("{arguments} --json").stdout
    (last_report_day, today) = (day_in(last), day_in(unchecked))
    dates = (read_file("history") else panic("it was written")).lines().map(one => "{one[9..19]}")
    far = dates.find_where(date => day_before(date) > last_report_day and day_before(date) > today)

    before = datasets_in(last)
    public = datasets_in(unchecked).filter(now => now.is_public)
    lost = before.filter(was => was.is_public and not public.any(now => now.name == was.name))
    early = public.filter(now => {
      now.release < last_report_day
        and before.any(was => was.name == now.name and not was.is_public)
    })

    flags = if is_json { "--json" } else { "" }
    checked = run_command("{arguments} {flags} --last-report last")
    if far is some(at) {
      expect checked == complaint(too_far(at + 1, dates[at], today, last_report_day))
    } else if lost.is_empty() and early.is_empty() {
      expect checked == CommandResult { stdout: run_command("{arguments} {flags}").stdout }
    } else {
      expect checked.exit_code == 1 and checked.stdout == ""
      expect named_under(checked.stderr, "showed these as public") == lost.map(was => was.name)
      expect named_under(checked.stderr, "showed these as private") == early.map(now => now.name)
    }
  })
}

test "linking old public data doesn't cost a team its period" with scenarios {
  history = [
    line("2020-01-01", "link", `"set":"old","team":"red","observations":["m31"]`),
    line("2020-01-02", "delivery", `"observation":"m31"`),
    line("2024-06-01", "link", `"set":"new","team":"blue","observations":["m31","m32"]`),
    line("2026-07-01", "delivery", `"observation":"m32"`),
  ]

  with_tool(() => {
    expect run(history, "2026-07-01") == CommandResult {
      stdout: """
        As of 2026-07-01

        Sets
        set  team  completed   access ends  by
        old  red   2020-01-02  2021-01-01   period
        new  blue  2026-07-01  2027-07-01   period

        Outstanding repeats: none

        Datasets
        observation  attempt  quality  delivered   release     readers
        m31          1        good     2020-01-02  2021-01-01  everyone
        m32          1        good     2026-07-01  2027-07-01  only blue

        Declined events: none

        """,
    }
  })
}

test "a link starts the outer limit on the eve of a release, but not on its day" with scenarios {
  history = [
    line("2025-01-01", "link", `"set":"old","team":"red","observations":["m31","crab"]`),
    line("2025-01-02", "delivery", `"observation":"m31"`),
    line("2025-01-02", "delivery", `"observation":"crab"`),
    line("2026-01-01", "link", `"set":"eve","team":"blue","observations":["m31","m32"]`),
    line("2026-01-02", "link", `"set":"day","team":"green","observations":["crab","vela"]`),
    line("2026-01-02", "link", `"set":"reuse","team":"gold","observations":["crab"]`),
  ]

  with_tool(() => {
    expect run(history, "2026-02-01") == CommandResult {
      stdout: """
        As of 2026-02-01

        Sets
        set    team   completed   access ends  by
        old    red    2025-01-02  2026-01-02   period
        eve    blue   unfinished  2028-01-01   outer limit
        day    green  unfinished  not started
        reuse  gold   2026-01-02  not started

        Outstanding repeats: none

        Datasets
        observation  attempt  quality  delivered   release     readers
        m31          1        good     2025-01-02  2027-01-02  only red, blue
        crab         1        good     2025-01-02  2026-01-02  everyone

        Declined events: none

        """,
    }

    expect run(history, "2026-02-01", "--json").stdout.contains(
      `{"set":"day","team":"green"},{"set":"reuse","team":"gold","completed":"2026-01-02"}]`
    )
  })
}

test "each program has its own period, and a survey has none" with scenarios {
  history = [
    line("2025-01-01", "link", `"set":"plain","team":"red","observations":["m31"]`),
    line(
      "2025-01-01",
      "link",
      `"set":"quick","team":"blue","observations":["m32"],"program":"small"`,
    ),
    line(
      "2025-01-01",
      "link",
      `"set":"wide","team":"green","observations":["f1","f2"],"program":"survey"`,
    ),
    line(
      "2025-01-01",
      "link",
      `"set":"later","team":"green","observations":["f3"],"program":"survey"`,
    ),
    line("2025-02-01", "delivery", `"observation":"m31"`),
    line("2025-02-01", "delivery", `"observation":"m32"`),
    line("2025-02-01", "delivery", `"observation":"f1"`),
    line("2025-07-01", "failure", `"observation":"f1","cause":"guide_star"`),
  ]

  with_tool(() => {
    expect run(history, "2025-07-31", policy: program_policy) == CommandResult {
      stdout: """
        As of 2025-07-31

        Sets
        set    team   completed   access ends  by
        plain  red    2025-02-01  2026-02-01   period
        quick  blue   2025-02-01  2025-07-31   period
        wide   green  unfinished  2025-01-01   no period
        later  green  unfinished  2025-01-01   no period

        Periods
        set    program  days  of which extended
        quick  small    180   0
        wide   survey   0     0
        later  survey   0     0

        Outstanding repeats
        observation  attempt  cause       status                 owed to
        f1           2        guide_star  request by 2025-09-29  wide

        Datasets
        observation  attempt  quality  delivered   release     readers
        m31          1        good     2025-02-01  2026-02-01  only red
        m32          1        good     2025-02-01  2025-07-31  everyone
        f1           1        failed   2025-02-01  2025-02-01  everyone

        Declined events: none

        """,
    }
  })
}

// Three sets with different periods share m31 and m32.
const mixed_history: List<Text> = [
  line(
    "2025-01-01",
    "link",
    `"set":"a","team":"red","observations":["m31","m32"],"program":"small"`,
  ),
  line("2025-01-01", "link", `"set":"b","team":"blue","observations":["m32"]`),
  line("2025-02-01", "delivery", `"observation":"m31"`),
  line("2025-02-01", "delivery", `"observation":"m32"`),
  line(
    "2025-03-01",
    "link",
    `"set":"wide","team":"green","observations":["m31","f1"],"program":"survey"`,
  ),
  line("2025-04-01", "extend_access", `"set":"b","days":30`),
]

test "under the latest rule, a shorter period doesn't publish another set's data" with scenarios {
  expected = `{"report":{"today":"2025-06-01","sets":[{"set":"a","team":"red",`
    + `"program":"small","period_days":180,"completed":"2025-02-01",`
    + `"access_ends":"2025-07-31","basis":"period"},{"set":"b","team":"blue",`
    + `"period_days":395,"extended_days":30,"completed":"2025-02-01",`
    + `"access_ends":"2026-03-03","basis":"period"},{"set":"wide","team":"green",`
    + `"program":"survey","period_days":0,"access_ends":"2025-03-01",`
    + `"basis":"no_period"}],"repeats":[],"datasets":[{"observation":"m31","attempt":1,`
    + `"has_failed":false,"delivered":"2025-02-01","release":"2025-07-31",`
    + `"readers":{"teams":["red","green"]}},{"observation":"m32","attempt":1,`
    + `"has_failed":false,"delivered":"2025-02-01","release":"2026-03-03",`
    + `"readers":{"teams":["red","blue"]}}]},"declined":[]}`
  with_tool(() => {
    expect run(mixed_history, "2025-06-01", "--json", policy: program_policy)
      == CommandResult { stdout: expected + "\n" }
  })
}

test "under the earliest rule, a survey's link publishes private data at once" with scenarios {
  policy = program_policy.replace("latest", "earliest")
  with_tool(() => {
    expect run(mixed_history, "2025-06-01", policy: policy) == CommandResult {
      stdout: """
        As of 2025-06-01

        Sets
        set   team   completed   access ends  by
        a     red    2025-02-01  2025-07-31   period
        b     blue   2025-02-01  2026-03-03   period
        wide  green  unfinished  2025-03-01   no period

        Periods
        set   program  days  of which extended
        a     small    180   0
        b              395   30
        wide  survey   0     0

        Outstanding repeats: none

        Datasets
        observation  attempt  quality  delivered   release     readers
        m31          1        good     2025-02-01  2025-03-01  everyone
        m32          1        good     2025-02-01  2025-07-31  only red, blue

        Declined events: none

        """,
    }
  })
}

test "extensions add up to the allowance, until the day that access ends" with scenarios {
  history = [
    line("2025-01-01", "link", `"set":"a","team":"red","observations":["m31"]`),
    line("2025-01-01", "link", `"set":"b","team":"blue","observations":["m32"],"program":"small"`),
    line("2025-01-01", "link", `"set":"c","team":"green","observations":["m33"],"program":"small"`),
    line("2025-01-15", "extend_access", `"set":"a","days":100`),
    line("2025-02-01", "delivery", `"observation":"m31"`),
    line("2025-02-01", "delivery", `"observation":"m32"`),
    line("2025-02-01", "delivery", `"observation":"m33"`),
    line("2025-03-01", "extend_access", `"set":"a","days":81`),
    line("2025-03-01", "extend_access", `"set":"a","days":80`),
    line("2025-07-30", "extend_access", `"set":"b","days":30`),
    line("2025-07-31", "extend_access", `"set":"c","days":200`),
  ]

  with_tool(() => {
    expect run(history, "2025-08-01", policy: program_policy) == CommandResult {
      stdout: """
        As of 2025-08-01

        Sets
        set  team   completed   access ends  by
        a    red    2025-02-01  2026-07-31   period
        b    blue   2025-02-01  2025-08-30   period
        c    green  2025-02-01  2025-07-31   period

        Periods
        set  program  days  of which extended
        a             545   180
        b    small    210   30
        c    small    180   0

        Outstanding repeats: none

        Datasets
        observation  attempt  quality  delivered   release     readers
        m31          1        good     2025-02-01  2026-07-31  only red
        m32          1        good     2025-02-01  2025-08-30  only blue
        m33          1        good     2025-02-01  2025-07-31  everyone

        Declined events
        date        event                     reason
        2025-03-01  a asks for 81 more days   that's more than the policy allows
        2025-07-31  c asks for 200 more days  its access has already ended

        """,
    }
  })
}

test "a reopened set can be extended, but not a waived one or a survey" with scenarios {
  history = [
    line("2024-01-01", "link", `"set":"a","team":"red","observations":["m31"],"program":"small"`),
    line(
      "2024-01-01",
      "link",
      `"set":"b","team":"blue","observations":["m32","m33"],"program":"large"`,
    ),
    line("2024-01-01", "link", `"set":"c","team":"green","observations":["m34"]`),
    line(
      "2024-01-01",
      "link",
      `"set":"wide","team":"green","observations":["f1"],"program":"survey"`,
    ),
    line("2024-02-01", "delivery", `"observation":"m31"`),
    line("2024-02-01", "delivery", `"observation":"m32"`),
    line("2024-03-01", "waive_access", `"set":"c"`),
    line("2024-03-01", "extend_access", `"set":"c","days":10`),
    line("2024-03-01", "extend_access", `"set":"wide","days":10`),
    line("2024-06-01", "delivery", `"observation":"m33"`),
    line("2024-07-01", "extend_access", `"set":"b","days":120`),
    line("2024-09-01", "failure", `"observation":"m31","cause":"guide_star"`),
    line("2024-09-02", "request_repeat", `"set":"a","observation":"m31"`),
    line("2024-09-03", "extend_access", `"set":"a","days":60`),
    line("2024-12-01", "delivery", `"observation":"m31","attempt":2`),
  ]

  expected = `{"report":{"today":"2025-01-09","sets":[{"set":"a","team":"red",`
    + `"program":"small","period_days":240,"extended_days":60,"completed":"2024-12-01",`
    + `"access_ends":"2025-07-29","basis":"period"},{"set":"b","team":"blue",`
    + `"program":"large","period_days":660,"extended_days":120,`
    + `"completed":"2024-06-01","access_ends":"2026-01-31","basis":"outer_limit"},`
    + `{"set":"c","team":"green"},{"set":"wide","team":"green","program":"survey",`
    + `"period_days":0,"access_ends":"2024-01-01","basis":"no_period"}],"repeats":[],`
    + `"datasets":[{"observation":"m31","attempt":1,"has_failed":true,`
    + `"delivered":"2024-02-01","release":"2024-07-30","readers":"everyone"},`
    + `{"observation":"m31","attempt":2,"has_failed":false,"delivered":"2024-12-01",`
    + `"release":"2025-07-29","readers":{"teams":["red"]}},{"observation":"m32",`
    + `"attempt":1,"has_failed":false,"delivered":"2024-02-01","release":"2026-01-31",`
    + `"readers":{"teams":["blue"]}},{"observation":"m33","attempt":1,`
    + `"has_failed":false,"delivered":"2024-06-01","release":"2026-01-31",`
    + `"readers":{"teams":["blue"]}}]},"declined":[{"date":"2024-03-01",`
    + `"action":{"type":"extend_access","set":"c","days":10},"reason":"access_ended"},`
    + `{"date":"2024-03-01","action":{"type":"extend_access","set":"wide","days":10},`
    + `"reason":"access_ended"}]}`
  with_tool(() => {
    expect run(history, "2025-01-09", "--json", policy: program_policy)
      == CommandResult { stdout: expected + "\n" }
  })
}

test "a misspelled program stops the replay" with scenarios {
  history = [
    line("2025-01-01", "link", `"set":"a","team":"red","observations":["m31"],"program":"smal"`),
  ]

  with_tool(() => {
    expect run(history, "2025-06-01", policy: program_policy)
      == complaint("line 1: the policy doesn't list the program smal")
  })
}

test "a policy in the old form allows no extension, and gets no table of periods" with scenarios {
  history = [
    line("2025-01-01", "link", `"set":"a","team":"red","observations":["m31"]`),
    line("2025-02-01", "delivery", `"observation":"m31"`),
    line("2025-03-01", "extend_access", `"set":"a","days":1`),
  ]

  with_tool(() => {
    expect run(history, "2025-06-01", policy: plain_policy) == CommandResult {
      stdout: """
        As of 2025-06-01

        Sets
        set  team  completed   access ends  by
        a    red   2025-02-01  2026-02-01   period

        Outstanding repeats: none

        Datasets
        observation  attempt  quality  delivered   release     readers
        m31          1        good     2025-02-01  2026-02-01  only red

        Declined events
        date        event                  reason
        2025-03-01  a asks for 1 more day  that's more than the policy allows

        """,
    }
  })
}

test "an extension that's entered late can't make public data private" with scenarios {
  history: List<Text> = [
    line("2025-01-01", "link", `"set":"a","team":"red","observations":["m31"],"program":"small"`),
    line(
      "2025-01-01",
      "link",
      `"set":"wide","team":"green","observations":["f1"],"program":"survey"`,
    ),
    line("2025-02-01", "delivery", `"observation":"m31"`),
    line("2025-03-01", "extend_access", `"set":"a","days":10`),
    line("2025-03-02", "extend_access", `"set":"a","days":500`),
    line("2025-08-09", "extend_access", `"set":"a","days":30`),
  ]

  last = `{"report":{"today":"2025-08-11","sets":[{"set":"a","team":"red",`
    + `"program":"small","period_days":190,"extended_days":10,"completed":"2025-02-01",`
    + `"access_ends":"2025-08-10","basis":"period"},{"set":"wide","team":"green",`
    + `"program":"survey","period_days":0,"access_ends":"2025-01-01",`
    + `"basis":"no_period"}],"repeats":[],"datasets":[{"observation":"m31","attempt":1,`
    + `"has_failed":false,"delivered":"2025-02-01","release":"2025-08-10",`
    + `"readers":"everyone"}]},"declined":[{"date":"2025-03-02",`
    + `"action":{"type":"extend_access","set":"a","days":500},`
    + `"reason":"over_allowance"}]}`
    + "\n"
  with_tool(() => {
    expect run(history[..5], "2025-08-12", policy: program_policy, last: last).exit_code == 0
    expect run(history, "2025-08-12", policy: program_policy, last: last)
      == complaint(taken_back("2025-08-11", "m31 attempt 1"))
  })
}

test "a correction that earns a repeat starts the time to ask" with scenarios {
  history = [
    line("2025-01-01", "link", `"set":"a","team":"rubin","observations":["m31","m32"]`),
    line("2025-02-01", "delivery", `"observation":"m32"`),
    line("2025-03-01", "failure", `"observation":"m31","cause":"wrong_target"`),
    line("2025-03-10", "request_repeat", `"set":"a","observation":"m31"`),
    line("2025-07-01", "correct_cause", `"observation":"m31","cause":"guide_star"`),
  ]

  with_tool(() => {
    expect run(history, "2025-07-02", policy: plain_policy) == CommandResult {
      stdout: """
        As of 2025-07-02

        Sets
        set  team   completed   access ends  by
        a    rubin  unfinished  2026-09-30   period

        Outstanding repeats
        observation  attempt  cause       status                 owed to
        m31          2        guide_star  request by 2025-09-29  a

        Datasets
        observation  attempt  quality  delivered   release     readers
        m32          1        good     2025-02-01  2026-09-30  only rubin

        Declined events
        date        event                 reason
        2025-03-10  a asks to repeat m31  the cause doesn't earn a repeat

        """,
    }
  })
}

test "a repeat that a correction earned can be asked for on the last day" with scenarios {
  history = [
    line("2025-01-01", "link", `"set":"a","team":"rubin","observations":["m31","m32"]`),
    line("2025-02-01", "delivery", `"observation":"m32"`),
    line("2025-03-01", "failure", `"observation":"m31","cause":"wrong_target"`),
    line("2025-03-10", "request_repeat", `"set":"a","observation":"m31"`),
    line("2025-07-01", "correct_cause", `"observation":"m31","cause":"guide_star"`),
    line("2025-09-29", "request_repeat", `"set":"a","observation":"m31"`),
    line("2025-11-01", "delivery", `"observation":"m31","attempt":2`),
  ]

  expected = `{"report":{"today":"2026-03-01","sets":[{"set":"a","team":"rubin",`
    + `"completed":"2025-11-01","access_ends":"2026-11-01","basis":"period"}],"repeats":[],`
    + `"datasets":[{"observation":"m31","attempt":2,"has_failed":false,`
    + `"delivered":"2025-11-01","release":"2026-11-01","readers":{"teams":["rubin"]}},`
    + `{"observation":"m32","attempt":1,"has_failed":false,"delivered":"2025-02-01",`
    + `"release":"2026-11-01","readers":{"teams":["rubin"]}}]},`
    + `"declined":[{"date":"2025-03-10","action":{"type":"request_repeat","set":"a",`
    + `"observation":"m31"},"reason":"cause_not_eligible"}]}`
  with_tool(() => {
    expect run(history, "2026-03-01", "--json", policy: plain_policy)
      == CommandResult { stdout: expected + "\n" }
  })
}

test "a correction that earns nothing ends the wait on its own day" with scenarios {
  history = [
    line("2025-01-01", "link", `"set":"a","team":"rubin","observations":["m31","m32"]`),
    line("2025-02-01", "delivery", `"observation":"m32"`),
    line("2025-02-10", "delivery", `"observation":"m31"`),
    line("2025-03-01", "failure", `"observation":"m31","cause":"guide_star"`),
    line("2025-04-01", "correct_cause", `"observation":"m31","cause":"wrong_target"`),
    line("2025-04-01", "request_repeat", `"set":"a","observation":"m31"`),
  ]

  with_tool(() => {
    expect run(history, "2025-05-01", policy: plain_policy) == CommandResult {
      stdout: """
        As of 2025-05-01

        Sets
        set  team   completed   access ends  by
        a    rubin  2025-04-01  2026-04-01   period

        Outstanding repeats: none

        Datasets
        observation  attempt  quality  delivered   release     readers
        m31          1        failed   2025-02-10  2026-04-01  only rubin
        m32          1        good     2025-02-01  2026-04-01  only rubin

        Declined events
        date        event                 reason
        2025-04-01  a asks to repeat m31  the cause doesn't earn a repeat

        """,
    }
  })
}

test "a set that had stopped waiting keeps its dates after a correction" with scenarios {
  history = [
    line("2025-01-01", "link", `"set":"a","team":"rubin","observations":["m31","m32"]`),
    line("2025-01-01", "link", `"set":"b","team":"bell","observations":["m31"]`),
    line("2025-02-10", "delivery", `"observation":"m31"`),
    line("2025-02-11", "delivery", `"observation":"m32"`),
    line("2025-03-01", "failure", `"observation":"m31","cause":"guide_star"`),
    line("2025-03-15", "waive_repeat", `"set":"b","observation":"m31"`),
    line("2025-08-01", "correct_cause", `"observation":"m31","cause":"wrong_target"`),
  ]

  with_tool(() => {
    expect run(history, "2025-09-01", policy: plain_policy) == CommandResult {
      stdout: """
        As of 2025-09-01

        Sets
        set  team   completed   access ends  by
        a    rubin  2025-05-31  2026-05-31   period
        b    bell   2025-03-15  2026-03-15   period

        Outstanding repeats: none

        Datasets
        observation  attempt  quality  delivered   release     readers
        m31          1        failed   2025-02-10  2026-05-31  only rubin, bell
        m32          1        good     2025-02-11  2026-05-31  only rubin

        Declined events: none

        """,
    }
  })
}

test "a correction between qualifying causes changes only the name" with scenarios {
  history = [
    line("2025-01-01", "link", `"set":"a","team":"rubin","observations":["m31","m32"]`),
    line("2025-03-01", "failure", `"observation":"m31","cause":"guide_star"`),
    line("2025-03-01", "failure", `"observation":"m32","cause":"safe_mode"`),
    line("2025-03-05", "request_repeat", `"set":"a","observation":"m32"`),
    line("2025-05-01", "correct_cause", `"observation":"m31","cause":"safe_mode"`),
    line("2025-05-01", "correct_cause", `"observation":"m32","cause":"guide_star"`),
  ]

  with_tool(() => {
    expect run(history, "2025-05-02", policy: plain_policy) == CommandResult {
      stdout: """
        As of 2025-05-02

        Sets
        set  team   completed   access ends  by
        a    rubin  unfinished  not started

        Outstanding repeats
        observation  attempt  cause       status                 owed to
        m31          2        safe_mode   request by 2025-05-30  a
        m32          2        guide_star  open                   a

        Datasets: none

        Declined events: none

        """,
    }
  })
}

test "a correction needs a failure and a new cause, and a second failure is still declined"
    with scenarios {
  history = [
    line("2025-01-01", "link", `"set":"a","team":"rubin","observations":["m31","m32"]`),
    line("2025-02-01", "delivery", `"observation":"m32"`),
    line("2025-03-01", "failure", `"observation":"m31","cause":"wrong_target"`),
    line("2025-03-02", "correct_cause", `"observation":"m32","cause":"guide_star"`),
    line("2025-03-03", "correct_cause", `"observation":"m31","cause":"wrong_target"`),
    line("2025-03-04", "failure", `"observation":"m31","cause":"guide_star"`),
  ]

  with_tool(() => {
    expect run(history, "2025-04-01", policy: plain_policy) == CommandResult {
      stdout: """
        As of 2025-04-01

        Sets
        set  team   completed   access ends  by
        a    rubin  2025-03-01  2026-03-01   period

        Outstanding repeats: none

        Datasets
        observation  attempt  quality  delivered   release     readers
        m32          1        good     2025-02-01  2026-03-01  only rubin

        Declined events
        date        event                                       reason
        2025-03-02  m32 attempt 1 is corrected to guide_star    that attempt hasn't failed
        2025-03-03  m31 attempt 1 is corrected to wrong_target  that's already its cause
        2025-03-04  m31 attempt 1 fails                         its failure was already reported

        """,
    }
  })
}

test "a repeat's cause can be corrected more than once" with scenarios {
  history = [
    line("2025-01-01", "link", `"set":"a","team":"rubin","observations":["m31"]`),
    line("2025-02-01", "failure", `"observation":"m31","cause":"guide_star"`),
    line("2025-02-02", "request_repeat", `"set":"a","observation":"m31"`),
    line("2025-04-01", "delivery", `"observation":"m31","attempt":2`),
    line("2025-04-10", "failure", `"observation":"m31","attempt":2,"cause":"safe_mode"`),
    line("2025-04-20", "correct_cause", `"observation":"m31","attempt":2,"cause":"wrong_target"`),
    line("2025-08-01", "correct_cause", `"observation":"m31","attempt":2,"cause":"guide_star"`),
    line("2025-08-05", "correct_cause", `"observation":"m31","cause":"guide_star"`),
  ]

  expected = `{"report":{"today":"2025-08-10","sets":[{"set":"a","team":"rubin",`
    + `"access_ends":"2026-10-31","basis":"period"}],"repeats":[{"observation":"m31",`
    + `"attempt":3,"cause":"guide_star","request_by":"2025-10-30","sets":["a"]}],`
    + `"datasets":[{"observation":"m31","attempt":2,"has_failed":true,`
    + `"delivered":"2025-04-01","release":"2026-10-31","readers":{"teams":["rubin"]}}]},`
    + `"declined":[{"date":"2025-08-05","action":{"type":"correct_cause",`
    + `"observation":"m31","attempt":1,"cause":"guide_star"},"reason":"same_cause"}]}`
  with_tool(() => {
    expect run(history, "2025-08-10", "--json", policy: plain_policy)
      == CommandResult { stdout: expected + "\n" }
  })
}

test "a correction to a misspelled cause stops the replay" with scenarios {
  history = [
    line("2025-01-01", "link", `"set":"a","team":"rubin","observations":["m31","m32"]`),
    line("2025-03-01", "failure", `"observation":"m31","cause":"wrong_target"`),
    line("2025-04-01", "correct_cause", `"observation":"m31","cause":"guidestar"`),
  ]

  with_tool(() => {
    expect run(history, "2025-05-01", policy: plain_policy)
      == complaint("line 3: the policy doesn't list the cause guidestar")
  })
}

test "a correction that would leave an open repeat unearned is declined" with scenarios {
  history = [
    line("2025-01-01", "link", `"set":"a","team":"rubin","observations":["m31"]`),
    line("2025-02-01", "failure", `"observation":"m31","cause":"guide_star"`),
    line("2025-02-02", "request_repeat", `"set":"a","observation":"m31"`),
    line("2025-03-01", "correct_cause", `"observation":"m31","cause":"wrong_target"`),
  ]

  with_tool(() => {
    expect run(history, "2025-03-02", policy: plain_policy) == CommandResult {
      stdout: """
        As of 2025-03-02

        Sets
        set  team   completed   access ends  by
        a    rubin  unfinished  not started

        Outstanding repeats
        observation  attempt  cause       status  owed to
        m31          2        guide_star  open    a

        Datasets: none

        Declined events
        date        event                                       reason
        2025-03-01  m31 attempt 1 is corrected to wrong_target  a repeat is already open

        """,
    }
  })
}

// It takes several reads, and every line shows in the report. The last 60 are extensions.
fn long_history() -> List<Text> {
  var history = List<Text>()
  for n in 10..70 {
    history.push(link_line.replace(`"a"`, "\"s{n}\"").replace(`"x"`, "\"o{n}\""))
  }

  for n in 10..70 { history.push(delivery_line.replace(`"x"`, "\"o{n}\"")) }
  for n in 10..70 { history.push(extension_line(n, 10)) }
  history.map(one => one + "\n")
}

fn extension_line(set: Int, days: Int) -> Text {
  line("2027-01-03", "extend_access", "\"set\":\"s{set}\",\"days\":{days}")
}

data Race {
  whole: List<CommandResult>,    // of a run on each version of the file
  results: List<CommandResult>,  // of the runs that a save interrupted
}

// Runs the command on `before` and on `after`. Then it runs it once for each of its file
// operations, with `file` going from `before` to `after` just ahead of that one.
fn save_during_runs(file: Str, before: Str, after: Str, flags: Str = "") -> Race {
  arguments = "policy history --today 2027-01-09 {flags}"
  var race = Race { whole: [], results: [] }
  for contents in [before, after] {
    write_file(file, contents)
    race.whole.push(run_command(arguments))
  }

  loop {
    write_file(file, before)
    (result, saved) = sim.pause_at_file_operation(
      race.results.size + 1,
      1m,
      () => run_command(arguments),
      _ => write_file(file, after),
    )

    if saved is none { return race }
    race.results.push(result)
  }
}

fn is_unread(result: CommandResult) -> Bool { result.exit_code == 2 and result.stdout == "" }

type LineEdit = insert(line: u8) | remove(line: u8) | replace(line: u8)

test "however the history is saved during a run, the report is of one whole version, or there's none" (
  edits: [LineEdit; 2],
) with scenarios {
  var lines = long_history()
  for one in edits {
    match one {
      :insert(n) => lines.insert(120 + n % 59, extension_line(10, 20) + "\n")
      :remove(n) => _ = lines.remove(120 + n % 59)
      :replace(n) => lines[120 + n % 59] = extension_line(11, 30) + "\n"
    }
  }

  (before, after) = (long_history().join(""), lines.join(""))
  with_tool(() => {
    race = save_during_runs("history", before, after)
    expect race.whole.all(result => result.exit_code == 0)
    for result in race.results { expect race.whole.has(result) or is_unread(result) }
  })
}

test "appending to the history never stops a run" with scenarios {
  before = long_history().join("")
  after = before + extension_line(10, 20) + "\n"
  with_tool(() => {
    race = save_during_runs("history", before, after)
    for result in race.results { expect result.exit_code == 0 and race.whole.has(result) }
  })
}

test "a last report that's saved during a run isn't mixed with the old one" with scenarios {
  with_tool(() => {
    write_file("history", long_history().join(""))
    report = run_command("policy history --today 2027-01-09 --json").stdout
    (start, some(rest)) = report.cut_text(`{"teams":["red"]}`) else panic("it's all private")

    // The two have their readers in the same places, so that a mix of them would be a report too.
    before = start + `"everyone"       ` + rest
    after =
      start + `{"teams":["red"]}` + rest.replace(`{"teams":["red"]}`, `"everyone"       `) + " "
    race = save_during_runs("last", before, after, "--last-report last")
    for result in race.results { expect race.whole.has(result) or is_unread(result) }
  })
}

test "a history may have a byte-order mark, CR LF and no last line ending" with scenarios {
  history = "\u{feff}" + demo_history.trim().replace("\n", "\r\n")
  with_tool(() => {
    write_file("history", history)
    expect run_command("policy history --today 2027-01-09") == CommandResult { stdout: demo_report }
  })
}

// Set a has only x, which is public from 2026-01-02 unless it's extended.
const x_history: List<Text> = [
  line("2025-01-01", "link", `"set":"a","team":"red","observations":["x"]`),
  line("2025-01-02", "delivery", `"observation":"x"`),
]

fn extension_on(date: Str, days: Int) -> Text {
  line(date, "extend_access", "\"set\":\"a\",\"days\":{days}")
}

test "a history that has lost its last line can't publish data early" with scenarios {
  with_tool(() => {
    last = run(x_history + [extension_on("2025-12-01", 100)], "2026-01-09", "--json").stdout
    expect run(x_history, "2026-01-10", last: last)
      == complaint(too_early("2026-01-09", "x attempt 1"))
  })
}

test "a lost line goes unnoticed if it moves no release to before the last report's day"
    with scenarios {
  with_tool(() => {
    last = run(x_history + [extension_on("2025-12-01", 100)], "2025-12-10", "--json").stdout
    expect run(x_history, "2025-12-11", last: last)
      == CommandResult { stdout: run(x_history, "2025-12-11").stdout }
  })
}

test "a late waiver is refused until it's dated on the last report's day" with scenarios {
  // The last report didn't list y, so its earlier release contradicts nothing.
  survey = [
    line(
      "2025-05-01",
      "link",
      `"set":"deep","team":"blue","observations":["y"],"program":"survey"`,
    ),
    line("2025-06-01", "delivery", `"observation":"y"`),
  ]

  with_tool(() => {
    last = run(x_history, "2025-06-10", "--json").stdout
    late = [line("2025-06-09", "waive_access", `"set":"a"`)]
    expect run(x_history + late, "2025-06-11", last: last)
      == complaint(too_early("2025-06-10", "x attempt 1"))

    redated = [line("2025-06-10", "waive_access", `"set":"a"`)]
    expect run(x_history + survey + redated, "2025-06-11", last: last).stdout.contains("""
      x            1        good     2025-01-02  2025-06-10  everyone
      y            1        good     2025-06-01  2025-06-01  everyone
      """)
  })
}

test "a shorter period can't publish data from before the last report's day" with scenarios {
  with_tool(() => {
    last = run(x_history, "2025-06-10", "--json").stdout
    expect run(
      x_history,
      "2025-06-11",
      policy: demo_policy.replace("365", "159"),
      last: last,
    ).exit_code == 0
    expect run(x_history, "2025-06-11", policy: demo_policy.replace("365", "158"), last: last)
      == complaint(too_early("2025-06-10", "x attempt 1"))
  })
}

test "data that would be taken back and data that would be early get a list each" with scenarios {
  waiver = line("2027-01-04", "waive_access", `"set":"pulsars"`)
  with_tool(() => {
    expect run(january_failure("2026-12-30", "m31") + [waiver], "2027-01-06", last: january_report)
      == complaint(
        taken_back("2027-01-05", "m31 attempt 1") + "\n" + too_early("2027-01-05", "crab attempt 1")
      )
  })
}

test "an extension with a mistyped year stops the run, and isn't skipped" with scenarios {
  // Neither a later line, which is then out of order, nor an early release is blamed instead.
  later: List<Text> = each([], [extension_on("2025-12-02", 1)], [extension_on("2062-12-01", 1)])
  last_report_day = each("2026-01-01", "2026-01-09")
  with_tool(() => {
    last = run(x_history + [extension_on("2025-12-01", 100)], last_report_day, "--json").stdout
    expect run(x_history + [extension_on("2052-12-01", 100)] + later, "2026-01-02", last: last)
      == complaint(too_far(3, "2052-12-01", "2026-01-02", last_report_day))
  })
}

test "an event may be one day after the later of the run's day and the last report's"
    with scenarios {
  (last_report_day, today) = each(("2025-06-10", "2025-06-11"), ("2025-06-11", "2025-06-05"))
  history = x_history + [extension_on("2025-06-12", 10)]
  with_tool(() => {
    last = run(x_history, last_report_day, "--json").stdout
    expect run(history, today, last: last) == CommandResult { stdout: run(x_history, today).stdout }
    expect run(history + ["", extension_on("2025-06-13", 20)], today, last: last)
      == complaint(too_far(5, "2025-06-13", today, last_report_day))
  })
}

test "without a last report, an event in the far future is still skipped" with scenarios {
  with_tool(() => {
    expect run(x_history + [extension_on("2052-12-01", 100)], "2026-01-02")
      == CommandResult { stdout: run(x_history, "2026-01-02").stdout }
  })
}

test "a run can be checked on the calendar's last day" with scenarios {
  with_tool(() => {
    last = run(x_history, "9999-12-31", "--json").stdout
    expect run(x_history, "9999-12-31", last: last).exit_code == 0
  })
}

test "a repeat that every set has waived still blocks a correction that earns nothing"
    with scenarios {
  repeat = `"set":"a","observation":"x"`
  history = x_history[..1] + [
    line("2025-02-01", "failure", `"observation":"x","cause":"guide_star"`),
    line("2025-02-02", "request_repeat", repeat),
    line("2025-02-03", "waive_repeat", repeat),
    line("2025-03-01", "correct_cause", `"observation":"x","cause":"wrong_target"`),
  ]

  with_tool(() => {
    expect run(history, "2025-03-02") == CommandResult {
      stdout: """
        As of 2025-03-02

        Sets
        set  team  completed   access ends  by
        a    red   2025-02-03  not started

        Outstanding repeats: none

        Datasets: none

        Declined events
        date        event                                     reason
        2025-03-01  x attempt 1 is corrected to wrong_target  a repeat is already open

        """,
    }
  })
}
