// These tests run the real main on a simulated machine.
import server/scenarios { CommandResult, run_command, start_command }

const demo_policy: Str = embed "../demo/policy.json"
const demo_history: Str = embed "../demo/history.jsonl"
const demo_report: Str = embed "../demo/report.txt"

const link_line = `{"date":"2027-01-01","type":"link","set":"a","team":"red","observations":["x"]}`
const delivery_line = `{"date":"2027-01-02","type":"delivery","observation":"x"}`

fn with_tool(scene: fn()) {
  files = [("policy", demo_policy), ("history", demo_history)]
  scenarios.run(main, autostart: false, files: files.map(x => (x.0, x.1.bytes)), scene)
}

fn run_on(lines: [Str], flags: Str = "") -> CommandResult {
  run_command("policy - --today 2027-01-09 {flags}", input: lines.join("\n"))
}

fn complaint(message: Str) -> CommandResult {
  CommandResult { exit_code: 1, stderr: "embargo: {message}\n" }
}

test "the demo prints its report" with scenarios {
  with_tool(() => {
    expect run_command("policy history --today 2027-01-09") == CommandResult { stdout: demo_report }
  })
}

test "the report can be JSON" with scenarios {
  expected = `{"report":{"today":"2027-01-09","sets":[{"set":"a","team":"red",`
    + `"completed":"2027-01-02","access_ends":"2028-01-02","basis":"period"}],"repeats":[],`
    + `"datasets":[{"observation":"x","attempt":1,"has_failed":false,"delivered":"2027-01-02",`
    + `"release":"2028-01-02","readers":{"teams":["red"]}}]},"declined":[{"date":"2027-01-02",`
    + `"action":{"type":"delivery","observation":"x","attempt":1},"reason":"already_delivered"}]}`
  with_tool(() => {
    expect run_on([link_line, delivery_line, delivery_line], "--json")
      == CommandResult { stdout: expected + "\n" }
  })
}

test "the day comes from the clock unless it's given" with scenarios {
  with_tool(() => {
    expect run_command("policy -", input: "").stdout
      == "As of {time.date(Clock.now())}\n\nSets: none\n\nOutstanding repeats: none\n\n"
        + "Datasets: none\n\nDeclined events: none\n"
  })
}

test "a mistake in the history is reported by its line, and nothing is printed" with scenarios {
  with_tool(() => {
    expect run_on([link_line, "", " ", link_line]) == complaint("line 4: set a already exists")
    expect run_on([link_line, delivery_line, link_line])
      == complaint("line 3: the history has already reached 2027-01-02")
    expect run_on([link_line, delivery_line.replace("}", `,"atempt":2}`)])
      == complaint("line 2: atempt isn't allowed here. Did you mean attempt?")
  })
}

test "a wrong policy exits with 1, and a wrong command line with 2" with scenarios {
  with_tool(() => {
    wrong_policy = run_command("history history")
    expect wrong_policy.exit_code == 1 and wrong_policy.stderr.starts_with("embargo: policy: ")
    expect run_command("policy absent")
      == CommandResult { exit_code: 2, stderr: "embargo: \"absent\": no such file or folder\n" }
    expect run_command("policy history --today 2027-02-30").exit_code == 2
  })
}

test "a name can't add a row to a table" with scenarios {
  with_tool(() => {
    expect run_on([link_line.replace("red", `red\nb`)]).stdout
      .contains("a    red\u{fffd}b  unfinished")
  })
}

test "a reader that goes away ends the tool with 141" with scenarios {
  with_tool(() => {
    process = start_command("policy history")
    process.close_output()
    expect process.wait_for_exit(1m) == 141
  })
}
