// What the tests in command_tests/ share. They run the real main on a simulated machine.
import server/scenarios { CommandResult, run_command, write_file }

pub const demo_policy: Str = embed "../demo/policy.json"
pub const demo_history: Str = embed "../demo/history.jsonl"
pub const demo_report: Str = embed "../demo/report.txt"

// The demo's periods and causes, without its programs and its allowance for extensions.
const plain_terms = `"exclusive_days":365,"outer_limit_days":730,"request_days":90,`
  + `"shared_release":"latest","earns_repeat":{"guide_star":true,"safe_mode":true,`
  + `"wrong_target":false}`

pub const plain_policy = "\{{plain_terms}}"

pub const program_policy =
  "\{{plain_terms}," + `"programs":{"survey":0,"small":180,"large":540},"extension_days":180}`

pub const link_line =
  `{"date":"2027-01-01","type":"link","set":"a","team":"red","observations":["x"]}`

pub const delivery_line = `{"date":"2027-01-02","type":"delivery","observation":"x"}`

// Every test runs inside this. The machine starts with the demo's files, as "policy" and "history".
pub fn with_tool(scene: fn()) {
  files = [("policy", demo_policy), ("history", demo_history)]
  scenarios.run(main, autostart: false, files: files.map(x => (x.0, x.1.bytes)), scene)
}

// Runs the command for `today`, with the history on standard input. `last` is the last report.
// Only a test of the command line or of the files themselves needs `run_command` instead.
pub fn run(
  history: [Text],
  today: Str,
  flags: Str = "",
  policy: Str = demo_policy,
  last: Str? = none,
) -> CommandResult {
  write_file("policy", policy)
  var arguments = "policy - --today {today} {flags}"
  if last is some(report) {
    write_file("last", report)
    arguments.add(" --last-report last")
  }

  run_command(arguments, input: history.join("\n"))
}

// The result of a run that finds a mistake in its input, or is refused.
pub fn complaint(message: Str) -> CommandResult {
  CommandResult { exit_code: 1, stderr: "embargo: {message}\n" }
}

// One line of a history.
pub fn line(date: Str, kind: Str, fields: Str) -> Text {
  `{"date":"` + date + `","type":"` + kind + `",` + fields + "}"
}
