// A file is saved while the command is reading it.
import sim
import server/scenarios { CommandResult, run_command, write_file }
import ../main { delivery_line, line, link_line, with_tool }

// It takes several reads, and every line shows in the report. The last 60 are extensions.
fn long_history() -> List<Text> {
  var history = List<Text>()
  for n in 10..70 {
    history.push(link_line.replace(`"a"`, "\"s{n}\"").replace(`"x"`, "\"o{n}\""))
  }

  for n in 10..70 { history.push(delivery_line.replace(`"x"`, "\"o{n}\"")) }
  for n in 10..70 { history.push(extension_line(n, 10)) }
  history.map(one => one + "\n")
}

fn extension_line(set: Int, days: Int) -> Text {
  line("2027-01-03", "extend_access", "\"set\":\"s{set}\",\"days\":{days}")
}

data Race {
  whole: List<CommandResult>,    // of a run on each version of the file
  results: List<CommandResult>,  // of the runs that a save interrupted
}

// Runs the command on `before` and on `after`. Then it runs it once for each of its file
// operations, with `file` going from `before` to `after` just ahead of that one.
fn save_during_runs(file: Str, before: Str, after: Str, flags: Str = "") -> Race {
  arguments = "policy history --today 2027-01-09 {flags}"
  var race = Race { whole: [], results: [] }
  for contents in [before, after] {
    write_file(file, contents)
    race.whole.push(run_command(arguments))
  }

  loop {
    write_file(file, before)
    (result, saved) = sim.pause_at_file_operation(
      race.results.size + 1,
      1m,
      () => run_command(arguments),
      _ => write_file(file, after),
    )

    if saved is none { return race }
    race.results.push(result)
  }
}

fn is_unread(result: CommandResult) -> Bool { result.exit_code == 2 and result.stdout == "" }

type LineEdit = insert(line: u8) | remove(line: u8) | replace(line: u8)

test "however the history is saved during a run, the report is of one whole version, or there's none" (
  edits: [LineEdit; 2],
) with scenarios {
  var lines = long_history()
  for one in edits {
    match one {
      :insert(n) => lines.insert(120 + n % 59, extension_line(10, 20) + "\n")
      :remove(n) => _ = lines.remove(120 + n % 59)
      :replace(n) => lines[120 + n % 59] = extension_line(11, 30) + "\n"
    }
  }

  (before, after) = (long_history().join(""), lines.join(""))
  with_tool(() => {
    race = save_during_runs("history", before, after)
    expect race.whole.all(result => result.exit_code == 0)
    for result in race.results { expect race.whole.has(result) or is_unread(result) }
  })
}

test "appending to the history never stops a run" with scenarios {
  before = long_history().join("")
  after = before + extension_line(10, 20) + "\n"
  with_tool(() => {
    race = save_during_runs("history", before, after)
    for result in race.results { expect result.exit_code == 0 and race.whole.has(result) }
  })
}

test "a last report that's saved during a run isn't mixed with the old one" with scenarios {
  with_tool(() => {
    write_file("history", long_history().join(""))
    report = run_command("policy history --today 2027-01-09 --json").stdout
    (start, some(rest)) = report.cut_text(`{"teams":["red"]}`) else panic("it's all private")

    // The two have their readers in the same places, so that a mix of them would be a report too.
    before = start + `"everyone"       ` + rest
    after =
      start + `{"teams":["red"]}` + rest.replace(`{"teams":["red"]}`, `"everyone"       `) + " "
    race = save_during_runs("last", before, after, "--last-report last")
    for result in race.results { expect race.whole.has(result) or is_unread(result) }
  })
}
