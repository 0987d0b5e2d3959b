// embargo POLICY HISTORY [--today DATE] [--json] [--last-report FILE]
import cli
import embargo { DatasetRow, Event, Policy, Replay, Report, replay }
import io
import json
import printf
import system
import time
import ./tables
import ./whole_file

// Replays a history of observations, and reports release dates, repeats and readers.
data Options {
  policy: cli.File,         // the policy, as JSON
  history: cli.FileOrDash,  // one JSON event on each line, or - for standard input
  today: time.Date?,        // the day to report on, if it isn't today in UTC
  json: Bool,               // print JSON in place of tables
  last_report: cli.File?,   // an earlier run's JSON, which this run mustn't contradict
}

Options is cli.Cli {
  policy as "POLICY",
  history as "HISTORY",
  today as "--today DATE",
  last_report as "--last-report FILE"
}

// A file could be read, but it's wrong.
type BadInput { message: Text }

// The report for `today` contradicts the one for `last_report_day`.
type Refusal {
  today: time.Date,
  last_report_day: time.Date,
  withdrawn: List<DatasetRow> = [],  // public then, and private or missing now
  early: List<DatasetRow> = [],      // private then, and now public from before that day
}

// `lines` has each event's line number, since blank lines are skipped.
data History { events: List<Event> = [], lines: List<Int> = [] }

fn read_history(file: cli.FileOrDash) -> History {
  var history = History {}, number = 0
  whole_file.each_line(file.path(), line => {
    number += 1
    if line.trim().is_empty() { return }
    event = Event.parse(line) catch e {
      // The JSON reader sees one line at a time, so its own line number would mislead.
      reason = "{e}"
      fail BadInput { message: "line {number}: {reason.trim_prefix("line 1: ")}" }
    }

    history.events.push(event)
    history.lines.push(number)
  })

  history
}

// Stops at an event that's too far ahead to be real. The spare day allows for time zones.
fn History.check_dates(self, today: time.Date, last_report_day: time.Date) fails BadInput {
  latest = max(today.day_number(), last_report_day.day_number()) + 1
  at = @events.find_where(event => event.date.day_number() > latest) else return
  fail BadInput {
    message: "line {@lines[at]}: {@events[at].date} is more than a day after both this run's day, "
      + "{today}, and the last report's, {last_report_day}",
  }
}

fn read_report(file: cli.File) -> Report {
  source = whole_file.read(file.path())
  saved = Replay.parse(source) catch e {
    fail BadInput { message: "last report: it isn't what --json prints: {e}" }
  }

  saved.report
}

fn replay_files(options: Options) -> Replay {
  // Given its last report, it returns no report that hides or leaves out what that one published.
  claim if succeeds and options.last_report is not none {
    any read_report(_) returned last {
      every earlier in last.datasets {
        earlier.readers is not :everyone or any row in result.report.datasets {
          row.observation == earlier.observation
            and row.attempt == earlier.attempt
            and row.readers is :everyone
        }
      }
    }
  }

  // Nor one that shows as public, from before that one's day, what it showed as private.
  claim if succeeds and options.last_report is not none {
    any read_report(_) returned last {
      every row in result.report.datasets {
        if row.readers is :everyone and row.release < last.today {
          every earlier in last.datasets {
            if earlier.observation == row.observation and earlier.attempt == row.attempt {
              earlier.readers is :everyone
            }
          }
        }
      }
    }
  }

  // Nor one that has skipped an event from more than a day after both reports.
  claim if succeeds and options.last_report is not none {
    any read_report(_) returned last {
      any read_history(_) returned history {
        every event in history.events {
          event.date.day_number() - result.report.today.day_number() <= 1
            or event.date.day_number() - last.today.day_number() <= 1
        }
      }
    }
  }

  source = whole_file.read(options.policy.path())
  policy = Policy.parse(source) catch e { fail BadInput { message: "policy: {e}" } }
  history = read_history(options.history)
  today = options.today else time.date(Clock.now())
  last_report = if options.last_report is some(file) { read_report(file) } else { none }

  // This comes first, since the replay would blame the line after a mistyped year.
  if last_report is some(last) { history.check_dates(today, last.today) }
  replayed = replay(policy, history.events, today) catch e {
    fail BadInput { message: "line {history.lines[e.position]}: {e.problem}" }
  }

  if last_report is some(last) { compare(replayed.report, last) }

  replayed
}

// Makes both checks, so that one refusal names every dataset.
fn compare(report: Report, last: Report) fails Refusal {
  var refusal = Refusal { today: report.today, last_report_day: last.today }
  report.check_keeps_public(last) catch e { refusal.withdrawn = e.datasets }
  report.check_none_early(last) catch e { refusal.early = e.datasets }
  if not refusal.withdrawn.is_empty() or not refusal.early.is_empty() { fail refusal }
}

// A log line would cut a long list short, so this is for `io.print_error`.
fn Refusal.explain(self) -> Text {
  var lines = List<Text>()
  if not @withdrawn.is_empty() {
    lines.push(
      "the last report, of {@last_report_day}, showed these as public, and this run wouldn't:"
    )
    lines.append(@withdrawn.map(list_item))
    lines.push(
      "To go on, date a late event no earlier than {@last_report_day}, "
        + "or undo the change to the policy or the history."
    )
    if @today < @last_report_day {
      lines.push("This run is for an earlier day, {@today}, so check that too.")
    }
  }

  if not @early.is_empty() {
    lines.push(
      "the last report, of {@last_report_day}, showed these as private, "
        + "and this run would release them before that day:"
    )
    lines.append(@early.map(list_item))
    lines.push("Some lines may be missing from the history, or the policy may have changed.")
    lines.push(
      "To go on, restore the lines or the policy, "
        + "date a late event no earlier than {@last_report_day}, "
        + "or start a new last report if the earlier release is meant."
    )
  }

  lines.join("\n")
}

fn list_item(row: DatasetRow) -> Text {
  "  {printf.replace_control_chars(row.observation)} attempt {row.attempt}"
}

fn main() -> u8 {
  options = cli.read<Options>("embargo") catch e { return cli.report(e) }
  replayed = replay_files(options) catch e {
    return match e {
      BadInput(bad) => io.report(1, "embargo: {system.unquoted_line(bad.message)}")
      Refusal(refusal) => {
        io.print_error("embargo: {refusal.explain()}")
        1
      }
      io.Error(reason) => io.report(2, "embargo: {reason}")
    }
  }

  output = if options.json { json.encode(replayed) + "\n" } else { tables.render(replayed) }
  io.with_stdout(add => add(output)) catch e {
    return io.report(3, "embargo: the output is incomplete: {e}")
  }

  0
}
