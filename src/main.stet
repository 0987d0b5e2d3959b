// embargo POLICY HISTORY [--today DATE] [--json] [--last-report FILE]
import cli
import embargo { Replay, replay }
import io
import json
import system
import time
import ./input_files { BadInput, read_history, read_policy, read_report }
import ./last_report/refusal { Refusal, check_datasets, check_dates }
import ./tables

// Replays a history of observations, and reports release dates, repeats and readers.
data Options {
  policy: cli.File,         // the policy, as JSON
  history: cli.FileOrDash,  // one JSON event on each line, or - for standard input
  today: time.Date?,        // the day to report on, if it isn't today in UTC
  json: Bool,               // print JSON in place of tables
  last_report: cli.File?,   // an earlier run's JSON, which this run mustn't contradict
}

Options is cli.Cli {
  policy as "POLICY",
  history as "HISTORY",
  today as "--today DATE",
  last_report as "--last-report FILE"
}

fn replay_files(options: Options) -> Replay {
  // Given its last report, it returns no report that hides or leaves out what that one published.
  claim if succeeds and options.last_report is not none {
    any read_report(_) returned last {
      every earlier in last.datasets {
        earlier.readers is not :everyone or any row in result.report.datasets {
          row.observation == earlier.observation
            and row.attempt == earlier.attempt
            and row.readers is :everyone
        }
      }
    }
  }

  // Nor one that shows as public, from before that one's day, what it showed as private.
  claim if succeeds and options.last_report is not none {
    any read_report(_) returned last {
      every row in result.report.datasets {
        if row.readers is :everyone and row.release < last.today {
          every earlier in last.datasets {
            if earlier.observation == row.observation and earlier.attempt == row.attempt {
              earlier.readers is :everyone
            }
          }
        }
      }
    }
  }

  // Nor one that has skipped an event from more than a day after both reports.
  claim if succeeds and options.last_report is not none {
    any read_report(_) returned last {
      any read_history(_) returned history {
        every event in history.events {
          event.date.day_number() - result.report.today.day_number() <= 1
            or event.date.day_number() - last.today.day_number() <= 1
        }
      }
    }
  }

  policy = read_policy(options.policy)
  history = read_history(options.history)
  today = options.today else time.date(Clock.now())
  last_report = if options.last_report is some(file) { read_report(file) } else { none }

  // This comes first, since the replay would blame the line after a mistyped year.
  if last_report is some(last) { check_dates(history, today, last.today) }
  replayed = replay(policy, history.events, today) catch e {
    fail BadInput { message: "line {history.lines[e.position]}: {e.problem}" }
  }

  if last_report is some(last) { check_datasets(replayed.report, last) }

  replayed
}

fn main() -> u8 {
  options = cli.read<Options>("embargo") catch e { return cli.report(e) }
  replayed = replay_files(options) catch e {
    return match e {
      BadInput(bad) => io.report(1, "embargo: {system.unquoted_line(bad.message)}")
      Refusal(refusal) => {
        io.print_error("embargo: {refusal.explain()}")
        1
      }
      io.Error(reason) => io.report(2, "embargo: {reason}")
    }
  }

  output = if options.json { json.encode(replayed) + "\n" } else { tables.render(replayed) }
  io.with_stdout(add => add(output)) catch e {
    return io.report(3, "embargo: the output is incomplete: {e}")
  }

  0
}
