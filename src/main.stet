// embargo POLICY HISTORY [--today DATE] [--json]
import cli
import embargo { Event, Policy, Replay, replay }
import io
import json
import system
import time
import ./tables

// Replays a history of observations, and reports release dates, repeats and readers.
data Options {
  policy: cli.File,         // the policy, as JSON
  history: cli.FileOrDash,  // one JSON event on each line, or - for standard input
  today: time.Date?,        // the day to report on, if it isn't today in UTC
  json: Bool,               // print JSON in place of tables
}

Options is cli.Cli {
  policy as "POLICY", history as "HISTORY", today as "--today DATE"
}

// The policy or the history could be read, but it's wrong.
type BadInput { message: Text }

// `lines` has each event's line number, since blank lines are skipped.
data History { events: List<Event> = [], lines: List<Int> = [] }

fn read_history(file: cli.FileOrDash) -> History {
  var history = History {}, number = 0
  io.reader_or_stdin(file.path()).each_line(line => {
    number += 1
    if line.trim().is_empty() { return }
    event = Event.parse(line) catch e {
      // The JSON reader sees one line at a time, so its own line number would mislead.
      reason = "{e}"
      fail BadInput { message: "line {number}: {reason.trim_prefix("line 1: ")}" }
    }

    history.events.push(event)
    history.lines.push(number)
  })

  history
}

fn replay_files(options: Options) -> Replay {
  source = io.read(options.policy.path())
  policy = Policy.parse(source) catch e { fail BadInput { message: "policy: {e}" } }
  history = read_history(options.history)
  today = options.today else time.date(Clock.now())
  replay(policy, history.events, today) catch e {
    fail BadInput { message: "line {history.lines[e.position]}: {e.problem}" }
  }
}

fn main() -> u8 {
  options = cli.read<Options>("embargo") catch e { return cli.report(e) }
  replayed = replay_files(options) catch e {
    return match e {
      BadInput(bad) => io.report(1, "embargo: {system.unquoted_line(bad.message)}")
      io.Error(reason) => io.report(2, "embargo: {reason}")
    }
  }

  output = if options.json { json.encode(replayed) + "\n" } else { tables.render(replayed) }
  io.with_stdout(add => add(output)) catch e {
    return io.report(3, "embargo: the output is incomplete: {e}")
  }

  0
}
