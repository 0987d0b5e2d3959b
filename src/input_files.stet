// Reads the command's three files: the policy, the history and the last report.
import cli
import embargo { Event, Policy, Replay, Report }
import ./whole_file

// A file could be read, but it's wrong.
pub data BadInput { message: Text }

// `lines` has each event's line number, since blank lines are skipped.
pub data History { events: List<Event> = [], lines: List<Int> = [] }

pub fn read_policy(file: cli.File) -> Policy {
  source = whole_file.read(file.path())
  Policy.parse(source) catch e { fail BadInput { message: "policy: {e}" } }
}

pub fn read_history(file: cli.FileOrDash) -> History {
  var history = History {}, number = 0
  whole_file.each_line(file.path(), line => {
    number += 1
    if line.trim().is_empty() { return }
    event = Event.parse(line) catch e {
      // The JSON reader sees one line at a time, so its own line number would mislead.
      reason = "{e}"
      fail BadInput { message: "line {number}: {reason.trim_prefix("line 1: ")}" }
    }

    history.events.push(event)
    history.lines.push(number)
  })

  history
}

pub fn read_report(file: cli.File) -> Report {
  source = whole_file.read(file.path())
  saved = Replay.parse(source) catch e {
    fail BadInput { message: "last report: it isn't what --json prints: {e}" }
  }

  saved.report
}
