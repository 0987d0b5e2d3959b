// Decides whether the last report refuses a run, and says why. This is the command's half of
// `--last-report`, and its claims are on `replay_files` in main.stet.
import embargo { DatasetRow, Report }
import printf
import time
import ../input_files { BadInput, History }

// The report for `today` contradicts the one for `last_report_day`.
pub type Refusal {
  today: time.Date,
  last_report_day: time.Date,
  withdrawn: List<DatasetRow> = [],  // public then, and private or missing now
  early: List<DatasetRow> = [],      // private then, and now public from before that day
}

// Stops at an event that's too far ahead to be real. The spare day allows for time zones.
pub fn check_dates(history: History, today: time.Date, last_report_day: time.Date) fails BadInput {
  latest = max(today.day_number(), last_report_day.day_number()) + 1
  at = history.events.find_where(event => event.date.day_number() > latest) else return
  fail BadInput {
    message: "line {history.lines[at]}: {history.events[at].date} is more than a day after both "
      + "this run's day, {today}, and the last report's, {last_report_day}",
  }
}

// Makes both of the library's checks, so that one refusal names every dataset.
pub fn check_datasets(report: Report, last: Report) fails Refusal {
  var refusal = Refusal { today: report.today, last_report_day: last.today }
  report.check_keeps_public(last) catch e { refusal.withdrawn = e.datasets }
  report.check_none_early(last) catch e { refusal.early = e.datasets }
  if not refusal.withdrawn.is_empty() or not refusal.early.is_empty() { fail refusal }
}

// A log line would cut a long list short, so this is for `io.print_error`.
pub fn Refusal.explain(self) -> Text {
  var lines = List<Text>()
  if not @withdrawn.is_empty() {
    lines.push(
      "the last report, of {@last_report_day}, showed these as public, and this run wouldn't:"
    )
    lines.append(@withdrawn.map(list_item))
    lines.push(
      "To go on, date a late event no earlier than {@last_report_day}, "
        + "or undo the change to the policy or the history."
    )
    if @today < @last_report_day {
      lines.push("This run is for an earlier day, {@today}, so check that too.")
    }
  }

  if not @early.is_empty() {
    lines.push(
      "the last report, of {@last_report_day}, showed these as private, "
        + "and this run would release them before that day:"
    )
    lines.append(@early.map(list_item))
    lines.push("Some lines may be missing from the history, or the policy may have changed.")
    lines.push(
      "To go on, restore the lines or the policy, "
        + "date a late event no earlier than {@last_report_day}, "
        + "or start a new last report if the earlier release is meant."
    )
  }

  lines.join("\n")
}

fn list_item(row: DatasetRow) -> Text {
  "  {printf.replace_control_chars(row.observation)} attempt {row.attempt}"
}
