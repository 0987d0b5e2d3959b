// Writes a replay as tables, for people to read.
import embargo { Action, DatasetRow, Readers, RepeatRow, Replay, SetRow }
import time
import unicode

pub fn render(replay: Replay) -> Text {
  report = replay.report
  declined = replay.declined.map(event => {
    cells: List<Text> = ["{event.date}", describe(event.action), event.reason.message]
    cells
  })

  "As of {report.today}\n"
    + section("Sets", ["set", "team", "completed", "access ends", "by"], report.sets.map(set_cells))
    + periods_section(report.sets)
    + section(
      "Outstanding repeats",
      ["observation", "attempt", "cause", "status", "owed to"],
      report.repeats.map(repeat_cells),
    )
    + section(
      "Datasets",
      ["observation", "attempt", "quality", "delivered", "release", "readers"],
      report.datasets.map(dataset_cells),
    )
    + section("Declined events", ["date", "event", "reason"], declined)
}

// `format_table` replaces control characters, so a name can't forge a row.
fn section(title: Str, header: List<Text>, rows: List<List<Text>>) -> Text {
  if rows.is_empty() { return "\n{title}: none\n" }
  "\n{title}\n" + unicode.format_table([header] + rows, [])
}

// Lists just the sets that have a program or an extension, and is left out if there are none.
fn periods_section(sets: [SetRow]) -> Text {
  rows = sets.filter_map(period_cells)
  if rows.is_empty() { return "" }
  section("Periods", ["set", "program", "days", "of which extended"], rows)
}

fn period_cells(row: SetRow) -> List<Text>? {
  days = try row.period_days
  [row.set, row.program else "", "{days}", "{row.extended_days else 0}"]
}

fn set_cells(row: SetRow) -> List<Text> {
  basis = match row.basis {
    some(:period) => "period"
    some(:outer_limit) => "outer limit"
    some(:waiver) => "waiver"
    some(:no_period) => "no period"
    none => ""
  }

  [
    row.set,
    row.team,
    date_or(row.completed, "unfinished"),
    date_or(row.access_ends, "not started"),
    basis,
  ]
}

fn date_or(date: time.Date?, otherwise: Str) -> Text {
  if date is some(known) { "{known}" } else { otherwise }
}

fn repeat_cells(row: RepeatRow) -> List<Text> {
  status = if row.request_by is some(date) { "request by {date}" } else { "open" }
  [row.observation, "{row.attempt}", row.cause, status, row.sets.join(", ")]
}

fn dataset_cells(row: DatasetRow) -> List<Text> {
  quality = if row.has_failed { "failed" } else { "good" }
  [
    row.observation,
    "{row.attempt}",
    quality,
    "{row.delivered}",
    "{row.release}",
    describe_readers(row.readers),
  ]
}

// The word "only" keeps a team that's named "everyone" from looking like a release.
fn describe_readers(readers: Readers) -> Text {
  match readers {
    :everyone => "everyone"
    :teams(teams) => "only {teams.join(", ")}"
  }
}

fn describe(action: Action) -> Text {
  match action {
    :link(link) => "{link.set} is linked"
    :delivery(delivery) => "{delivery.observation} attempt {delivery.attempt} is delivered"
    :failure(report) => "{report.observation} attempt {report.attempt} fails"
    :request_repeat(repeat) => "{repeat.set} asks to repeat {repeat.observation}"
    :waive_repeat(repeat) => "{repeat.set} waives the repeat of {repeat.observation}"
    :waive_access(waiver) => "{waiver.set} waives its exclusive access"
    :extend_access(asked) if asked.days == 1 => "{asked.set} asks for 1 more day"
    :extend_access(asked) => "{asked.set} asks for {asked.days} more days"
    :correct_cause(report) =>
      "{report.observation} attempt {report.attempt} is corrected to {report.cause}"
  }
}
