// Compares a report with the last one. This is the library's half of `--last-report`.
part of report

// The rows of an earlier report whose datasets were public, and now are private or missing.
pub data Withdrawal { datasets: List<DatasetRow> }

// Checks that this report takes back nothing that `last` published. Nothing else is compared.
pub fn Report.check_keeps_public(self, last: Report) fails Withdrawal {
  claim succeeds == every row in last.datasets { not is_withdrawn(row, self) }
  claim if fails withdrawal {
    every row: DatasetRow {
      withdrawal.datasets.has(row) == (last.datasets.has(row) and is_withdrawn(row, self))
    }
  }

  public = datasets_shown(@datasets, as_public: true)
  datasets = last.datasets.filter(row => {
    row.readers is :everyone and not public.has((row.observation, row.attempt))
  })

  if not datasets.is_empty() { fail Withdrawal { datasets } }
}

// The rows of a report whose datasets are public too early for the report before it.
pub data EarlyRelease { datasets: List<DatasetRow> }

// Checks that nothing that `last` showed as private is now public from before `last`'s day.
pub fn Report.check_none_early(self, last: Report) fails EarlyRelease {
  claim succeeds == every row in @datasets { not is_early(row, last) }
  claim if fails early {
    every row: DatasetRow {
      early.datasets.has(row) == (@datasets.has(row) and is_early(row, last))
    }
  }

  private = datasets_shown(last.datasets, as_public: false)
  datasets = @datasets.filter(row => {
    row.readers is :everyone
      and row.release < last.today
      and private.has((row.observation, row.attempt))
  })

  if not datasets.is_empty() { fail EarlyRelease { datasets } }
}

// The observation and attempt of each dataset that the rows show as public, or else as private.
fn datasets_shown(rows: [DatasetRow], as_public: Bool) -> Set<(Name, Int)> {
  claim every name: Name, attempt: Int {
    result.has((name, attempt))
      == if as_public {
        shows_public(rows, name, attempt)
      } else {
        shows_private(rows, name, attempt)
      }
  }

  var shown = Set<(Name, Int)>()
  for row in rows {
    if (row.readers is :everyone) == as_public { shown.add((row.observation, row.attempt)) }
  }

  shown
}

// The earlier row shows a dataset as public, and the report doesn't.
pub spec fn is_withdrawn(earlier: DatasetRow, report: Report) -> Bool {
  earlier.readers is :everyone
    and not shows_public(report.datasets, earlier.observation, earlier.attempt)
}

// The row has its dataset public from before the day on which `last` showed it as private.
pub spec fn is_early(row: DatasetRow, last: Report) -> Bool {
  row.readers is :everyone
    and row.release < last.today
    and shows_private(last.datasets, row.observation, row.attempt)
}

spec fn shows_public(rows: [DatasetRow], observation: Name, attempt: Int) -> Bool {
  any row in rows {
    row.observation == observation and row.attempt == attempt and row.readers is :everyone
  }
}

spec fn shows_private(rows: [DatasetRow], observation: Name, attempt: Int) -> Bool {
  any row in rows {
    row.observation == observation and row.attempt == attempt and row.readers is not :everyone
  }
}
