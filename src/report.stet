// What an archive says on one day: release dates, outstanding repeats and who may read what.
import json { Json }
import time
import ./archive { Archive }
import ./dataset { Dataset }
import ./days { date_of }
import ./linked_set { Basis, LinkedSet }
import ./observation { Observation }
import ./policy { Name }

// Each list is in the order that the history first named its sets or observations.
pub data Report {
  today: time.Date,
  sets: List<SetRow>,
  repeats: List<RepeatRow>,
  datasets: List<DatasetRow>,
}

pub data SetRow {
  set: Name,
  team: Name,
  completed: time.Date?,    // none while it's unfinished
  access_ends: time.Date?,  // none until it has data
  basis: Basis?,
}

pub data RepeatRow {
  observation: Name,
  attempt: Int,  // the number that the repeat has, or will have
  cause: Name,
  request_by: time.Date?,  // none once it has been approved
  sets: List<Name>,        // those that it's owed to
}

pub data DatasetRow {
  observation: Name,
  attempt: Int,
  has_failed: Bool,
  delivered: time.Date,
  release: time.Date,
  readers: Readers,
}

pub type Readers = everyone | teams(List<Name>)

pub Report is Json

pub fn Report.of(archive: Archive) -> Report {
  Report {
    today: date_of(archive.today),
    sets: archive.sets.map((name, set) => set_row(archive, name, set)),
    repeats: archive.observations.filter_map((name, each) => repeat_row(archive, name, each)),
    datasets: dataset_rows(archive),
  }
}

fn set_row(archive: Archive, name: Name, set: LinkedSet) -> SetRow {
  term = set.term(archive.policy)
  SetRow {
    set: name,
    team: set.team,
    completed: if set.completion is some(day) and day <= archive.today {
      date_of(day)
    } else {
      none
    },
    access_ends: term.map(known => date_of(known.end)),
    basis: term?.basis,
  }
}

fn repeat_row(archive: Archive, name: Name, observation: Observation) -> RepeatRow? {
  tried = observation.attempts.size
  (failed_attempt, request_by): (Int, time.Date?) = match observation.status(archive.policy) {
    :repeat_open => (tried - 1, none)
    :earned_repeat(day) if archive.today <= day => (tried, date_of(day))
    :earned_repeat(_) | :awaited | :succeeded | :failed_for_good => return none
  }

  sets = observation.sets.filter((_, waived) => waived is none).keys()
  if sets.is_empty() { return none }
  failure =
    observation.attempts[failed_attempt - 1].failure else panic("a repeat follows a failure")
  RepeatRow {
    observation: name,
    attempt: failed_attempt + 1,
    cause: failure.cause,
    request_by,
    sets,
  }
}

fn dataset_rows(archive: Archive) -> List<DatasetRow> {
  var rows = List<DatasetRow>()
  for name, observation in archive.observations {
    for at, attempt in observation.attempts {
      dataset = attempt.dataset else continue
      rows.push(DatasetRow {
        observation: name,
        attempt: at + 1,
        has_failed: attempt.failure is not none,
        delivered: date_of(dataset.delivered),
        release: date_of(dataset.release),
        readers: readers(archive, observation, dataset),
      })
    }
  }

  rows
}

fn readers(archive: Archive, observation: Observation, dataset: Dataset) -> Readers {
  if dataset.is_public(archive.today) { return :everyone }
  var teams = Set<Name>()
  for set, _ in observation.sets { teams.add(archive.sets[set].team) }
  :teams(teams.keys())
}
