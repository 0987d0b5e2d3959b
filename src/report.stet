// What an archive says on one day: release dates, outstanding repeats and who may read what.
part last_report/comparison

import json { Json }
import time
import ./archive { Archive }
import ./days { date_of, has_come }
import ./linked_set { Basis, LinkedSet }
import ./observation { Observation }
import ./policy { Name }
import ./recording { delivered_on, failure_of, has_open_repeat, is_owed, tries }

// Each list is in the order that the history first named its sets or observations.
pub data Report {
  today: time.Date,
  sets: List<SetRow>,
  repeats: List<RepeatRow>,
  datasets: List<DatasetRow>,
}

pub data SetRow {
  set: Name,
  team: Name,
  program: Name? = none,
  period_days: Int? = none,    // with its extensions, and none unless it has one or a program
  extended_days: Int? = none,  // none unless it has an extension
  completed: time.Date?,       // none while it's unfinished
  access_ends: time.Date?,     // none until its outer limit starts, unless it has no period
  basis: Basis?,
}

pub data RepeatRow {
  observation: Name,
  attempt: Int,  // the number that the repeat has, or will have
  cause: Name,
  request_by: time.Date?,  // none once it has been approved
  sets: List<Name>,        // those that it's owed to
}

pub data DatasetRow {
  observation: Name,
  attempt: Int,
  has_failed: Bool,
  delivered: time.Date,
  release: time.Date,
  readers: Readers,
}

pub type Readers = everyone | teams(List<Name>)

pub Report is Json

pub fn Report.of(archive: Archive) -> Report {
  // No observation is listed as owed two repeats, or one that its failure didn't earn.
  claim every at, row in result.repeats {
    result.repeats[..at].all(earlier => earlier.observation != row.observation)
  }

  claim every row in result.repeats { is_earned(archive, row) }

  // Every repeat that's owed is listed, with just the sets that it's owed to, and its last day.
  claim every row in result.repeats { is_outstanding(archive, row) }
  claim every set: Name, name: Name {
    if is_owed(archive, set, name, archive.today) {
      any row in result.repeats { row.observation == name }
    }
  }

  // Every dataset is listed once, with its dates and just its readers.
  claim every row in result.datasets { is_faithful(archive, row) }
  claim has_no_dataset_twice(result.datasets)
  claim every name: Name, attempt: Int {
    if delivered_on(archive, name, attempt) is not none { lists(result.datasets, name, attempt) }
  }

  // So is every set, with its period, and the days that it was completed and that its access ends.
  claim result.today.day_number() == archive.today
  claim result.sets.map(row => row.set) == archive.sets.keys()
  claim every row in result.sets { is_true_of_set(archive, row) }

  Report {
    today: date_of(archive.today),
    sets: archive.sets.map((name, set) => set_row(archive, name, set)),
    repeats: repeat_rows(archive),
    datasets: dataset_rows(archive),
  }
}

spec fn is_earned(archive: Archive, row: RepeatRow) -> Bool {
  archive.observations.get(row.observation) is some(observation)
    and observation.attempts.get(row.attempt - 2) is some(attempt)
    and attempt.failure is some(failure)
    and failure.cause == row.cause
    and archive.policy.earns_repeat.get(row.cause) == true
}

spec fn is_outstanding(archive: Archive, row: RepeatRow) -> Bool {
  opaque

  tried = tries(archive, row.observation)
  has_its_terms = if has_open_repeat(archive, row.observation) {
    row.attempt == tried and row.request_by is none
  } else {
    row.attempt == tried + 1
      and failure_of(archive, row.observation, tried) is some(latest)
      and row.request_by?.day_number() == latest.day + archive.policy.request_days
  }

  has_its_terms and not row.sets.is_empty() and every set: Name {
    row.sets.has(set) == is_owed(archive, set, row.observation, archive.today)
  }
}

// The row gives the archive's dates, and says "everyone" exactly from the release on. Until then,
// it names all the teams whose sets include the observation, and no others.
spec fn is_faithful(archive: Archive, row: DatasetRow) -> Bool {
  archive.observations.get(row.observation) is some(observation)
    and observation.attempts.get(row.attempt - 1) is some(attempt)
    and attempt.dataset is some(dataset)
    and row.has_failed == (attempt.failure is not none)
    and row.delivered.day_number() == dataset.delivered
    and row.release == time.Date.from_day_number(dataset.release)
    and (row.readers is :everyone) == (dataset.release <= archive.today)
    and if row.readers is :teams(teams) { are_the_owners(archive, teams, row.observation) }
}

spec fn are_the_owners(archive: Archive, teams: [Name], observation: Name) -> Bool {
  every team: Name { teams.has(team) == archive.is_owner(team, observation) }
}

spec fn lists(rows: [DatasetRow], observation: Name, attempt: Int) -> Bool {
  any row in rows { row.observation == observation and row.attempt == attempt }
}

spec fn has_no_dataset_twice(rows: [DatasetRow]) -> Bool {
  every later in 0..rows.size {
    every earlier in 0..later {
      rows[earlier].observation != rows[later].observation
        or rows[earlier].attempt < rows[later].attempt
    }
  }
}

spec fn is_true_of_set(archive: Archive, row: SetRow) -> Bool {
  set = archive.sets.get(row.set) else return false
  has_no_end = set.started is none and not set.has_no_period()
  row.team == set.team
    and row.program == set.program?.name
    and (row.period_days is none) == (set.program is none and set.extended == 0)
    and (if row.period_days is some(days) { days == set.period(archive.policy) })
    and (row.extended_days is none) == (set.extended == 0)
    and (if row.extended_days is some(days) { days == set.extended })
    and row.completed?.day_number()
      == (if has_come(set.completion, archive.today) { set.completion } else { none })
    and (row.access_ends is none) == has_no_end
    and (row.basis is none) == has_no_end
    and (row.basis == :no_period) == set.has_no_period()
    and if row.access_ends is some(end) and row.basis is some(basis) {
      set.ends_by(basis, archive.policy, end.day_number())
        and not set.has_ended(archive.policy, end.day_number() - 1)
    }
}

fn set_row(archive: Archive, name: Name, set: LinkedSet) -> SetRow {
  claim result.set == name
  claim if archive.sets.get(name) == set { is_true_of_set(archive, result) }

  term = set.term(archive.policy)
  is_extended = set.extended > 0
  SetRow {
    set: name,
    team: set.team,
    program: set.program?.name,
    period_days: if set.program is not none or is_extended {
      set.period_days(archive.policy)
    } else {
      none
    },
    extended_days: if is_extended { set.extended } else { none },
    completed: if set.completion is some(day) and day <= archive.today {
      date_of(day)
    } else {
      none
    },
    access_ends: term.map(known => date_of(known.end)),
    basis: term?.basis,
  }
}

fn repeat_rows(archive: Archive) -> List<RepeatRow> {
  claim every at, row in result {
    result[..at].all(earlier => earlier.observation != row.observation)
  }

  claim every row in result { is_earned(archive, row) and is_outstanding(archive, row) }
  claim every set: Name, name: Name {
    if is_owed(archive, set, name, archive.today) {
      any row in result { row.observation == name }
    }
  }

  var rows = List<RepeatRow>()
  for name, observation in archive.observations {
    invariant every row in rows {
      not _rest.has(row.observation) and is_earned(archive, row) and is_outstanding(archive, row)
    }

    invariant every set: Name, other: Name {
      if is_owed(archive, set, other, archive.today) and not _rest.has(other) {
        any row in rows { row.observation == other }
      }
    }

    if repeat_row(archive, name, observation) is some(row) { rows.push(row) }
  }

  rows
}

fn repeat_row(archive: Archive, name: Name, observation: Observation) -> RepeatRow? {
  proved require identical(archive.observations.get(name), observation)

  claim if result is some(row) {
    row.observation == name and is_earned(archive, row) and is_outstanding(archive, row)
  }

  claim if result is none {
    every set: Name { not is_owed(archive, set, name, archive.today) }
  }

  tried = observation.attempts.size
  (failed_attempt, request_by): (Int, time.Date?) = match observation.status(archive.policy) {
    :repeat_open => (tried - 1, none)
    :earned_repeat(day) if archive.today <= day => (tried, date_of(day))
    :earned_repeat(_) | :awaited | :succeeded | :failed_for_good => return none
  }

  sets = observation.sets.filter(set => not observation.has_waived(set)).keys()
  if sets.is_empty() { return none }
  failure =
    observation.attempts[failed_attempt - 1].failure else panic("a repeat follows a failure")
  RepeatRow {
    observation: name,
    attempt: failed_attempt + 1,
    cause: failure.cause,
    request_by,
    sets,
  }
}

fn dataset_rows(archive: Archive) -> List<DatasetRow> {
  claim every row in result { is_faithful(archive, row) }
  claim has_no_dataset_twice(result)
  claim every name: Name, attempt: Int {
    if delivered_on(archive, name, attempt) is not none { lists(result, name, attempt) }
  }

  var rows = List<DatasetRow>()
  for name, observation in archive.observations {
    invariant has_no_dataset_twice(rows)
    invariant every row in rows { is_faithful(archive, row) and not _rest.has(row.observation) }
    invariant every other: Name, number: Int {
      if delivered_on(archive, other, number) is not none and not _rest.has(other) {
        lists(rows, other, number)
      }
    }

    spec earlier = rows
    for at, attempt in observation.attempts {
      invariant has_no_dataset_twice(rows) and earlier.is_prefix_of(rows)
      invariant every row in rows { is_faithful(archive, row) }
      invariant every i in earlier.size..rows.size {
        rows[i].observation == name and rows[i].attempt <= at
      }

      invariant every number in 1..=at {
        if delivered_on(archive, name, number) is not none { lists(rows, name, number) }
      }

      dataset = attempt.dataset else continue
      rows.push(DatasetRow {
        observation: name,
        attempt: at + 1,
        has_failed: attempt.failure is not none,
        delivered: date_of(dataset.delivered),
        release: date_of(dataset.release),
        readers: if dataset.is_public(archive.today) {
          :everyone
        } else {
          :teams(owners(archive, name))
        },
      })
    }
  }

  rows
}

fn owners(archive: Archive, observation: Name) -> List<Name> {
  claim are_the_owners(archive, result, observation)

  var teams = Set<Name>()
  members = archive.observations[observation].sets
  for set in members {
    invariant every team in teams { archive.is_owner(team, observation) }
    invariant every done in members { _rest.has(done) or teams.has(archive.sets[done].team) }

    teams.add(archive.sets[set].team)
  }

  teams.keys()
}
