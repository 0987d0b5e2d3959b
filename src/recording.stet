// What each event has to do to an archive's facts, for the claims on `Archive.record`.
part proofs/recording

import ./archive { Archive }
import ./days { Day, last_calendar_day }
import ./history { Action, Event }
import ./observation { Failure, corrected }
import ./policy { Name }

pub spec fn fits(archive: Archive, event: Event) -> Bool {
  accepts_day(archive, event.date.day_number()) and names_fit(archive, event.action)
}

// The day isn't backdated, or after the real day.
pub spec fn can_reach(archive: Archive, day: Day) -> Bool {
  day >= archive.today and if archive.real_day is some(real) { day <= real }
}

// An event may have this date: the archive can reach it, and the policy's limits, counted from it,
// don't pass the year 9999.
pub spec fn accepts_day(archive: Archive, day: Day) -> Bool {
  can_reach(archive, day)
    and day + archive.policy.outer_limit_days <= last_calendar_day
    and day + archive.policy.request_days <= last_calendar_day
}

pub spec fn names_fit(archive: Archive, action: Action) -> Bool {
  match action {
    :link(link) => not archive.sets.has(link.set)
      and (if link.program is some(program) { archive.policy.programs.has(program) })
      and every at, name in link.observations { not link.observations[..at].has(name) }
    :delivery(delivery) => delivery.attempt <= tries(archive, delivery.observation)
    :failure(report) | :correct_cause(report) => report.attempt
        <= tries(archive, report.observation)
      and archive.policy.earns_repeat.has(report.cause)
    :request_repeat(repeat) | :waive_repeat(repeat) =>
      archive.sets.get(repeat.set) is some(set) and set.observations.has(repeat.observation)
    :waive_access(waiver) => archive.sets.has(waiver.set)
    :extend_access(extension) => archive.sets.has(extension.set)
  }
}

// An action that fits is declined unless this holds.
pub spec fn has_effect(archive: Archive, action: Action, day: Day) -> Bool {
  match action {
    :link(_) => true
    :delivery(delivery) => delivered_on(archive, delivery.observation, delivery.attempt) is none
    :failure(report) => failure_of(archive, report.observation, report.attempt) is none
    :request_repeat(repeat) => is_owed(archive, repeat.set, repeat.observation, day)
      and not has_open_repeat(archive, repeat.observation)
    :waive_repeat(repeat) => is_owed(archive, repeat.set, repeat.observation, day)
    :waive_access(waiver) => archive.sets.get(waiver.set)?.waived is none
    :extend_access(extension) => archive.sets.get(extension.set) is some(set)
      and not has_no_access(archive, extension.set, day)
      and set.extended + extension.days <= archive.policy.extension_days
    :correct_cause(report) => failure_of(archive, report.observation, report.attempt)
        is some(failure)
      and failure.cause != report.cause
      and (archive.policy.earns_repeat.get(report.cause) == true
        or not is_open_repeat(archive, report.observation, report.attempt + 1))
  }
}

// The set has waived its access, or it has an end of access, which is `day` or earlier.
pub spec fn has_no_access(archive: Archive, name: Name, day: Day) -> Bool {
  set = archive.sets.get(name) else return false
  set.waived is not none
    or set.has_no_period()
    or (set.started is not none and set.has_ended(archive.policy, day))
}

// The action changed just the fact that it names. An Archive's own claims then fix every date.
pub spec fn took_effect(was: Archive, now: Archive, action: Action) -> Bool {
  has_the_sets(was, now, action)
    and has_the_periods(was, now, action)
    and has_the_attempts(was, now, action)
    and has_the_waivers(was, now, action)
    and has_the_limits(was, now, action)
}

pub spec fn has_the_sets(was: Archive, now: Archive, action: Action) -> Bool {
  every name: Name {
    (before, after) = (was.sets.get(name), now.sets.get(name))
    if action is :link(link) and link.set == name {
      after is some(set)
        and set.team == link.team
        and set.observations == link.observations
        and set.linked == now.today
    } else {
      after?.team == before?.team
        and after?.observations == before?.observations
        and after?.linked == before?.linked
    }
  }
}

// A set keeps the program that its link named, with the days that the policy gives it. Only its
// own extensions add to that, and nothing takes one away.
pub spec fn has_the_periods(was: Archive, now: Archive, action: Action) -> Bool {
  every name, set in now.sets {
    if action is :link(link) and link.set == name {
      set.program?.name == link.program
        and set.extended == 0
        and if set.program is some(program) {
          now.policy.programs.get(program.name) == program.days
        }
    } else {
      added = if action is :extend_access(asked) and asked.set == name { asked.days } else { 0 }
      was.sets.get(name) is some(before)
        and set.program == before.program
        and set.extended == before.extended + added
    }
  }
}

pub spec fn has_the_attempts(was: Archive, now: Archive, action: Action) -> Bool {
  every name: Name {
    expected_tries = match action {
      :link(link) if link.observations.has(name) => max(tries(was, name), 1)
      :request_repeat(repeat) if repeat.observation == name => tries(was, name) + 1
      else => tries(was, name)
    }

    tries(now, name) == expected_tries and every attempt: Int {
      is_delivery =
        action is :delivery(sent) and sent.observation == name and sent.attempt == attempt
      expected_day: Day? = if is_delivery { now.today } else { delivered_on(was, name, attempt) }
      before = failure_of(was, name, attempt)
      expected_failure: Failure? = match action {
        :failure(report) if report.observation == name and report.attempt == attempt => Failure {
          day: now.today,
          cause: report.cause,
        }
        :correct_cause(report) if report.observation == name and report.attempt == attempt =>
          corrected(before, report.cause, now.policy, now.today)
        else => before
      }

      delivered_on(now, name, attempt) == expected_day
        and failure_of(now, name, attempt) == expected_failure
    }
  }
}

pub spec fn has_the_waivers(was: Archive, now: Archive, action: Action) -> Bool {
  every set: Name {
    waives_access = action is :waive_access(waiver) and waiver.set == set
    now.sets.get(set)?.waived == (if waives_access { now.today } else { was.sets.get(set)?.waived })
      and every name: Name {
        waives =
          action is :waive_repeat(repeat) and repeat.set == set and repeat.observation == name
        repeat_waiver(now, set, name)
          == if waives { now.today } else { repeat_waiver(was, set, name) }
      }
  }
}

// A set's outer limit starts once: when it links private data, or else with its next delivery.
pub spec fn has_the_limits(was: Archive, now: Archive, action: Action) -> Bool {
  every name, set in now.sets {
    gets_data = match action {
      :link(link) => link.set == name
        and any member in link.observations { is_private(was, member, now.today) }
      :delivery(sent) => set.observations.has(sent.observation)
      :failure(_) | :request_repeat(_) | :waive_repeat(_) | :waive_access(_) | :extend_access(_) =>
        false
      :correct_cause(_) => false
    }

    before = was.sets.get(name)?.started
    set.started == if before is none and gets_data { now.today } else { before }
  }
}

// One of the observation's datasets is to be released after `day`.
pub spec fn is_private(archive: Archive, name: Name, day: Day) -> Bool {
  opaque

  archive.observations.get(name) is some(observation) and any attempt in observation.attempts {
    attempt.dataset is some(dataset) and dataset.release > day
  }
}

// On `day` the set includes the observation and hasn't waived its repeat, which is open or can
// still be asked for.
pub spec fn is_owed(archive: Archive, set: Name, name: Name, day: Day) -> Bool {
  can_ask = failure_of(archive, name, tries(archive, name)) is some(latest)
    and archive.policy.earns_repeat.get(latest.cause) == true
    and day - latest.day <= archive.policy.request_days

  archive.observations.get(name)?.sets.has(set) == true
    and repeat_waiver(archive, set, name) is none
    and (can_ask or has_open_repeat(archive, name))
}

// The harm: a repeat that was owed is still owed, and for as long. The exceptions are that set's
// own waiver, the open repeat's delivery or failure, and a correction that disqualifies a repeat
// before anyone has asked for it.
pub spec fn loses_no_repeat(was: Archive, now: Archive, action: Action) -> Bool {
  every set: Name, name: Name {
    is_its_outcome = match action {
      :waive_repeat(waiver) => waiver.set == set and waiver.observation == name
      :delivery(sent) => sent.observation == name and is_open_repeat(was, name, sent.attempt)
      :failure(report) => report.observation == name and is_open_repeat(was, name, report.attempt)
      :correct_cause(report) => report.observation == name
        and report.attempt == tries(was, name)
        and not has_open_repeat(was, name)
        and was.policy.earns_repeat.get(report.cause) != true
      :link(_) | :request_repeat(_) | :waive_access(_) | :extend_access(_) => false
    }

    every day: Day {
      if day >= now.today and is_owed(was, set, name, day) and not is_its_outcome {
        is_owed(now, set, name, day)
      }
    }
  }
}

spec fn is_open_repeat(archive: Archive, name: Name, attempt: Int) -> Bool {
  has_open_repeat(archive, name) and attempt == tries(archive, name)
}

// A repeat was approved, and has neither been delivered nor failed.
pub spec fn has_open_repeat(archive: Archive, name: Name) -> Bool {
  latest = tries(archive, name)
  latest > 1
    and delivered_on(archive, name, latest) is none
    and failure_of(archive, name, latest) is none
}

pub spec fn tries(archive: Archive, name: Name) -> Int {
  archive.observations.get(name)?.attempts.size else 0
}

pub spec fn delivered_on(archive: Archive, name: Name, attempt: Int) -> Day? {
  archive.observations.get(name)?.attempts.get(attempt - 1)?.dataset?.delivered
}

pub spec fn failure_of(archive: Archive, name: Name, attempt: Int) -> Failure? {
  archive.observations.get(name)?.attempts.get(attempt - 1)?.failure
}

spec fn repeat_waiver(archive: Archive, set: Name, name: Name) -> Day? {
  archive.observations.get(name)?.waiver(set)
}
