// What rules 6 and 9 of NOTES.md say of corrections, for the claims on `Archive.record`.
part proofs/corrections

import ./archive { Archive }
import ./days { Day, has_come }
import ./history { FailureReport }
import ./recording { failure_of, is_owed, tries }

// If the correction makes the latest attempt's failure qualify, each set that hasn't waived the
// repeat is owed it on all of the days that a new failure would give.
pub spec fn gives_time_to_ask(was: Archive, now: Archive, report: FailureReport) -> Bool {
  observation = was.observations.get(report.observation) else return true
  earns_repeat = report.attempt == tries(was, report.observation)
    and failure_of(was, report.observation, report.attempt) is some(failure)
    and was.policy.earns_repeat.get(failure.cause) != true
    and was.policy.earns_repeat.get(report.cause) == true

  not earns_repeat or every set in observation.sets {
    every day: Day {
      if observation.waiver(set) is none
          and now.today <= day <= now.today + was.policy.request_days {
        is_owed(now, set, report.observation, day)
      }
    }
  }
}

// No set's completion moves into the past, so a later correction can't take back what this one
// kept.
pub spec fn backdates_no_set(was: Archive, now: Archive) -> Bool {
  every name, set in now.sets {
    if set.completion is some(day) and day < now.today {
      has_come(was.sets.get(name)?.completion, day)
    }
  }
}

// The harm: a set whose period has begun loses no day of its access.
pub spec fn shortens_no_period(was: Archive, now: Archive) -> Bool {
  every name, set in was.sets {
    if has_come(set.completion, now.today) {
      now.sets.has(name) and every day: Int {
        if now.sets[name].has_ended(now.policy, day) { set.has_ended(was.policy, day) }
      }
    }
  }
}

// Nor is a dataset released any sooner, if the periods of all its sets have begun.
pub spec fn hastens_no_release(was: Archive, now: Archive) -> Bool {
  every name, observation in was.observations {
    if every set in observation.sets { has_come(was.sets.get(set)?.completion, now.today) } {
      every at, attempt in observation.attempts {
        if attempt.dataset is some(before) {
          now.observations.get(name)?.attempts.get(at)?.dataset is some(after)
            and after.release >= before.release
        }
      }
    }
  }
}
