// Derives that a correction gives the whole time to ask from what it records, and that it shortens
// no period from the fact that it ends no wait in the past.
part of corrections

import ../policy { Name }
import ../recording { took_effect }
import ../schedule { is_due, only_completions_moved, releases_only_due }

pub proof fn effect_gives_time_to_ask(was: Archive, now: Archive, report: FailureReport) {
  require identical(now.policy, was.policy), took_effect(was, now, :correct_cause(report))

  claim gives_time_to_ask(was, now, report)
}

pub proof fn unmoved_past_keeps_periods(was: Archive, now: Archive) {
  require identical(now.policy, was.policy), only_completions_moved(was.sets, now.sets)
  require every name, observation in now.observations {
    was.observations.has(name) and every set: Name, day: Int {
      if day < now.today and observation.is_settled(set, now.policy, day) {
        was.observations[name].is_settled(set, now.policy, day)
      }
    }
  }

  claim backdates_no_set(was, now)
  claim shortens_no_period(was, now)

  prove every name, set in now.sets {
    if set.completion is some(day) and day < now.today { has_come(was.sets[name].completion, day) }
  } by {
    if set.completion is some(day) and day < now.today {
      prove has_come(set.completion, day)
      prove every member in set.observations {
        now.observations[member].is_settled(name, now.policy, day)
      }

      prove every member in was.sets[name].observations {
        was.observations[member].is_settled(name, was.policy, day)
      }
    }
  }
}

pub proof fn kept_periods_keep_releases(was: Archive, now: Archive) {
  require identical(now.policy, was.policy), now.today == was.today, now.keeps_public(was)
  require shortens_no_period(was, now)
  require releases_only_due(was.observations, now.observations, now.sets, now.policy, now.today)
  require every name, observation in was.observations {
    identical(now.observations[name].sets, observation.sets)
      and every at, attempt in observation.attempts {
        now.observations[name].attempts[at].dataset?.deadline == attempt.dataset?.deadline
      }
  }

  claim hastens_no_release(was, now)

  prove every _, observation in was.observations {
    if every set in observation.sets { has_come(was.sets.get(set)?.completion, now.today) } {
      every day: Int, later: Int {
        if day <= later and is_due(observation.sets, now.sets, now.policy, day) {
          is_due(observation.sets, was.sets, was.policy, later)
        }
      }
    }
  }
}
