// Rule 5 of NOTES.md in a team's own terms, for the claims on `Archive.record` and `advance`.
part proofs/exclusive_period

import ./archive { Archive }
import ./dataset { Dataset }
import ./days { has_come }
import ./observation { Observation }
import ./outer_limits { reaches_a_limit }
import ./policy { Name }
import ./schedule { may_release, releases_only_due }

// Nothing keeps the observation's data private on `day`, if nothing else happens.
pub spec fn may_publish(archive: Archive, observation: Observation, day: Int) -> Bool {
  opaque

  has_limit_passed = any set in observation.sets { is_past_limit(archive, set, day) }
  has_limit_passed or match archive.policy.shared_release {
    :earliest => any set in observation.sets { is_access_over(archive, set, day) }
    :latest => every set in observation.sets { is_access_over(archive, set, day) }
  }
}

spec fn is_access_over(archive: Archive, set: Name, day: Int) -> Bool {
  linked = archive.sets.get(set) else return false
  if linked.has_no_period() { return linked.linked <= day }
  has_waived(archive, set, day) or is_complete(archive, set, day - linked.period(archive.policy))
}

spec fn is_past_limit(archive: Archive, set: Name, day: Int) -> Bool {
  has_come(archive.sets.get(set)?.started, day - archive.policy.outer_limit_days)
}

spec fn has_waived(archive: Archive, set: Name, day: Int) -> Bool {
  has_come(archive.sets.get(set)?.waived, day)
}

// This looks at the observations themselves, and not at the day that the set has stored.
spec fn is_complete(archive: Archive, set: Name, day: Int) -> Bool {
  archive.sets.get(set) is some(linked)
    and linked.linked <= day
    and every name in linked.observations {
      archive.observations.has(name)
        and archive.observations[name].is_settled(set, archive.policy, day)
    }
}

// The harm: whatever "complete" means, data is private from its delivery for the whole period of
// each of its sets, or under `earliest` of one of them, unless that set has waived its access or
// one of them has reached its limit.
spec fn had_its_period(archive: Archive, observation: Observation, dataset: Dataset) -> Bool {
  has_limit_passed = any set in observation.sets { is_past_limit(archive, set, dataset.release) }
  has_limit_passed or match archive.policy.shared_release {
    :earliest => any set in observation.sets { is_satisfied(archive, set, dataset) }
    :latest => every set in observation.sets { is_satisfied(archive, set, dataset) }
  }
}

// The set had the dataset to itself for its own period, or gave that up.
spec fn is_satisfied(archive: Archive, set: Name, dataset: Dataset) -> Bool {
  linked = archive.sets.get(set) else return false
  dataset.release - dataset.delivered >= linked.period(archive.policy)
    or has_waived(archive, set, dataset.release)
}

spec fn is_fair_release(archive: Archive, name: Name, dataset: Dataset) -> Bool {
  opaque

  archive.observations.get(name) is some(observation)
    and may_publish(archive, observation, dataset.release)
    and had_its_period(archive, observation, dataset)
}

// Each dataset that's public `now` either was already, or reached a day that `was` allowed, or is
// released today because `now` allows it.
pub spec fn publishes_nothing_early(was: Archive, now: Archive) -> Bool {
  every name, observation in now.observations {
    every at, attempt in observation.attempts {
      if attempt.dataset is some(dataset) and dataset.release <= now.today {
        if was.observations.get(name)?.attempts.get(at)?.dataset == dataset {
          dataset.release <= was.today or is_fair_release(was, name, dataset)
        } else {
          dataset.release == now.today and is_fair_release(now, name, dataset)
        }
      }
    }
  }
}

// A private dataset's release date is the first day that its sets allow, neither sooner nor later.
pub proof fn release_is_first_allowed_day(
  archive: Archive,
  name: Name,
  at: Size,
  dataset: Dataset,
) {
  require archive.observations.has(name)
  require archive.observations[name].attempts.get(at)?.dataset == dataset
  require dataset.release > archive.today

  claim may_publish(archive, archive.observations[name], dataset.release)
  claim every day: Int {
    if day < dataset.release { not may_publish(archive, archive.observations[name], day) }
  }

  due_is_fair(archive, name, at, dataset)
}

// A set with no period holds nothing back. If its data is private, that's under `latest`, and for
// another set that does have a period.
pub proof fn no_period_holds_nothing_back(
  archive: Archive,
  name: Name,
  at: Size,
  dataset: Dataset,
) {
  require archive.observations.has(name)
  require archive.observations[name].attempts.get(at)?.dataset == dataset
  require dataset.release > archive.today

  spec members = archive.observations[name].sets

  claim any set in members { not archive.sets[set].has_no_period() }
  claim if archive.policy.shared_release is :earliest {
    every set in members { not archive.sets[set].has_no_period() }
  }
}
