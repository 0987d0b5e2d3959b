// Starts each set's outer limit, and defines how the limits bind its datasets.
part proofs/outer_limits

import ./dataset { Dataset }
import ./days { Day, has_come }
import ./linked_set { LinkedSet }
import ./observation { Observation }
import ./policy { Name, Policy }
import ./schedule { Observations, Sets }

// One of the observation's sets has reached its outer limit by `day`.
pub spec fn reaches_a_limit(
  observation: Observation,
  sets: Sets,
  policy: Policy,
  day: Int,
) -> Bool {
  opaque

  any name in observation.sets {
    sets.has(name) and has_come(sets[name].started, day - policy.outer_limit_days)
  }
}

// A delivery starts the limit of each of the observation's sets that has none. Returns the
// earliest.
pub fn start_limits(edit sets: Sets, observation: Observation, policy: Policy, today: Day) -> Day {
  proved require not observation.sets.is_empty()
  proved require every _, set in sets { set.started is none or has_come(set.started, today) }

  claim every name: Name {
    sets.get(name) == with_limit((old sets).get(name), observation.sets.has(name), today)
  }

  claim result <= today + policy.outer_limit_days
  claim reaches_a_limit(observation, sets, policy, max(result, today))
  claim every name in observation.sets {
    sets.get(name)?.started is some(day) and result <= day + policy.outer_limit_days
  }

  var deadline: Day = today + policy.outer_limit_days
  for name in observation.sets {
    invariant deadline <= today + policy.outer_limit_days
    invariant deadline == today + policy.outer_limit_days
      or reaches_a_limit(observation, sets, policy, deadline)
    invariant every other: Name {
      is_done = observation.sets.has(other) and not _rest.has(other)
      sets.get(other) == with_limit((old sets).get(other), is_done, today)
        and if is_done {
          sets.get(other)?.started is some(day) and deadline <= day + policy.outer_limit_days
        }
    }

    edit set = sets[name]
    started = set.started else today
    set.started = started
    deadline = min(deadline, started + policy.outer_limit_days)
  }

  deadline
}

// The set as it is once it has, or hasn't, got data today.
pub spec fn with_limit(set: LinkedSet?, gets_data: Bool, today: Day) -> LinkedSet? {
  before = try set
  if gets_data and before.started is none { LinkedSet { ..before, started: today } } else { before }
}

// All that an Archive claims of how the limits start, and of how they bind its datasets.
pub spec fn limits_hold(
  sets: Sets,
  observations: Observations,
  policy: Policy,
  today: Day,
) -> Bool {
  are_within_limits(sets, observations, policy)
    and all_started_with_data(sets, observations)
    and deadlines_are_limits(sets, observations, policy)
    and every _, set in sets {
      set.linked <= today and if set.started is some(day) { day <= today }
    }
}

pub spec fn all_started_with_data(sets: Sets, observations: Observations) -> Bool {
  every _, set in sets {
    if set.started is some(day) { had_unreleased_data(set.observations, observations, day) }
  }
}

pub spec fn had_unreleased_data(names: [Name], observations: Observations, day: Int) -> Bool {
  opaque

  any name in names {
    observations.has(name) and observations[name].had_unreleased_data(day)
  }
}

pub spec fn deadlines_are_limits(sets: Sets, observations: Observations, policy: Policy) -> Bool {
  every _, observation in observations {
    every attempt in observation.attempts {
      if attempt.dataset is some(dataset) {
        reaches_a_limit(observation, sets, policy, dataset.deadline)
      }
    }
  }
}

pub spec fn are_within_limits(sets: Sets, observations: Observations, policy: Policy) -> Bool {
  every _, observation in observations {
    every set in observation.sets {
      sets.has(set) and every attempt in observation.attempts {
        if attempt.dataset is some(dataset) { is_within_limit(dataset, sets[set], policy) }
      }
    }
  }
}

// Unless the dataset was public on the day that the set was linked, the set's limit started no
// later than when it got this dataset, which is public by the end of that limit, or as soon as it
// arrives.
spec fn is_within_limit(dataset: Dataset, set: LinkedSet, policy: Policy) -> Bool {
  dataset.release <= set.linked
    or (set.started is some(started)
      and started <= max(dataset.delivered, set.linked)
      and dataset.deadline <= max(dataset.delivered, started + policy.outer_limit_days))
}
