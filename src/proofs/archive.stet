// The lemmas behind an Archive's claims.
part of archive

import ../outer_limits

// A set that joins private data starts its limit today, which is late enough for all of that data.
proof fn new_set_keeps_limits(
  old_sets: Sets,
  old_observations: Observations,
  sets: Sets,
  observations: Observations,
  link: Link,
  policy: Policy,
  today: Day,
) {
  require are_within_limits(old_sets, old_observations, policy), not old_sets.has(link.set)
  require has_joined(old_observations, observations, link.observations, link.set)
  require every name: Name { name == link.set or sets.get(name) == old_sets.get(name) }
  require sets.has(link.set) and sets[link.set].linked == today
  require every name in link.observations {
    if old_observations.has(name) {
      every attempt in old_observations[name].attempts {
        if attempt.dataset is some(dataset) and dataset.release > today {
          sets[link.set].started == today and dataset.deadline <= today + policy.outer_limit_days
        }
      }
    }
  }

  claim are_within_limits(sets, observations, policy)
}

// A delivery starts the limits of its sets, and its deadline is the first of them.
proof fn delivery_keeps_limits(
  old_sets: Sets,
  old_observations: Observations,
  sets: Sets,
  observations: Observations,
  delivery: Delivery,
  policy: Policy,
  today: Day,
) {
  require are_within_limits(old_sets, old_observations, policy),
    deadlines_are_limits(old_sets, old_observations, policy)
  require every _, set in old_sets {
    if set.started is some(day) { day <= today }
  }

  require old_observations.has(delivery.observation), observations.has(delivery.observation)
  require every name: Name {
    name == delivery.observation or identical(observations.get(name), old_observations.get(name))
  }

  require identical(
    observations[delivery.observation].sets,
    old_observations[delivery.observation].sets,
  )
  require every name: Name {
    sets.get(name) == with_limit(
      old_sets.get(name),
      old_observations[delivery.observation].sets.has(name),
      today,
    )
  }

  require every at, attempt in observations[delivery.observation].attempts {
    if attempt.dataset is some(dataset) {
      old_observations[delivery.observation].attempts.get(at)?.dataset == dataset
        or (dataset.delivered == today
          and reaches_a_limit(
            old_observations[delivery.observation],
            sets,
            policy,
            dataset.deadline,
          )
          and every name in old_observations[delivery.observation].sets {
            sets.get(name)?.started is some(day)
              and dataset.deadline <= max(today, day + policy.outer_limit_days)
          })
    }
  }

  claim are_within_limits(sets, observations, policy)
    and deadlines_are_limits(sets, observations, policy)
}

proof fn releases_keep_limits(
  sets: Sets,
  old_observations: Observations,
  observations: Observations,
  policy: Policy,
  today: Day,
) {
  require are_within_limits(sets, old_observations, policy),
    schedule.only_releases_moved(old_observations, observations, today)
  require every _, set in sets { set.linked <= today }

  claim are_within_limits(sets, observations, policy)
}

// No delivery is forgotten, no release moves into the past, no set leaves an observation, and no
// limit starts again.
spec fn has_grown(
  old_sets: Sets,
  old_observations: Observations,
  sets: Sets,
  observations: Observations,
  today: Day,
) -> Bool {
  (every name, set in old_sets {
    sets.has(name) and (set.started is none or sets[name].started == set.started)
  })
    and every name, observation in old_observations {
      observations.has(name)
        and (every set in observation.sets { observations[name].sets.has(set) })
        and observations[name].attempts.size >= observation.attempts.size
        and every at, attempt in observation.attempts {
          if attempt.dataset is some(dataset) {
            observations[name].attempts[at].dataset is some(kept)
              and kept.delivered == dataset.delivered
              and kept.release >= min(dataset.release, today)
          }
        }
    }
}

proof fn growth_undoes_nothing(
  old_sets: Sets,
  old_observations: Observations,
  sets: Sets,
  observations: Observations,
  policy: Policy,
  today: Day,
) {
  require has_grown(old_sets, old_observations, sets, observations, today)

  claim every names: List<Name>, day: Int {
    if day <= today and had_unreleased_data(names, old_observations, day) {
      had_unreleased_data(names, observations, day)
    }
  }

  claim every name, observation in old_observations {
    every day: Int {
      if reaches_a_limit(observation, old_sets, policy, day) {
        reaches_a_limit(observations[name], sets, policy, day)
      }
    }
  }
}
