// The lemmas that say which changes leave the outer limits as they should be.
part of outer_limits

import ../schedule { only_completions_moved, only_releases_moved, releases_only_due }

// `schedule.update` moves only completions and releases, and no release into the past.
pub proof fn update_keeps_limits(
  old_sets: Sets,
  old_observations: Observations,
  sets: Sets,
  observations: Observations,
  policy: Policy,
  today: Day,
) {
  require limits_hold(old_sets, old_observations, policy, today)
  require only_completions_moved(old_sets, sets)
  require only_releases_moved(old_observations, observations, today)
  require releases_only_due(old_observations, observations, sets, policy, today)

  claim limits_hold(sets, observations, policy, today)

  growth_undoes_nothing(old_sets, old_observations, sets, observations, policy, today)

  // This takes the two moves one at a time, with the releases first.
  prove are_within_limits(old_sets, observations, policy)
}

// No delivery is forgotten, no release moves into the past, no set leaves an observation, and no
// limit starts again.
spec fn has_grown(
  old_sets: Sets,
  old_observations: Observations,
  sets: Sets,
  observations: Observations,
  today: Day,
) -> Bool {
  (every name, set in old_sets {
    sets.has(name) and (set.started is none or sets[name].started == set.started)
  })
    and every name, observation in old_observations {
      observations.has(name)
        and (every set in observation.sets { observations[name].sets.has(set) })
        and observations[name].attempts.size >= observation.attempts.size
        and every at, attempt in observation.attempts {
          if attempt.dataset is some(dataset) {
            observations[name].attempts[at].dataset is some(kept)
              and kept.delivered == dataset.delivered
              and kept.release >= min(dataset.release, today)
          }
        }
    }
}

// So whatever started a limit, or gave a dataset its deadline, is still there.
pub proof fn growth_undoes_nothing(
  old_sets: Sets,
  old_observations: Observations,
  sets: Sets,
  observations: Observations,
  policy: Policy,
  today: Day,
) {
  require has_grown(old_sets, old_observations, sets, observations, today)

  claim every names: List<Name>, day: Int {
    if day <= today and had_unreleased_data(names, old_observations, day) {
      had_unreleased_data(names, observations, day)
    }
  }

  claim every name, observation in old_observations {
    every day: Int {
      if reaches_a_limit(observation, old_sets, policy, day) {
        reaches_a_limit(observations[name], sets, policy, day)
      }
    }
  }
}
