// The lemmas behind an Archive's claims.
//
// `was` is the archive before an event. `sets` and `observations` are its fields once the event has
// recorded its fact, and such a lemma shows what `schedule.update` requires of them.
part of archive

import ../outer_limits { growth_undoes_nothing }
import ../schedule { is_due, only_releases_moved }

// A set that joins private data starts its limit today, which is late enough for all of that data.
proof fn new_set_keeps_claims(was: Archive, sets: Sets, observations: Observations, link: Link) {
  require not was.sets.has(link.set)
  require has_joined(was.observations, observations, link.observations, link.set)
  require every name: Name { name == link.set or sets.get(name) == was.sets.get(name) }
  require sets.get(link.set) is some(set)
    and set.observations == link.observations
    and set.linked == was.today
    and set.started
      == (if any name in link.observations { is_private(was, name, was.today) } {
        was.today
      } else {
        none
      })
    and is_completion(set.completion, link.set, set, observations, was.policy)

  claim are_joined(sets, observations)
  claim every name, set in sets {
    is_completion(set.completion, name, set, observations, was.policy)
  }

  claim every name, observation in observations {
    link.observations.has(name) or is_scheduled(observation, sets, was.policy, was.today)
  }

  claim limits_hold(sets, observations, was.policy, was.today)

  // The new set takes nothing from what was here.
  other_sets_move_nothing(was.sets, sets, observations, was.policy, was.today)
  growth_undoes_nothing(was.sets, was.observations, sets, observations, was.policy, was.today)

  // If its limit starts, that's with data that's private, and no deadline is later than its end.
  prove are_within_limits(sets, observations, was.policy)
  prove if any name in link.observations { is_private(was, name, was.today) } {
    had_unreleased_data(link.observations, observations, was.today)
  }
}

// A delivery starts the limits of its sets, and its deadline is the first of them.
proof fn delivery_keeps_limits(
  was: Archive,
  sets: Sets,
  observations: Observations,
  delivery: Delivery,
) {
  require was.observations.has(delivery.observation), observations.has(delivery.observation)

  spec before = was.observations[delivery.observation]
  spec after = observations[delivery.observation]

  require every name: Name {
    name == delivery.observation or identical(observations.get(name), was.observations.get(name))
  }

  require every name: Name {
    sets.get(name) == with_limit(was.sets.get(name), before.sets.has(name), was.today)
  }

  require identical(after.sets, before.sets), after.attempts.size == before.attempts.size
  require delivery.attempt <= after.attempts.size,
    before.attempts[delivery.attempt - 1].dataset is none
  require every at, attempt in after.attempts {
    at == delivery.attempt - 1 or attempt.dataset == before.attempts[at].dataset
  }

  require after.attempts[delivery.attempt - 1].dataset is some(dataset)
    and dataset.delivered == was.today
    and reaches_a_limit(before, sets, was.policy, dataset.deadline)
    and every name in before.sets {
      sets.get(name)?.started is some(day)
        and dataset.deadline <= max(was.today, day + was.policy.outer_limit_days)
    }

  claim limits_hold(sets, observations, was.policy, was.today)
  claim every name, observation in observations {
    name == delivery.observation or is_scheduled(observation, sets, was.policy, was.today)
  }

  // The new dataset takes nothing from what was here.
  other_sets_move_nothing(was.sets, sets, observations, was.policy, was.today)
  growth_undoes_nothing(was.sets, was.observations, sets, observations, was.policy, was.today)

  // Each limit that starts today does so with this dataset.
  prove after.had_unreleased_data(was.today)
  prove every set in after.sets {
    had_unreleased_data(sets[set].observations, observations, was.today)
  }

  // Only this observation has a new deadline, which one of its own sets gives.
  prove every name, observation in observations {
    name == delivery.observation
      or (was.observations.has(name) and identical(observation, was.observations[name]))
  }

  prove every name in after.sets { was.sets.has(name) }
  prove every attempt in after.attempts {
    if attempt.dataset is some(dataset) {
      reaches_a_limit(after, sets, was.policy, dataset.deadline)
    }
  }

  // `limits_hold` is slow to prove here as a whole.
  prove all_started_with_data(sets, observations)
  prove deadlines_are_limits(sets, observations, was.policy)
  prove are_within_limits(sets, observations, was.policy)

  // A set that had private data had already started its limit, so no other release moves.
  prove every _, observation in was.observations {
    if observation.has_private_data(was.today) {
      every set in observation.sets { sets.get(set) == was.sets.get(set) }
    }
  }
}

// The limits depend only on the datasets, and on each set's link and start.
proof fn same_data_keeps_limits(was: Archive, sets: Sets, observations: Observations) {
  require every name: Name {
    (before, after) = (was.sets.get(name), sets.get(name))
    after?.observations == before?.observations
      and after?.linked == before?.linked
      and after?.started == before?.started
  }

  require every name: Name {
    observations.has(name) == was.observations.has(name)
      and if observations.has(name) {
        (before, after) = (was.observations[name], observations[name])
        identical(after.sets, before.sets)
          and after.attempts.size >= before.attempts.size
          and every at, attempt in after.attempts {
            attempt.dataset == before.attempts.get(at)?.dataset
          }
      }
  }

  claim limits_hold(sets, observations, was.policy, was.today)

  growth_undoes_nothing(was.sets, was.observations, sets, observations, was.policy, was.today)
}

// If no set's period grows by more than `days`, no release is delayed by more.
proof fn longer_periods_delay_little(was: Archive, now: Archive, days: Int) {
  require identical(now.policy, was.policy), now.today == was.today
  require days >= 0, only_periods_grew(was.sets, now.sets, days)
  require only_releases_moved(was.observations, now.observations, now.today)
  require releases_only_due(was.observations, now.observations, now.sets, now.policy, now.today)

  claim delays_at_most(was.observations, now.observations, days)

  prove every _, observation in was.observations {
    every day: Int, later: Int {
      (if day <= later and is_due(observation.sets, now.sets, now.policy, day) {
        is_due(observation.sets, was.sets, was.policy, later)
      })
        and if day + days <= later and is_due(observation.sets, was.sets, was.policy, day) {
          is_due(observation.sets, now.sets, now.policy, later)
        }
    }
  }
}

spec fn only_periods_grew(old_sets: Sets, sets: Sets, days: Int) -> Bool {
  every name: Name {
    sets.has(name) == old_sets.has(name)
      and if old_sets.has(name) {
        sets[name] == LinkedSet { ..old_sets[name], extended: sets[name].extended }
          and old_sets[name].extended <= sets[name].extended <= old_sets[name].extended + days
      }
  }
}
