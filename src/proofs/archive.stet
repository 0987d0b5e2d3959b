// The lemmas behind an Archive's claims.
part of archive

import ../outer_limits

// A set that joins private data starts its limit today, which is late enough for all of that data.
proof fn new_set_keeps_limits(
  old_sets: Sets,
  was: Observations,
  sets: Sets,
  now: Observations,
  link: Link,
  policy: Policy,
  today: Day,
) {
  require are_within_limits(old_sets, was, policy), not old_sets.has(link.set)
  require has_joined(was, now, link.observations, link.set)
  require every name: Name { name == link.set or sets.get(name) == old_sets.get(name) }
  require sets.has(link.set) and sets[link.set].linked == today
  require every name in link.observations {
    if was.has(name) {
      every attempt in was[name].attempts {
        if attempt.dataset is some(dataset) and dataset.release > today {
          sets[link.set].started == today and dataset.deadline <= today + policy.outer_limit_days
        }
      }
    }
  }

  claim are_within_limits(sets, now, policy)
}

// A delivery starts the limits of its sets, and its deadline is the first of them.
proof fn delivery_keeps_limits(
  old_sets: Sets,
  was: Observations,
  sets: Sets,
  now: Observations,
  delivery: Delivery,
  policy: Policy,
  today: Day,
) {
  require are_within_limits(old_sets, was, policy), deadlines_are_limits(old_sets, was, policy)
  require every _, set in old_sets {
    if set.started is some(day) { day <= today }
  }

  require was.has(delivery.observation), now.has(delivery.observation)
  require every name: Name {
    name == delivery.observation or identical(now.get(name), was.get(name))
  }

  require identical(now[delivery.observation].sets, was[delivery.observation].sets)
  require every name: Name {
    sets.get(name)
      == with_limit(old_sets.get(name), was[delivery.observation].sets.has(name), today)
  }

  require every at, attempt in now[delivery.observation].attempts {
    if attempt.dataset is some(dataset) {
      was[delivery.observation].attempts.get(at)?.dataset == dataset
        or (dataset.delivered == today
          and reaches_a_limit(was[delivery.observation], sets, policy, dataset.deadline)
          and every name, _ in was[delivery.observation].sets {
            sets.get(name)?.started is some(day)
              and dataset.deadline <= max(today, day + policy.outer_limit_days)
          })
    }
  }

  claim are_within_limits(sets, now, policy) and deadlines_are_limits(sets, now, policy)
}

proof fn releases_keep_limits(
  sets: Sets,
  was: Observations,
  now: Observations,
  policy: Policy,
  today: Day,
) {
  require are_within_limits(sets, was, policy), schedule.only_releases_moved(was, now, today)
  require every _, set in sets { set.linked <= today }

  claim are_within_limits(sets, now, policy)
}

// No delivery is forgotten, no release moves into the past, no set leaves an observation, and no
// limit starts again.
spec fn has_grown(
  old_sets: Sets,
  was: Observations,
  sets: Sets,
  now: Observations,
  today: Day,
) -> Bool {
  (every name, set in old_sets {
    sets.has(name) and (set.started is none or sets[name].started == set.started)
  })
    and every name, observation in was {
      now.has(name)
        and (every set, _ in observation.sets { now[name].sets.has(set) })
        and now[name].attempts.size >= observation.attempts.size
        and every at, attempt in observation.attempts {
          if attempt.dataset is some(dataset) {
            now[name].attempts[at].dataset is some(kept)
              and kept.delivered == dataset.delivered
              and kept.release >= min(dataset.release, today)
          }
        }
    }
}

proof fn growth_undoes_nothing(
  old_sets: Sets,
  was: Observations,
  sets: Sets,
  now: Observations,
  policy: Policy,
  today: Day,
) {
  require has_grown(old_sets, was, sets, now, today)

  claim every names: List<Name>, day: Int {
    if day <= today and had_unreleased_data(names, was, day) {
      had_unreleased_data(names, now, day)
    }
  }

  claim every name, observation in was {
    every day: Int {
      if reaches_a_limit(observation, old_sets, policy, day) {
        reaches_a_limit(now[name], sets, policy, day)
      }
    }
  }
}
